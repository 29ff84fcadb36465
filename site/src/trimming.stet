// Changes the beats in a bar, and asks the parent first if that would drop notes.
import widgets/dialog
import ./edits
import ./saved
import ./tune { Meter, Tune }

// A change of beats that would drop some of this tune's notes, and waits for the parent's answer.
data Trim { tune: Tune, meter: Meter }

var pending: Trim? = none

pub fn choose_meter(meter: Meter) {
  tune = saved.latest_tune()
  if tune.notes_dropped_by(meter) == 0 {
    edits.change_tune(it => it.set_meter(meter))
  } else {
    @pending = Trim { tune, meter }
  }
}

fn accept() {
  trim = @pending.take() else return
  if saved.latest_tune() == trim.tune { edits.change_tune(it => it.set_meter(trim.meter)) }
}

fn decline() { @pending = none }

// The question counted one tune's notes, so it can't stand for another's.
task withdraw {
  run while @pending is some(trim) and trim.tune != saved.evening.tune

  decline()
}

pub view TrimQuestion() {
  trim = @pending else return
  notes = trim.tune.notes_dropped_by(trim.meter).with_noun("note", "notes")
  question = "Changing to {trim.meter.beats} beats drops {notes}."

  <dialog.Dialog aria-label={question} on.close={decline()}>
    <h2>{question}</h2>
    <footer class="toolbar">
      <button on.click={decline()}>"Keep them"</button>
      <button class="primary" on.click={accept()}>"Drop them"</button>
    </footer>
  </dialog.Dialog>
}
