// Asks the parent before a song or a link takes the place of their own lullaby.
import widgets/dialog
import ./edits
import ./evening { Evening }
import ./saved
import ./songbook { loses_work }

// A lullaby that waits while the parent is asked about it.
data Offer { evening: Evening, question: Text }

var offered: Offer? = none

// Undo doesn't outlast the tab, so it's not enough to keep the parent's work safe.
pub fn offer(evening: Evening, question: Str) {
  if loses_work(saved.evening, evening) {
    @offered = Offer { evening, question }
  } else {
    edits.open(evening)
  }
}

fn accept() {
  if @offered.take() is some(accepted) { edits.open(accepted.evening) }
}

fn decline() { @offered = none }

pub view OfferQuestion() {
  question = @offered?.question else return

  <dialog.Dialog aria-label={question} on.close={decline()}>
    <h2>{question}</h2>
    <p>"It takes the place of the lullaby that you have here."</p>
    <footer class="toolbar">
      <button on.click={decline()}>"Keep mine"</button>
      <button class="primary" on.click={accept()}>"Open it"</button>
    </footer>
  </dialog.Dialog>
}
