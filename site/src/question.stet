// Asks the parent before another lullaby takes the place of their own, or fewer beats drop notes.
import widgets/dialog
import ./state

pub view OfferQuestion() {
  offered = state.offered else return

  <dialog.Dialog aria-label={offered.question} on.close={state.decline_offer()}>
    <h2>{offered.question}</h2>
    <p>"It takes the place of the lullaby that you have here."</p>
    <footer class="toolbar">
      <button on.click={state.decline_offer()}>"Keep mine"</button>
      <button class="primary" on.click={state.accept_offer()}>"Open it"</button>
    </footer>
  </dialog.Dialog>
}

pub view TrimQuestion() {
  trim = state.pending_trim else return
  notes = trim.tune.notes_dropped_by(trim.meter).with_noun("note", "notes")
  question = "Changing to {trim.meter.beats} beats drops {notes}."

  <dialog.Dialog aria-label={question} on.close={state.decline_trim()}>
    <h2>{question}</h2>
    <footer class="toolbar">
      <button on.click={state.decline_trim()}>"Keep them"</button>
      <button class="primary" on.click={state.accept_trim()}>"Drop them"</button>
    </footer>
  </dialog.Dialog>
}
