// Asks the parent before another lullaby takes the place of their own.
import widgets/dialog
import ./state

pub view Question() {
  offered = state.offered else return

  <dialog.Dialog aria-label={offered.question} on.close={state.decline_offer()}>
    <h2>{offered.question}</h2>
    <p>"It takes the place of the lullaby that you have here."</p>
    <footer class="toolbar">
      <button on.click={state.decline_offer()}>"Keep mine"</button>
      <button class="primary" on.click={state.accept_offer()}>"Open it"</button>
    </footer>
  </dialog.Dialog>
}
