// A lullaby whose last chord a toddler puts off for as long as bedtime allows.
import ./bargain { Bargain }
import ./diagram { Diagram }
import ./state

view Page() {
  <main class="dark">
    <header>
      <h1>"Just One More Lullaby"</h1>
      <p class="muted">
        "Give a toddler tokens for putting off the last chord. It still arrives at bedtime."
      </p>
    </header>
    <Bargain plan={state.plan}/>
    <section class="panel" aria-label="Tonight's lullaby">
      <div class="toolbar">
        <label>
          <input
            type="checkbox"
            role="switch"
            checked={state.hides_detours}
            on.change={state.hide_detours(checked)}
          />
          "Remove the detours"
        </label>
      </div>
      <Diagram score={state.score}/>
    </section>
  </main>
}
