// A lullaby whose last chord a toddler puts off for as long as bedtime allows.
import ./bargain { Bargain }
import ./speaker { BrowserSpeaker, Speaker }
import ./state
import ./tonight { Tonight }

with Speaker = BrowserSpeaker {}

view Page() {
  <main class="dark">
    <header>
      <h1>"Just One More Lullaby"</h1>
      <p class="muted">
        "Give a toddler tokens for putting off the last chord. It still arrives at bedtime."
      </p>
    </header>
    <Bargain plan={state.plan}/>
    <Tonight/>
  </main>
}
