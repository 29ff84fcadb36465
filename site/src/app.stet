// A lullaby whose last chord a toddler puts off for as long as bedtime allows.
import site
import widgets/shortcuts { Command }
import widgets/toasts
import ./bargain { Bargain }
import ./editor { Editor }
import ./edits
import ./nursery { Nursery }
import ./player
import ./replacing { OfferQuestion }
import ./saved
import ./sharing { Sharing }
import ./sight { BrowserSight, Sight }
import ./speaker { BrowserSpeaker, Speaker }
import ./toddler
import ./tonight { Tonight }
import ./trimming { TrimQuestion }

// The site works from any folder.
const config = site.Config { base: "./" }

with Speaker = BrowserSpeaker {}, Sight = BrowserSight {}

type Shortcut = undo | redo

const commands: List<Command<Shortcut>> = [
  Command { id: :undo, label: "Undo", keys: "mod+z" },
  Command { id: :redo, label: "Redo", keys: "mod+shift+z" },
]

var listener = shortcuts.Listener()

fn run_shortcut(event: KeyEvent) {
  shortcut = @listener.press(event, commands) else return
  match shortcut {
    :undo => edits.undo()
    :redo => edits.redo()
  }
}

task keep_controls_in_place { Sight.keep_controls_in_place() }

view Page() {
  <main class="dark" on.keydown={run_shortcut(event)}>
    <header>
      <h1>"Just One More Lullaby"</h1>
      <p class="muted">
        "Give a toddler tokens for putting off the last chord. It still arrives at bedtime."
      </p>
      if saved.is_unreadable {
        <p class="alert warning" role="alert">
          "Your saved lullaby couldn't be read, so this one stands in for it."
        </p>
      }
    </header>
    <Nursery scene={player.scene}/>
    <Tonight/>
    <Bargain plan={saved.plan} night={toddler.night}/>
    <Editor tune={saved.evening.tune}/>
    <Sharing/>
    <OfferQuestion/>
    <TrimQuestion/>
    <toasts.ToastList/>
  </main>
}
