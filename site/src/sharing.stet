// Sends a lullaby to someone else as a link or a recording, and opens a link that has come.
import browser
import icons { Icon }
import router
import widgets/toasts
import ./arrangement { arrange }
import ./evening { Evening }
import ./replacing
import ./saved
import ./showing
import ./synth
import ./wav

task open_link {
  restart on router.fragment()

  if router.fragment().is_empty() { return }
  match Evening.from_code(router.fragment()) {
    some(shared) => replacing.offer(shared, "Open the shared lullaby?")
    none => toasts.show("That link is damaged, so it wasn't opened.", kind: :error)
  }

  // If the link stayed in the address, a reload would open it again over later edits.
  router.replace("./")
}

pub view Sharing() {
  <footer class="toolbar">
    <button on.click={await copy_link()}><Icon name={icons.link}/>"Copy a link"</button>
    <button on.click={download()}><Icon name={icons.download}/>"Download the sound"</button>
    <small class="muted">"Your lullaby is kept in this browser."</small>
  </footer>
}

fn copy_link() {
  link = "{window.origin}{window.location.pathname}#{saved.evening.code()}"
  if await Clipboard.write(link) {
    toasts.show("Copied a link to this lullaby.", kind: :success)
  } else {
    toasts.show("This browser wouldn't copy the link.", kind: :error)
  }
}

fn download() {
  strikes = arrange(showing.score, saved.evening.beat_ms())
  samples = showing.delivery.samples(strikes)
  file = Uint8Array(wav.encode(samples, synth.sample_rate))
  Files.download(File([file], "lullaby.wav", type: "audio/wav"))
}
