// Plays notes through the browser. It's a port, so that a test can hear what's played.
import browser
import ./arrangement { Strike }
import ./synth { sample_rate }

pub port Speaker {
  // Replaces whatever is sounding, and returns as the notes begin.
  play(strikes: [Strike]) within 10s -> playing | unavailable
  hush()
}

// A browser allows sound only after a click or a key press, so this is made for the first note.
var context: AudioContext? = none
var sounding: (AudioBufferSourceNode, GainNode)? = none

pub data BrowserSpeaker {}

pub BrowserSpeaker is Speaker {
  fn play(self, strikes: [Strike]) -> Speaker.play {
    audio = audio_context() else return :unavailable
    await audio.resume() catch _ { return :unavailable }
    fade_out()
    start(audio, synth.render(strikes))
    :playing
  }

  fn hush(self) { fade_out() }
}

fn audio_context() -> AudioContext? {
  if @context is none and window.supports("AudioContext") {
    @context = AudioContext(sample_rate: sample_rate)
  }

  @context
}

fn start(audio: AudioContext, samples: [F32]) {
  buffer = audio.create_buffer(1, samples.size, sample_rate)
  buffer.copy_to_channel(samples, 0)
  source = AudioBufferSourceNode(audio, buffer: buffer)
  volume = GainNode(audio)
  source.connect(volume)
  volume.connect(audio.destination)
  source.start()
  @sounding = (source, volume)
}

// Stopping dead would click.
fn fade_out() {
  now = (@context else return).current_time
  (source, volume) = @sounding.take() else return
  volume.gain.set_target_at_time(0.0, now, 0.04)
  source.stop(now + 0.3)
}
