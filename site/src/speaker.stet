// Plays notes through the browser. It's a port, so that a test can hear what's played.
import browser
import ./arrangement { Strike }
import ./synth { sample_rate }

pub port Speaker {
  // Replaces whatever is sounding, and returns as the notes begin.
  play(strikes: [Strike]) within 10s -> playing | unavailable
  hush()

  // Returns once the device has paused the latest notes, as a phone may for a call. All that was
  // sounding is gone for good by then, whether or not anyone is waiting here.
  wait_for_interruption() within forever -> interrupted
}

// A browser allows sound only after a click or a key press, so this is made for the first note.
var context: AudioContext? = none
var sounding: (AudioBufferSourceNode, GainNode)? = none

// Every sound reaches the loudspeaker through this, even one that's fading out. An interruption
// unplugs it, and the next sound gets a new one.
var outlet: GainNode? = none

pub data BrowserSpeaker {}

pub BrowserSpeaker is Speaker {
  fn play(self, strikes: [Strike]) -> Speaker.play {
    audio = audio_context() else return :unavailable
    await audio.resume() catch _ { return :unavailable }

    // Notes that were started now would be heard whenever the device chose to resume.
    if audio.state != :running { return :unavailable }
    fade_out()
    start(audio, synth.render(strikes))
    :playing
  }

  fn hush(self) { fade_out() }

  fn wait_for_interruption(self) -> Speaker.wait_for_interruption {
    await until speaker.outlet is none
    :interrupted
  }
}

task unplug_when_paused {
  run while @context is not none

  audio = @context else return
  var was_running = false
  while audio.state != :closed {
    _ = await audio.next_statechange()

    // A short pause may be over by the time that the page hears of it.
    if was_running or audio.state != :running { unplug() }
    was_running = audio.state == :running
  }

  // One that's closed can't be resumed, so the next note makes another.
  @context = none
}

// A fade isn't enough, since it's paused too, and would be heard when the device resumed.
fn unplug() {
  fade_out()
  if @outlet.take() is some(outlet) { outlet.disconnect() }
}

fn audio_context() -> AudioContext? {
  if @context is none and window.supports("AudioContext") {
    @context = AudioContext(sample_rate: sample_rate)
  }

  @context
}

fn start(audio: AudioContext, samples: [F32]) {
  buffer = audio.create_buffer(1, samples.size, sample_rate)
  buffer.copy_to_channel(samples, 0)
  source = AudioBufferSourceNode(audio, buffer: buffer)
  volume = GainNode(audio)
  source.connect(volume)
  volume.connect(outlet_of(audio))
  source.start()
  @sounding = (source, volume)
}

fn outlet_of(audio: AudioContext) -> GainNode {
  if @outlet is some(outlet) { return outlet }
  plugged = GainNode(audio)
  plugged.connect(audio.destination)
  @outlet = plugged
  plugged
}

// Stopping dead would click.
fn fade_out() {
  now = (@context else return).current_time
  (source, volume) = @sounding.take() else return
  volume.gain.set_target_at_time(0.0, now, 0.04)
  source.stop(now + 0.3)
}
