// Plays notes through the browser. It's a port, so that a test can hear what's played.
import browser
import ./arrangement { Strike }
import ./bar_queue
import ./delivery { Delivery }
import ./synth { sample_rate }

pub port Speaker {
  // Replaces whatever is sounding, and returns as the notes begin. They can be revised only if
  // they're delivered bar by bar.
  play(strikes: [Strike], delivery: Delivery) within 10s -> playing | unavailable

  // Goes on with these notes in place of the latest, from the start of one of their bars. The two
  // have to be the same until then.
  revise(strikes: [Strike], from_bar: Int) -> revised | too_late

  // Fades out whatever is sounding.
  hush()

  // Returns once the device has paused the latest notes, as a phone may for a call. All that was
  // sounding is gone for good by then, whether or not anyone is waiting here.
  wait_for_interruption() within forever -> interrupted
}

data Sound { source: Source, volume: GainNode }

type Source = buffer(AudioBufferSourceNode) | bar_queue

// A browser allows sound only after a click or a key press, so this is made for the first note.
var context: AudioContext? = none

// The latest sound, until it's faded out.
var sounding: Sound? = none

// Every sound reaches the loudspeaker through this, even one that's fading out. An interruption
// unplugs it, and the next sound gets a new one.
var outlet: GainNode? = none

pub data BrowserSpeaker {}

pub BrowserSpeaker is Speaker {
  fn play(self, strikes: [Strike], delivery: Delivery) -> Speaker.play {
    audio = audio_context() else return :unavailable
    if delivery is :bar_by_bar(_) {
      // From now on, a revision is meant for these notes and not for those that are sounding.
      fade_out()
      bar_queue.prepare(strikes)
    }

    await audio.resume() catch _ { return :unavailable }

    // Notes that were started now would be heard whenever the device chose to resume.
    if audio.state != :running { return :unavailable }
    fade_out()
    match delivery {
      :whole => start_whole(audio, delivery.samples(strikes))
      :bar_by_bar(bar_ms) => await start_in_bars(audio, bar_ms)
    }

    :playing
  }

  fn revise(self, strikes: [Strike], from_bar: Int) -> Speaker.revise {
    if bar_queue.revise(strikes, from_bar) { :revised } else { :too_late }
  }

  fn hush(self) { fade_out() }

  fn wait_for_interruption(self) -> Speaker.wait_for_interruption {
    await until speaker.outlet is none
    :interrupted
  }
}

task unplug_when_paused {
  run while @context is not none

  audio = @context else return
  var was_running = false
  while audio.state != :closed {
    _ = await audio.next_statechange()

    // A short pause may be over by the time that the page hears of it.
    if was_running or audio.state != :running { unplug() }
    was_running = audio.state == :running
  }

  // One that's closed can't be resumed, so the next note makes another.
  @context = none
}

// Ends every sound for good. A fade isn't enough, since it's paused too, and would be heard when
// the device resumed. This isn't in the port, since a page that's being left can't reach a test's
// fake.
pub fn unplug() {
  fade_out()
  if @outlet.take() is some(outlet) { outlet.disconnect() }
}

fn audio_context() -> AudioContext? {
  if @context is none and window.supports("AudioContext") {
    @context = AudioContext(sample_rate: sample_rate)
  }

  @context
}

fn start_whole(audio: AudioContext, samples: [F32]) {
  buffer = audio.create_buffer(1, samples.size, sample_rate)
  buffer.copy_to_channel(samples, 0)
  source = AudioBufferSourceNode(audio, buffer: buffer)
  volume = GainNode(audio)
  source.connect(volume)
  volume.connect(outlet_of(audio))
  source.start()
  @sounding = Sound { source: :buffer(source), volume }
}

fn start_in_bars(audio: AudioContext, bar_ms: Int) {
  volume = GainNode(audio)
  volume.connect(outlet_of(audio))
  bar_queue.begin(audio, volume, bar_ms)
  @sounding = Sound { source: :bar_queue, volume }
  await sleep(bar_queue.notice)
}

fn outlet_of(audio: AudioContext) -> GainNode {
  if @outlet is some(outlet) { return outlet }
  plugged = GainNode(audio)
  plugged.connect(audio.destination)
  @outlet = plugged
  plugged
}

// Stopping dead would click.
fn fade_out() {
  now = (@context else return).current_time
  sound = @sounding.take() else return
  sound.volume.gain.set_target_at_time(0.0, now, 0.04)
  match sound.source {
    :buffer(whole) => whole.stop(now + 0.3)
    :bar_queue => bar_queue.end(now + 0.3)
  }
}
