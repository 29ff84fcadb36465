// Gives the browser a sound one bar at a time, each due at its exact sample. The bars that haven't
// begun can then be replaced, and the next is ready at once however long the lullaby is.
import browser
import ./arrangement { Strike }
import ./synth { Stream, Waves, length_of, sample_rate, samples_per_ms }

// The browser needs this much notice to start or cancel a bar exactly on time.
pub const notice = 150ms

// `start_ms` is on the audio's own clock.
data Timing { audio: AudioContext, output: GainNode, start_ms: Int, bar_ms: Int }

// `stream` is as this bar leaves it.
data QueuedBar { source: AudioBufferSourceNode, stream: Stream }

var notes = List<Strike>()
var timing: Timing? = none
var queued = List<QueuedBar>()
var waves = Waves()

live is_complete = (@queued.last()?.stream.made else 0) >= length_of(@notes)

// The notes are taken before the sound begins, since they may be revised meanwhile.
pub fn prepare(strikes: [Strike]) { @notes = strikes }

pub fn begin(audio: AudioContext, output: GainNode, bar_ms: Int) {
  first = make_bar(audio, @notes, 0, bar_ms)
  begun = Timing { audio, output, start_ms: now_ms(audio) + notice.ms(), bar_ms }
  @timing = begun
  enqueue(begun, first)
}

// Returns false, and changes nothing, if it's too late to replace the bar `from`.
pub fn revise(strikes: [Strike], from: Int) -> Bool {
  require from >= 1

  if @timing is some(timing) {
    while @queued.size < from { enqueue_next(timing) }
    first = make_bar(timing.audio, strikes, from, timing.bar_ms)
    if timing.due_ms(from) < now_ms(timing.audio) + notice.ms() { return false }
    for bar in @queued[from..] { bar.source.stop() }
    @queued.truncate(from)
    enqueue(timing, first)
  }

  @notes = strikes
  true
}

pub fn end(at_seconds: F64) {
  for bar in @queued { bar.source.stop(at_seconds) }
  @queued.clear()
  @timing = none
}

// It runs far ahead of the music, so that a busy page leaves no gap, but lets presses in between.
task enqueue_the_rest {
  run while @timing is not none and not @is_complete

  loop {
    await sleep(1ms)
    if @timing is some(timing) and not @is_complete { enqueue_next(timing) }
  }
}

fn enqueue_next(timing: Timing) {
  enqueue(timing, make_bar(timing.audio, @notes, @queued.size, timing.bar_ms))
}

fn make_bar(audio: AudioContext, strikes: [Strike], index: Int, bar_ms: Int) -> QueuedBar {
  var stream = if index == 0 { Stream() } else { @queued[index - 1].stream }
  size = min(bar_ms * samples_per_ms, length_of(strikes) - stream.made)
  buffer = audio.create_buffer(1, size, sample_rate)
  buffer.copy_to_channel(stream.next(strikes, size, edit @waves), 0)
  QueuedBar { source: AudioBufferSourceNode(audio, buffer: buffer), stream }
}

// If the page was stuck until after the bar was due, it skips what's missed and stays in time.
fn enqueue(timing: Timing, take bar: QueuedBar) {
  due = F64(timing.due_ms(@queued.size)) / 1000.0
  bar.source.connect(timing.output)
  bar.source.start(due, max(timing.audio.current_time - due, 0.0))
  @queued.push(bar)
}

fn Timing.due_ms(self, index: Int) -> Int { @start_ms + index * @bar_ms }

fn now_ms(audio: AudioContext) -> Int {
  (audio.current_time * 1000.0).ceil().to_int() else panic("the audio's clock has a time")
}
