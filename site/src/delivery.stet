// The two ways of making a sound. showing.stet picks one, for both the speaker and the download.
import ./arrangement { Strike }
import ./synth

// A whole sound is measured first, and is turned down throughout if it would clip. One that's made
// bar by bar can be revised as it plays, and so is turned down only from the sample that would
// clip.
pub type Delivery = whole | bar_by_bar(bar_ms: Int)

// All that the speaker would play of these notes.
pub fn Delivery.samples(self, strikes: [Strike]) -> List<F32> {
  match self {
    :whole => synth.render(strikes)
    :bar_by_bar(_) => synth.render_streamed(strikes)
  }
}
