// Sorts the score's bars into the diagram's boxes, and says which box goes inside which.
import ./detours { Token }
import ./score { Part, Played }

pub type Kind = rocking | verse(number: Int) | lullaby | detour(Token) | waiting

// A box, which spans the score's bars from `start` up to `end`.
pub data Section { kind: Kind, start: Int, end: Int, items: List<Item> }

pub type Item = bar(at: Int) | box(Section)

pub fn Section.size(self) -> Int { @end - @start }

// The outermost boxes are the rocking, each verse and the lullaby. All the rest is inside the
// lullaby. A detour holds whatever comes after it, up to the end of the last detour at its ending.
// So each is inside the one before it, and so is any waiting that comes between the two.
pub fn nest(score: [Played]) -> List<Section> {
  // This goes backward, so that a box is met after all that it holds.
  var later = List<Section>()
  for run in reverse runs_of(score) {
    var section = copy run
    for _ in 0..held_by(run.kind, later) { section.hold(later.remove(0)) }
    later.insert(0, section)
  }

  later
}

// How many of the boxes that follow one of this kind go inside it. Those have been filled already.
fn held_by(kind: Kind, later: [Section]) -> Int {
  match (kind, later.map(it => it.kind)) {
    (:lullaby, _) => later.size
    (:detour(_), [:detour(_), ..]) => 1
    (:detour(_), [:waiting, :detour(_), ..]) => 2
    else => 0
  }
}

// The rest of the lullaby carries on in the same box.
fn Section.hold(edit self, take next: Section) {
  @end = next.end
  if next.kind == :lullaby { @items.append(next.items) } else { @items.push(:box(next)) }
}

// Cuts the score wherever the kind of bar changes or a detour opens. Each run holds only bars.
fn runs_of(score: [Played]) -> List<Section> {
  var runs = List<Section>()
  for at, played in score {
    kind = kind_of(played.part)
    if runs.last()?.kind != kind or played.opens_detour() {
      runs.push(Section { kind, start: at, end: at, items: [] })
    }

    edit run = runs[runs.size - 1]
    run.items.push(:bar(at))
    run.end = at + 1
  }

  runs
}

fn kind_of(part: Part) -> Kind {
  match part {
    :rocking => :rocking
    :verse(number, _) => :verse(number)
    :lullaby(_) => :lullaby
    :detour(detour, _) => :detour(detour.token())
    :waiting(_) => :waiting
  }
}
