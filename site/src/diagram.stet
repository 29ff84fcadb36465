// Draws the score as boxes within boxes, as nesting.stet has arranged them.
import icons { Icon }
import widgets/list_keys
import ./music { Bar, Pitch }
import ./nesting { Item, Kind, Section, nest }
import ./score { Played }
import ./scrolling
import ./sight { Sight }
import ./token_icon { TokenIcon }
import ./words

// `current` is the bar that's being heard, and `on.pick` is told of one that's pressed.
pub view Diagram(score: [Played], current: Int?, on.pick: Int) {
  live sections = nest(score)

  // A bar that has just been pressed stays under the finger, until the music goes on to the next.
  var pressed: Int? = none

  // The next bar mustn't snatch the view away from someone who asked to see bedtime.
  action linger() {
    restart if running

    await sleep(4s)
  }

  task follow_the_music {
    restart on current

    just_pressed = @pressed.take()
    at = current else return linger.stop()
    if not linger.running and just_pressed != at { scrolling.center("diagram", "bar-{at}") }
  }

  task watch_for_bedtime {
    restart on score

    await next_draw()
    Sight.watch_last_bar("diagram", "bar-{score.size - 1}")
  }

  fn show_bedtime() {
    scrolling.center("diagram", "bar-{score.size - 1}")
    if current is not none { linger() }
  }

  fn pick(at: Int) {
    @pressed = at
    on.pick(at)
  }

  <div class="frame">
    // The diagram slides to follow the music, and steady.stet stops that at a press.
    <div class="diagram" id="diagram" data-steady="frame">
      for section in @sections key section.kind {
        <SectionBox section={section}>
          view card(at) {
            <BarCard score={score} at={at} current={current} on.pick={pick(value)}/>
          }
        </SectionBox>
      }
    </div>
    if not sight.shows_last_bar {
      <button class="plain to-bedtime" on.click={show_bedtime()}>
        "Bedtime: bar {score.size}"<Icon name={icons.chevron_right}/>
      </button>
    }
  </div>
}

// `card` draws one of the score's bars.
view SectionBox(section: Section, card: view(Int)) {
  <div
    class="box {classes_of(section.kind)}"
    role="group"
    aria-label={words.name_of_box(section.kind)}
    style.flex-grow={section.size()}
  >
    <Titles kind={section.kind} bars={section.size()}/>
    for item in section.items key key_of(item) {
      match item {
        :bar(at) => card(at)
        :box(inner) => <SectionBox section={inner} card={card}/>
      }
    }
  </div>
}

// An item is known by a bar that it keeps through a press, which uses up the start of the waiting.
fn key_of(item: Item) -> Int {
  match item {
    :bar(at) => at
    :box(section) => if section.kind == :waiting { section.end - 1 } else { section.start }
  }
}

table classes_of(kind: Kind) -> Literal {
  :rocking        => "rocking"
  :verse(_)       => "verse"
  :lullaby        => "lullaby"
  :detour(:water) => "detour token-water"
  :detour(:story) => "detour token-story"
  :detour(:bear)  => "detour token-bear"
  :waiting        => "waiting"
}

view Titles(kind: Kind, bars: Int) {
  <span class="title">
    match kind {
      :rocking => <Icon name={icons.rocking_chair}/>
      :verse(_) => <Icon name={icons.repeat}/>
      :lullaby => <Icon name={icons.music}/>
      :detour(token) => <TokenIcon token={token}/>
      :waiting => <Icon name={icons.hourglass}/>
    }
    <b>{words.name_of_box(kind)}</b>
    if kind is :detour(token) and bars > 3 { <span>{words.effect_of(token)}</span> }
  </span>
  if kind == :lullaby and bars > 6 {
    <span class="title bedtime"><b>"Last chord"</b><Icon name={icons.moon}/></span>
  }
}

view BarCard(score: [Played], at: Int, current: Int?, on.pick: Int) {
  played = score[at]
  is_last = at == score.size - 1

  // The Tab key stops only where the music starts, and where a detour does. The arrow keys
  // reach the rest.
  <button
    id="bar-{at}"
    class="plain bar"
    class.last={is_last}
    aria-label="Play from bar {at + 1}, {played.bar.chord.label}"
    aria-current={if current == at { "true" }}
    tabindex={if at == 0 or played.opens_detour() { 0 } else { -1 }}
    on.click={on.pick(at)}
    on.keydown={move_focus(event, at, score.size)}
  >
    <small>{at + 1}</small>
    <Melody bar={played.bar} loudness={played.loudness()}/>
    <b>{played.bar.chord.label}</b>
  </button>
}

fn move_focus(event: KeyEvent, from: Size, bars: Size) {
  if event.ctrl or event.meta or event.alt { return }
  move = list_keys.move_for(event.key, :row) else return
  to = list_keys.item_after(move, from, bars, :stop, _ => true) else return
  Window.focus("bar-{to}")
  event.prevent_default()
}

// The notes are dots, which shrink as the lullaby gets softer.
view Melody(bar: Bar, loudness: Int) {
  radius = 1.4 + 2.2 * F64(loudness) / 100.0

  <svg aria-hidden="true">
    for beat, note in bar.notes key beat {
      pitch = note else continue
      across = 8 + 84 * (2 * beat + 1) / (2 * bar.notes.size)
      down = 92 - 84 * Int(pitch) / (Pitch.all.size - 1)
      <circle cx="{across}%" cy="{down}%" r={radius}/>
    }
  </svg>
}
