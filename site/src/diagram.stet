// Draws the score as boxes within boxes. A detour sits inside the lullaby, and one that stalls
// another detour sits inside that.
import icons { Icon }
import widgets/list_keys
import ./music { Bar, Pitch }
import ./score { Played }
import ./scrolling
import ./sight { Sight }
import ./token_icon { TokenIcon }
import ./words

// `current` is the bar that's being heard, and `on.pick` is told of one that's pressed.
pub view Diagram(score: [Played], current: Int?, on.pick: Int) {
  // A bar that has just been pressed stays under the finger, until the music goes on to the next.
  var pressed: Int? = none

  // The next bar mustn't snatch the view away from someone who asked to see bedtime.
  action linger() {
    restart if running

    await sleep(4s)
  }

  task follow_the_music {
    restart on current

    just_pressed = @pressed.take()
    at = current else return linger.stop()
    if not linger.running and just_pressed != at { scrolling.center("diagram", "bar-{at}") }
  }

  task watch_for_bedtime {
    restart on score

    await next_draw()
    Sight.watch_last_bar("diagram", "bar-{score.size - 1}")
  }

  fn show_bedtime() {
    scrolling.center("diagram", "bar-{score.size - 1}")
    if current is not none { linger() }
  }

  fn pick(at: Int) {
    @pressed = at
    on.pick(at)
  }

  <div class="frame">
    <Boxes score={score} current={current} on.pick={pick(value)}/>
    if not sight.shows_last_bar {
      <button class="plain to-bedtime" on.click={show_bedtime()}>
        "Bedtime: bar {score.size}"<Icon name={icons.chevron_right}/>
      </button>
    }
  </div>
}

view Boxes(score: [Played], current: Int?, on.pick: Int) {
  rocking = score.count(it => it.part == :rocking)
  spare = score.count(it => it.is_spare())

  // The diagram slides to follow the music, and steady.stet stops that at a press.
  <div class="diagram" id="diagram" data-steady="frame">
    if rocking > 0 {
      <div class="box rocking" role="group" aria-label="Rocking" style.flex-grow={rocking}>
        <span class="title"><Icon name={icons.rocking_chair}/><b>"Rocking"</b></span>
        for at in 0..rocking {
          <BarCard score={score} at={at} current={current} on.pick={on.pick(value)}/>
        }
      </div>
    }
    for at in rocking..spare {
      if score[at].part is :verse(_, 0) {
        <VerseBox score={score} start={at} current={current} on.pick={on.pick(value)}/>
      }
    }
    <div
      class="box lullaby"
      role="group"
      aria-label="The lullaby"
      style.flex-grow={score.size - spare}
    >
      <span class="title"><Icon name={icons.music}/><b>"The lullaby"</b></span>
      if score.size - spare > 6 {
        <span class="title bedtime"><b>"Last chord"</b><Icon name={icons.moon}/></span>
      }
      for at in spare..score.size {
        if score[at].part is :lullaby(_) {
          <BarCard score={score} at={at} current={current} on.pick={on.pick(value)}/>
        } else if score[at - 1].part is :lullaby(_) {
          <NextDetour score={score} from={at} current={current} on.pick={on.pick(value)}/>
          <WaitingBox
            score={score}
            start={end_of_detours(score, at)}
            current={current}
            on.pick={on.pick(value)}
          />
        }
      }
    </div>
  </div>
}

// The verse that begins at `start`.
view VerseBox(score: [Played], start: Int, current: Int?, on.pick: Int) {
  :verse(number, _) = score[start].part else return
  bars = score.count(it => it.part is :verse(other, _) and other == number)
  name = words.name_of_verse(number)

  <div class="box verse" role="group" aria-label={name} style.flex-grow={bars}>
    <span class="title"><Icon name={icons.repeat}/><b>{name}</b></span>
    for at in start..start + bars {
      <BarCard score={score} at={at} current={current} on.pick={on.pick(value)}/>
    }
  </div>
}

// Where the last detour ends, of those from this bar until the lullaby goes on. If there are none,
// it's this bar.
fn end_of_detours(score: [Played], from: Int) -> Int {
  stalling = score[from..].find_where(it => it.part is :lullaby(_)) else 0
  from + (score[from..from + stalling].find_last_where(it => not it.is_waiting()) else -1) + 1
}

// The next detour before the lullaby goes on, if there is one, with any waiting that comes first.
view NextDetour(score: [Played], from: Int, current: Int?, on.pick: Int) {
  waiting = score[from..end_of_detours(score, from)].find_where(it => it.opens_detour()) else return

  <WaitingBox score={score} start={from} current={current} on.pick={on.pick(value)}/>
  <DetourBox score={score} start={from + waiting} current={current} on.pick={on.pick(value)}/>
}

// The detour that opens at `start`, with those that stall it.
view DetourBox(score: [Played], start: Int, current: Int?, on.pick: Int) {
  :detour(detour, _) = score[start].part else return
  end = start + detour.length()
  bars_inside = end_of_detours(score, start) - start
  name = words.name_of(detour.token())

  <div
    class="box detour token-{detour.token().name}"
    role="group"
    aria-label={name}
    style.flex-grow={bars_inside}
  >
    <span class="title">
      <TokenIcon token={detour.token()}/>
      <b>{name}</b>
      if bars_inside > 3 { <span>{words.effect_of(detour.token())}</span> }
    </span>
    for at in start..end {
      <BarCard score={score} at={at} current={current} on.pick={on.pick(value)}/>
    }
    <NextDetour score={score} from={end} current={current} on.pick={on.pick(value)}/>
  </div>
}

// The bars that wait from `start` on, if any do.
view WaitingBox(score: [Played], start: Int, current: Int?, on.pick: Int) {
  bars = score[start..].find_where(it => not it.is_waiting()) else 0

  if bars == 0 { return }

  <div class="box waiting" role="group" aria-label="Waiting" style.flex-grow={bars}>
    <span class="title"><Icon name={icons.hourglass}/><b>"Waiting"</b></span>
    for at in start..start + bars {
      <BarCard score={score} at={at} current={current} on.pick={on.pick(value)}/>
    }
  </div>
}

view BarCard(score: [Played], at: Int, current: Int?, on.pick: Int) {
  played = score[at]
  is_last = at == score.size - 1

  // The Tab key stops only where the music starts, and where a detour does. The arrow keys
  // reach the rest.
  <button
    id="bar-{at}"
    class="plain bar"
    class.last={is_last}
    aria-label="Play from bar {at + 1}, {played.bar.chord.label}"
    aria-current={if current == at { "true" }}
    tabindex={if at == 0 or played.opens_detour() { 0 } else { -1 }}
    on.click={on.pick(at)}
    on.keydown={move_focus(event, at, score.size)}
  >
    <small>{at + 1}</small>
    <Melody bar={played.bar} loudness={played.loudness()}/>
    <b>{played.bar.chord.label}</b>
  </button>
}

fn move_focus(event: KeyEvent, from: Size, bars: Size) {
  if event.ctrl or event.meta or event.alt { return }
  move = list_keys.move_for(event.key, :row) else return
  to = list_keys.item_after(move, from, bars, :stop, _ => true) else return
  Window.focus("bar-{to}")
  event.prevent_default()
}

// The notes are dots, which shrink as the lullaby gets softer.
view Melody(bar: Bar, loudness: Int) {
  radius = 1.4 + 2.2 * F64(loudness) / 100.0

  <svg aria-hidden="true">
    for beat, note in bar.notes key beat {
      pitch = note else continue
      across = 8 + 84 * (2 * beat + 1) / (2 * bar.notes.size)
      down = 92 - 84 * Int(pitch) / (Pitch.all.size - 1)
      <circle cx="{across}%" cy="{down}%" r={radius}/>
    }
  </svg>
}
