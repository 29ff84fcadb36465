// The melody, as the punched strip of a music box, with each bar's chord below it.
import icons { Icon }
import ./edits
import ./endings { is_ending }
import ./music { Bar, Chord, Pitch, everyday_chords }
import ./player
import ./saved
import ./scrolling
import ./tune { Tune }
import ./typing { Spot, note_before, note_named, nudged }

// Only the beat that has the cursor is a stop for the Tab key.
var wanted_cursor = Spot { bar: 0, beat: 0 }
live cursor = @wanted_cursor.moved(0, saved.evening.tune)

pub view Roll(tune: Tune) {
  task follow_the_rehearsal {
    restart on player.rehearsed_bar

    if player.rehearsed_bar is some(at) { scrolling.center("roll", "beat-{at}-1") }
  }

  // The strip slides to follow Listen, and steady.stet stops that at a press.
  <div class="roll" id="roll" data-steady="frame">
    <div class="scale" aria-hidden="true">
      for pitch in Pitch.all.reversed() { <span>{pitch.label}</span> }
    </div>
    for index, bar in tune.bars key index {
      <div
        class="measure"
        role="group"
        aria-label="Bar {index + 1}"
        class.sounding={player.rehearsed_bar == index}
        class.ending={is_ending(tune, index)}
      >
        <div class="number">
          "{index + 1}"
          if is_ending(tune, index) { <span><Icon name={icons.house}/>"ending"</span> }
        </div>
        <div class="beats">
          for beat in 0..bar.notes.size { <Beat bar={bar} spot={Spot { bar: index, beat }}/> }
        </div>
        <ChordPicker bar={bar} index={index} is_last={index == tune.last_index()}/>
      </div>
    }
  </div>
}

view Beat(bar: Bar, spot: Spot) {
  note = bar.notes.get(spot.beat) else none

  <div
    id="beat-{spot.bar}-{spot.beat}"
    class="beat"
    role="slider"
    aria-label="Bar {spot.bar + 1}, beat {spot.beat + 1}"
    aria-orientation="vertical"
    aria-valuemax={Pitch.all.size}
    aria-valuenow={note.map(pitch => Int(pitch) + 1) else 0}
    aria-valuetext={note?.label else "no note"}
    tabindex={if spot == @cursor { 0 } else { -1 }}
    on.focus={@wanted_cursor = spot}
    on.keydown={handle_key(event, spot, note)}
  >
    for pitch in Pitch.all.reversed() {
      <div
        class="hole"
        role="presentation"
        class.in-chord={bar.chord.holds(pitch)}
        class.punched={note == pitch}
        data-pitch={pitch.name}
        on.click={write(spot, if note == pitch { none } else { some(pitch) })}
      ></div>
    }
  </div>
}

view ChordPicker(bar: Bar, index: Int, is_last: Bool) {
  <select
    aria-label="Chord of bar {index + 1}"
    class.clashes={not bar.is_in_tune()}
    disabled={is_last}
    value={bar.chord}
    on.change={pick_chord(index, value)}
  >
    for chord in everyday_chords { <option value={chord.name}>{chord.label}</option> }
  </select>
}

fn pick_chord(index: Int, chord: Chord) {
  edits.change_tune(it => it.set_chord(index, chord))
  player.try_chord(chord)
}

fn write(spot: Spot, note: Pitch?) {
  edits.change_tune(it => it.set_note(spot.bar, spot.beat, note))
  if note is some(pitch) { player.try_note(pitch) }
}

fn handle_key(event: KeyEvent, spot: Spot, note: Pitch?) {
  if event.ctrl or event.meta or event.alt { return }
  near = note_before(saved.evening.tune, spot)
  match event.key {
    "ArrowLeft" => move(spot, -1)
    "ArrowRight" => move(spot, 1)
    "ArrowUp" => write(spot, note.map(pitch => nudged(pitch, 1)) else near)
    "ArrowDown" => write(spot, note.map(pitch => nudged(pitch, -1)) else near)
    "Backspace" | "Delete" => write(spot, none)
    " " | "-" => {
      write(spot, none)
      move(spot, 1)
    }
    else => {
      write(spot, note_named(event.key, near) else return)
      move(spot, 1)
    }
  }

  event.prevent_default()
}

fn move(from: Spot, steps: Int) {
  to = from.moved(steps, saved.evening.tune)
  Window.focus("beat-{to.bar}-{to.beat}")
}
