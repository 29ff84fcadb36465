// Where the parent writes the lullaby.
import icons { Icon }
import widgets/menus
import ./edits
import ./findings { Findings }
import ./harmony { harmonize }
import ./history
import ./player
import ./replacing
import ./roll { Roll }
import ./saved
import ./scrolling
import ./songbook { Song }
import ./trimming
import ./tune { Meter, Tune, fewest_bars, most_bars }

pub view Editor(tune: Tune) {
  <section class="panel" aria-label="Write the lullaby">
    <div class="toolbar">
      <h2>"Write the lullaby"</h2>
      <History/>
      <ListenButton/>
      <SongMenu/>
      <button on.click={edits.change_tune(it => harmonize(edit it))}>
        <Icon name={icons.wand_sparkles}/>"Suggest chords"
      </button>
      <Shape tune={tune}/>
    </div>
    <p class="hint">
      "Press a spot to put a note there, and again to take it away. The shaded rows suit the bar's chord."
      " The last chord is always C, which is home."
      <span class="wide-only">" You can also type A to G, and Space for a gap."</span>
    </p>
    <Roll tune={tune}/>
    if tune.bars.any(bar => not bar.is_in_tune()) {
      <p class="hint">
        "A dashed chord doesn't hold its bar's first note. It will play, but no detour can open with it."
      </p>
    }
    <Findings tune={tune}/>
  </section>
}

view History() {
  <div class="tools history">
    <button
      class="icon ghost"
      aria-label="Undo"
      disabled={not history.can_undo}
      on.click={edits.undo()}
    >
      <Icon name={icons.undo_2}/>
    </button>
    <button
      class="icon ghost"
      aria-label="Redo"
      disabled={not history.can_redo}
      on.click={edits.redo()}
    >
      <Icon name={icons.redo_2}/>
    </button>
  </div>
}

view ListenButton() {
  is_listening = player.rehearsed_bar is not none

  <button class="listen" on.click={if is_listening { player.stop() } else { player.rehearse() }}>
    if is_listening {
      <Icon name={icons.square}/>"Enough"
    } else {
      <Icon name={icons.ear}/>"Listen"
    }
  </button>
}

view SongMenu() {
  <menus.Menu>
    view label() { "Start from"<Icon name={icons.chevron_down}/> }
    for song in Song.all {
      <menus.MenuItem on.click={start_from(song)}>{song.title}</menus.MenuItem>
    }
  </menus.Menu>
}

fn start_from(song: Song) {
  replacing.offer(song.evening(saved.evening.tokens), "Start from “{song.title}”?")
}

view Shape(tune: Tune) {
  <label class="tools">
    "Beats"
    <select value={tune.meter} on.change={trimming.choose_meter(value)}>
      for meter in Meter.all { <option value={meter.name}>{meter.label}</option> }
    </select>
  </label>
  <div class="tools">
    <button
      class="icon ghost"
      aria-label="Remove the last bar"
      disabled={tune.bars.size == fewest_bars}
      on.click={edits.change_tune(it => it.remove_bar())}
    >
      <Icon name={icons.minus}/>
    </button>
    <span class="length">"{tune.bars.size} bars"</span>
    <button
      class="icon ghost"
      aria-label="Add a bar"
      disabled={tune.bars.size == most_bars}
      on.click={add_bar()}
    >
      <Icon name={icons.plus}/>
    </button>
  </div>
}

action add_bar() {
  restart if running

  edits.change_tune(it => it.add_bar())
  await next_draw()
  tune = saved.evening.tune
  scrolling.center("roll", "beat-{tune.last_index()}-{tune.meter.beats - 1}")
}
