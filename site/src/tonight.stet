// The expanded lullaby, with the controls that play it.
import icons { Icon }
import ./diagram { Diagram }
import ./edits
import ./evening { fastest_tempo, slowest_tempo }
import ./player
import ./saved
import ./showing
import ./toddler
import ./toddler_buttons { ToddlerButtons }
import ./words

pub view Tonight() {
  <section class="panel" aria-label="Tonight's lullaby">
    <div class="toolbar">
      <PlayButton/>
      <Caption/>
      <label class="tempo">
        "Tempo"
        <input
          type="range"
          min={slowest_tempo}
          max={fastest_tempo}
          step="4"
          value={saved.evening.tempo}
          on.input={edits.set_tempo(value)}
        />
      </label>
      <label>
        <input
          type="checkbox"
          role="switch"
          checked={showing.hides_detours}
          on.change={showing.hide_detours(checked)}
        />
        "Remove the detours"
      </label>
      <label>
        <input
          type="checkbox"
          role="switch"
          checked={toddler.may_press}
          on.change={showing.let_toddler_press(checked)}
        />
        "Let the toddler press"
      </label>
    </div>
    if toddler.may_press { <ToddlerButtons/> }
    if player.was_refused_sound {
      <p class="alert warning" role="alert">
        "This browser wouldn't make a sound, so you can only watch."
      </p>
    }
    if player.interrupted_bar is some(at) {
      <p class="alert warning" role="alert">
        "The sound was interrupted at bar {at + 1}. Press that bar to go on."
      </p>
    }
    <Diagram score={showing.score} current={player.current_bar} on.pick={player.play(value)}/>
  </section>
}

view PlayButton() {
  is_singing = player.current_bar is not none

  <button class="play" on.click={if is_singing { player.stop() } else { player.play_afresh() }}>
    if is_singing { <Icon name={icons.square}/>"Stop" } else { <Icon name={icons.play}/>"Play" }
  </button>
}

view Caption() {
  bars = showing.score.size
  seconds = bars * saved.evening.bar_ms() / 1000

  <p class="caption">
    if player.current_bar is some(at) {
      played = showing.score[at]
      <b>{words.describe(played, at == bars - 1)}</b>
      <small>"Bar {at + 1} of {bars}, at {played.loudness()}% volume"</small>
    } else {
      <b>"{bars} bars, {seconds / 60}:{(seconds % 60).zero_pad(2)}"</b>
      <small>"Press any bar to play from there"</small>
    }
  </p>
}
