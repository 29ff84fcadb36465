// The toddler's three buttons, which show the tokens in hand.
import browser
import ./detours { Token }
import ./player
import ./taps { Finger, Taps }
import ./toddler
import ./token_icon { TokenIcon }
import ./words

pub view ToddlerButtons() {
  <div class="asking" role="group" aria-label="The toddler's tokens">
    for token in Token.all { <TokenButton token={token}/> }
    <p class="handed-back" role="status">
      if toddler.refusal is some(refusal) { "Handed back: {words.reason_for(refusal)}" }
    </p>
  </div>
}

// A button that's really disabled would lose the keyboard's focus with its last token.
view TokenButton(token: Token) {
  var taps = Taps()
  in_hand = toddler.in_hand(token)

  // A browser sends no click while another finger is down, and no pointer events once one has
  // scrolled the page. So taps are read from the touches.
  fn land(event: TouchEvent) {
    for touch in event.target_touches {
      if event.changed_touches.any(it => it.identifier == touch.identifier) {
        @taps.land(finger_of(touch))
      }
    }
  }

  fn move(event: TouchEvent) {
    for touch in event.changed_touches { @taps.move(finger_of(touch), event.touches.size == 1) }
  }

  fn lift(event: TouchEvent) {
    for touch in event.changed_touches {
      if not @taps.lift(touch.identifier) { continue }

      // A click would otherwise follow, and spend a second token.
      if event.cancelable { event.prevent_default() }
      player.spend(token)
    }
  }

  fn forget(event: TouchEvent) {
    for touch in event.changed_touches { _ = @taps.lift(touch.identifier) }
  }

  <button
    class="plain ask token-{token.name}"
    aria-label={words.name_of(token)}
    aria-describedby="hand-{token.name}"
    aria-disabled={not player.can_spend(token)}
    on.click={player.spend(token)}
    on.touchstart={land(touches_of(event.handle))}
    on.touchmove={move(touches_of(event.handle))}
    on.touchend={lift(touches_of(event.handle))}
    on.touchcancel={forget(touches_of(event.handle))}
  >
    <b>{words.name_of(token)}</b>
    <span class="hand" id="hand-{token.name}" role="img" aria-label="{in_hand} in hand">
      for _place in 0..in_hand { <span class="coin"><TokenIcon token={token}/></span> }
    </span>
  </button>
}

fn touches_of(handle: EventHandle) -> TouchEvent {
  browser.event_of(handle)?.as<TouchEvent>() else panic("a touch's handler is given a TouchEvent")
}

fn finger_of(touch: Touch) -> Finger {
  Finger { id: touch.identifier, x: touch.screen_x, y: touch.screen_y }
}
