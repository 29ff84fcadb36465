// The toddler's three buttons, which show the tokens in hand.
import ./detours { Token }
import ./player
import ./state
import ./token_icon { TokenIcon }
import ./words

pub view ToddlerButtons() {
  <div class="asking" role="group" aria-label="The toddler's tokens">
    for token in Token.all { <TokenButton token={token}/> }
    <p class="handed-back" role="status">
      if player.refusal is some(refusal) { "Handed back: {words.reason_for(refusal)}" }
    </p>
  </div>
}

// A button that's really disabled would lose the keyboard's focus with its last token.
view TokenButton(token: Token) {
  in_hand = state.in_hand(token)

  <button
    class="plain ask token-{token.name}"
    aria-label={words.name_of(token)}
    aria-describedby="hand-{token.name}"
    aria-disabled={not player.can_spend(token)}
    on.click={player.spend(token)}
  >
    <b>{words.name_of(token)}</b>
    <span class="hand" id="hand-{token.name}" role="img" aria-label="{in_hand} in hand">
      for _place in 0..in_hand { <span class="coin"><TokenIcon token={token}/></span> }
    </span>
  </button>
}
