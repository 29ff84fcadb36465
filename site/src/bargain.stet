// What the parent and the toddler agree on, which is the tokens and the bedtime.
import icons { Icon }
import ./detours { Token }
import ./edits
import ./night { Night }
import ./plan { Plan, latest_bedtime, most_tokens }
import ./search
import ./token_icon { TokenIcon }
import ./words

// If the toddler presses, the coins and the sum tell of that night, and not of the plan.
pub view Bargain(plan: Plan, night: Night?) {
  <section class="panel bargain" aria-label="Tokens and bedtime">
    <ul class="purse">
      for token in Token.all { <TokenRow token={token} plan={plan} night={night}/> }
    </ul>
    <BedtimeSlider plan={plan}/>
    <Reckoning plan={plan} waiting={night?.waiting_bars() else 0}/>
  </section>
}

view TokenRow(token: Token, plan: Plan, night: Night?) {
  given = plan.tokens.count(token)
  (spent, in_hand, handed_back) = match night {
    some(it) => (it.bought.spent(token), it.in_hand(token), it.handed_back(token))
    none => (plan.spent(token), 0, plan.unspent(token))
  }

  tally = if in_hand > 0 { "{in_hand} in hand" } else { "{handed_back} handed back" }

  <li class="token-{token.name}">
    <div>
      <b>{words.excuse_for(token)}</b>
      if handed_back > 0 {
        reason = if night is none { words.reason_for(plan.refusal(token)) } else { "not asked for" }
        <small class="refused">"{handed_back} handed back: {reason}"</small>
      } else {
        <small>"buys {words.effect_of(token)}"</small>
      }
    </div>
    <div class="stepper">
      <button
        class="icon ghost"
        aria-label="Take a {token.name} token"
        disabled={given == 0}
        on.click={edits.set_tokens(token, given - 1)}
      >
        <Icon name={icons.minus}/>
      </button>
      <span class="coins" role="img" aria-label="{spent} spent, {tally}">
        for place in 0..most_tokens {
          <span
            class="coin"
            class.spent={place < spent}
            class.held={spent <= place < spent + in_hand}
            class.returned={spent <= place < spent + handed_back}
          >
            if place < given { <TokenIcon token={token}/> }
          </span>
        }
      </span>
      <button
        class="icon ghost"
        aria-label="Give a {token.name} token"
        disabled={given == most_tokens}
        on.click={edits.set_tokens(token, given + 1)}
      >
        <Icon name={icons.plus}/>
      </button>
    </div>
  </li>
}

view BedtimeSlider(plan: Plan) {
  <div class="bedtime">
    <b>"Bedtime is bar {plan.bedtime}"</b>
    <input
      type="range"
      aria-label="Bedtime"
      min={plan.tune.bars.size}
      max={latest_bedtime}
      value={plan.bedtime}
      on.input={edits.set_bedtime(value)}
    />
  </div>
}

// Adds up the bars, and offers a better bedtime if there's too little time or too much.
view Reckoning(plan: Plan, waiting: Int) {
  (sung, spare) = (plan.tune.bars.size, plan.spare_bars())
  (verses, rocking) = (plan.verse_bars(), plan.rocking_bars())
  stalling = plan.bedtime - sung - spare - waiting

  // An offer goes when it's taken, so steady.stet holds this row in its place.
  <div class="reckoning" data-steady="row">
    <p role="status">
      "{sung} bars of lullaby"
      if stalling > 0 { " + {stalling} of stalling" }
      if waiting > 0 { " + {waiting} of waiting" }
      if verses > 0 { " + {verses} of verses" }
      if rocking > 0 { " + {rocking} to spare, for rocking first" }
    </p>
    if plan.is_short_of_time() {
      later = search.bedtime_for_all(plan.tune, plan.tokens)
      <button class="small" on.click={edits.set_bedtime(later)}>"Stay up until bar {later}"</button>
    } else if spare > 0 {
      earlier = plan.bedtime - spare
      <button class="small" on.click={edits.set_bedtime(earlier)}>
        "Go to bed at bar {earlier}"
      </button>
    }
  </div>
}
