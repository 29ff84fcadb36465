// What the parent and the toddler agree on, which is the tokens and the bedtime.
import icons { Icon }
import ./detours { Token }
import ./plan { Plan, latest_bedtime, most_tokens }
import ./search
import ./state
import ./token_icon { TokenIcon }
import ./words

pub view Bargain(plan: Plan) {
  <section class="panel bargain" aria-label="Tokens and bedtime">
    <ul class="purse">
      for token in Token.all { <TokenRow plan={plan} token={token}/> }
    </ul>
    <BedtimeSlider plan={plan}/>
    <Reckoning plan={plan}/>
  </section>
}

view TokenRow(plan: Plan, token: Token) {
  (given, spent, handed_back) =
    (plan.tokens.count(token), plan.spent(token), plan.handed_back(token))

  <li class="token-{token.name}">
    <div>
      <b>{words.excuse_for(token)}</b>
      if handed_back > 0 {
        <small class="refused">
          "{handed_back} handed back: {words.reason_for(plan.refusal(token))}"
        </small>
      } else {
        <small>"buys {words.effect_of(token)}"</small>
      }
    </div>
    <div class="stepper">
      <button
        class="icon ghost"
        aria-label="Take a {token.name} token"
        disabled={given == 0}
        on.click={state.set_tokens(token, given - 1)}
      >
        <Icon name={icons.minus}/>
      </button>
      <span class="coins" role="img" aria-label="{spent} spent, {handed_back} handed back">
        for place in 0..most_tokens {
          <span class="coin" class.spent={place < spent} class.returned={spent <= place < given}>
            if place < given { <TokenIcon token={token}/> }
          </span>
        }
      </span>
      <button
        class="icon ghost"
        aria-label="Give a {token.name} token"
        disabled={given == most_tokens}
        on.click={state.set_tokens(token, given + 1)}
      >
        <Icon name={icons.plus}/>
      </button>
    </div>
  </li>
}

view BedtimeSlider(plan: Plan) {
  <div class="bedtime">
    <b>"Bedtime is bar {plan.bedtime}"</b>
    <input
      type="range"
      aria-label="Bedtime"
      min={plan.tune.bars.size}
      max={latest_bedtime}
      value={plan.bedtime}
      on.input={state.set_bedtime(value)}
    />
  </div>
}

// Adds up the bars, and offers a better bedtime if there's too little time or too much.
view Reckoning(plan: Plan) {
  (sung, spare) = (plan.tune.bars.size, plan.spare_bars())
  stalling = plan.bedtime - sung - spare

  <div class="reckoning">
    <p role="status">
      "{sung} bars of lullaby"
      if stalling > 0 { " + {stalling} of stalling" }
      if spare > 0 { " + {spare} to spare, for rocking first" }
    </p>
    if plan.is_short_of_time() {
      later = search.bedtime_for_all(plan.tune, plan.tokens)
      <button class="small" on.click={state.set_bedtime(later)}>"Stay up until bar {later}"</button>
    } else if spare > 0 {
      earlier = plan.bedtime - spare
      <button class="small" on.click={state.set_bedtime(earlier)}>
        "Go to bed at bar {earlier}"
      </button>
    }
  </div>
}
