// Lists the places where the tune is about to end, and what each token could do there.
import ./detours { Token }
import ./endings
import ./token_icon { TokenIcon }
import ./tune { Tune }
import ./words

pub view Findings(tune: Tune) {
  found = endings.find(tune)
  offers = detours.offers(tune)

  <h3>"Where it's about to end"</h3>
  if found.is_empty() {
    <p class="muted">
      "Nowhere yet, so there's nothing to put off. Give bar {tune.bars.size - 1} the chord G, G7 or F, which lead home to C."
    </p>
  } else {
    <ul class="findings">
      for ending in found {
        <li>
          <b>"Bar {ending + 1}: {tune.bars[ending - 1].chord.label} → C"</b>
          for token in Token.all {
            ways =
              offers.filter(it => it.ending == ending and it.token() == token).map(it => it.way)
            <span class="token-{token.name}">
              <TokenIcon token={token}/>{words.list_ways(token, ways)}
            </span>
          }
        </li>
      }
    </ul>
    if not found.has(tune.last_index()) {
      <p class="muted">
        "The last chord can't be put off, because nothing leads home to it. Give bar {tune.bars.size - 1} the chord G, G7 or F."
      </p>
    }
  }
}
