// Looks for the best way to spend the tokens. It only makes wishes, which a Plan then checks.
import ./detours { Detour, Token }
import ./plan { Bedtime, Plan, Tokens }
import ./tune { Tune }

// Spends as many tokens as can be spent, and leaves as few spare bars as that allows.
pub fn best_plan(tune: Tune, tokens: Tokens, bedtime: Bedtime) -> Plan {
  require tune.bars.size <= bedtime
  claim result.tune == tune and result.tokens == tokens and result.bedtime == bedtime

  offers = detours.offers(tune)
  chosen = fullest_choice(offers, tokens, bedtime - tune.bars.size)
  Plan(tune, tokens, bedtime, taking_turns(spread(taking_turns(chosen), offers, tune)))
}

// The earliest bedtime at which no token is handed back for want of time.
pub fn bedtime_for_all(tune: Tune, tokens: Tokens) -> Int {
  offers = detours.offers(tune)
  tune.bars.size + Token.all.sum(token => {
    lengths = offers.filter(it => it.token() == token).map(it => it.length()).sorted()
    lengths[..min(tokens.count(token), lengths.size)].sum()
  })
}

fn length_of(choice: [Detour]) -> Int { choice.sum(it => it.length()) }

// More detours are better, then more kinds of them, and then more even lengths.
fn merit(choice: [Detour]) -> (Int, Int, Int) {
  kinds = Token.all.count(token => choice.any(it => it.token() == token))
  (choice.size, kinds, -choice.sum(it => it.length() * it.length()))
}

// The best choice so far for each number of detours and of bars.
type Shortlist { best: Map<(Int, Int), List<Detour>> }

fn Shortlist.new() -> Shortlist {
  var shortlist = Shortlist { best: Map() }
  shortlist.consider([])
  shortlist
}

fn Shortlist.consider(edit self, take choice: List<Detour>) {
  key = (choice.size, length_of(choice))
  if @best.get(key) is some(rival) and merit(rival) >= merit(choice) { return }
  @best[key] = choice
}

// This is a knapsack problem. Each kind of token is solved alone, and the answers are combined.
fn fullest_choice(offers: [Detour], tokens: Tokens, room: Int) -> List<Detour> {
  var shortlist = Shortlist()
  for token in Token.all {
    additions = choices_among(offers.filter(it => it.token() == token), tokens.count(token))
    for choice in shortlist.best.values() {
      for addition in additions {
        if length_of(choice) + length_of(addition) <= room { shortlist.consider(choice + addition) }
      }
    }
  }

  shortlist.best.values().max_by(choice => (choice.size, length_of(choice)))
    else panic("choosing nothing is always on the shortlist")
}

fn choices_among(offers: [Detour], limit: Int) -> List<List<Detour>> {
  var shortlist = Shortlist()
  for offer in offers {
    for choice in shortlist.best.values() {
      if choice.size < limit { shortlist.consider(choice + [offer]) }
    }
  }

  shortlist.best.values()
}

// Swaps each detour for one of the same kind and length, so that they're shared among the endings.
fn spread(choice: [Detour], offers: [Detour], tune: Tune) -> List<Detour> {
  var placed = List<Detour>()
  for detour in choice {
    twins = offers.filter(it => it.token() == detour.token() and it.length() == detour.length())
    twin = twins.filter(it => not placed.has(it)).min_by(it => staleness(it, placed, tune))
      else panic("the choice was made from these offers")
    placed.push(twin)
  }

  placed
}

// Lower is better. The last ending can bear twice the crowd, since it's the one that means bedtime.
fn staleness(detour: Detour, placed: [Detour], tune: Tune) -> (Int, Int, Int) {
  neighbors = placed.filter(it => it.ending == detour.ending)
  crowd = neighbors.size + neighbors.count(it => it.token() == detour.token())
  weight = if detour.ending == tune.last_index() { 1 } else { 2 }
  (crowd * weight, placed.count(it => it.way == detour.way), -detour.ending)
}

// Puts the detours of each ending in rounds of water, story and bear.
fn taking_turns(choice: [Detour]) -> List<Detour> {
  turns = List.filled_by(choice.size, i => {
    detour = choice[i]
    round = choice[..i].count(it => it.ending == detour.ending and it.token() == detour.token())
    (round, detour)
  })

  turns.sorted_by(((round, detour)) => (round, Int(detour.token()))).map(turn => turn.1)
}
