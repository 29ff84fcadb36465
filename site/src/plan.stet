// Which tokens are spent on which detours, and why the others aren't.
import ./detours { Detour, Token, ways }
import ./endings
import ./tune { Tune }

pub const most_tokens = 4
pub const latest_bedtime = 80

pub type TokenCount = Int where 0 <= it <= most_tokens
pub type Bedtime = Int where 0 <= it <= latest_bedtime

// How many tokens of each kind the toddler is given.
pub data Tokens { water: TokenCount = 0, story: TokenCount = 0, bear: TokenCount = 0 }

pub fn Tokens.count(self, token: Token) -> TokenCount {
  claim result == [@water, @story, @bear][Int(token)]

  match token {
    :water => @water
    :story => @story
    :bear => @bear
  }
}

pub fn Tokens.set(edit self, token: Token, count: TokenCount) {
  claim every kind: Token {
    @count(kind) == if kind == token { count } else { (old self).count(kind) }
  }

  match token {
    :water => @water = count
    :story => @story = count
    :bear => @bear = count
  }
}

pub type Plan {
  pub readonly tune: Tune,
  pub readonly tokens: Tokens,
  pub readonly bedtime: Bedtime,
  pub readonly detours: List<Detour>,
}
  claim every detour in @detours { detour.fits(@tune) and ways.has(detour.way) }
  // No ending is stalled twice in the same way.
  claim every later in 0..@detours.size {
    every earlier in 0..later { @detours[earlier] != @detours[later] }
  }
  // Each detour costs a token that the toddler really has.
  claim every token: Token {
    @detours.count(it => it.token() == token) <= @tokens.count(token)
  }
  // The detours never run past bedtime.
  claim @tune.bars.size + @detours.sum(it => it.length()) <= @bedtime

// Takes as many of the wishes as the rules allow, in order, and then anything else that still fits.
// So the rules hold whatever is wished for, and the search that picks the wishes needs no proof.
pub fn Plan.new(tune: Tune, tokens: Tokens, bedtime: Bedtime, wishes: [Detour]) -> Plan {
  require tune.bars.size <= bedtime
  claim result.tune == tune and result.tokens == tokens and result.bedtime == bedtime

  // A token is only handed back if there's no detour left that it could buy.
  claim every ending: Int {
    every way in ways { result.has_excuse_to_skip(Detour { ending, way }) }
  }

  var plan = Plan { tune, tokens, bedtime, detours: [] }
  offers = detours.offers(tune)
  for detour in wishes { plan.take_if_allowed(detour) }
  for at, detour in offers {
    invariant every offer in offers[..at] { not plan.allows(offer) }

    plan.take_if_allowed(detour)
  }

  plan
}

pub fn Plan.with_nothing_spent(self) -> Plan { Plan { ..self, detours: [] } }

spec fn Plan.has_excuse_to_skip(self, detour: Detour) -> Bool {
  not detour.fits(@tune)
    or @detours.has(detour)
    or @detours.count(it => it.token() == detour.token()) == @tokens.count(detour.token())
    or @tune.bars.size + @detours.sum(it => it.length()) + detour.length() > @bedtime
}

pub fn Plan.take_if_allowed(edit self, detour: Detour) {
  claim @tune == old @tune and @tokens == old @tokens and @bedtime == old @bedtime
  claim @detours == if (old self).allows(detour) { old @detours + [detour] } else { old @detours }
  claim not @allows(detour)
  claim every other: Detour {
    if @allows(other) { (old self).allows(other) }
  }

  if @allows(detour) { @detours.push(detour) }
}

fn Plan.allows(self, detour: Detour) -> Bool {
  detour.fits(@tune)
    and ways.has(detour.way)
    and not @detours.has(detour)
    and @unspent(detour.token()) > 0
    and detour.length() <= @spare_bars()
}

// The bars before bedtime that neither the tune nor a detour uses.
pub fn Plan.spare_bars(self) -> Int {
  claim result >= 0

  @bedtime - @tune.bars.size - @detours.sum(it => it.length())
}

// The spare bars hold as many whole verses as fit.
pub fn Plan.verses(self) -> Int {
  claim result >= 0 and result * @tune.bars.size <= @spare_bars() < (result + 1) * @tune.bars.size

  @spare_bars() / @tune.bars.size
}

pub fn Plan.verse_bars(self) -> Int { @verses() * @tune.bars.size }

// The spare bars that the verses leave over.
pub fn Plan.rocking_bars(self) -> Int {
  claim 0 <= result < @tune.bars.size

  @spare_bars() - @verse_bars()
}

pub fn Plan.spent(self, token: Token) -> Int { @detours.count(it => it.token() == token) }

pub fn Plan.unspent(self, token: Token) -> Int {
  claim result >= 0 and result + @spent(token) == @tokens.count(token)

  @tokens.count(token) - @spent(token)
}

pub type Refusal = no_ending | no_chord_fits | every_way_used | no_time

pub spec fn is_for_sale(detour: Detour, tune: Tune, token: Token, from: Int) -> Bool {
  detour.token() == token and detour.ending >= from and ways.has(detour.way) and detour.fits(tune)
}

// The detours that this kind of token could buy, at the tune's bar of index `from` or later.
pub fn for_sale(tune: Tune, token: Token, from: Int) -> List<Detour> {
  claim every detour: Detour { result.has(detour) == is_for_sale(detour, tune, token, from) }

  detours.offers(tune).filter(offer => offer.token() == token and offer.ending >= from)
}

// Why another token of this kind wouldn't be spent. Endings before the index `from` don't count.
pub fn Plan.refusal(self, token: Token, from: Int = 0) -> Refusal {
  claim (result == :no_ending)
    == (every index: Int { index < from or not endings.is_ending(@tune, index) })
  claim (result is :no_ending | :no_chord_fits)
    == (every detour: Detour { not is_for_sale(detour, @tune, token, from) })
  claim (result == :no_time) == (any detour: Detour {
    is_for_sale(detour, @tune, token, from) and not @detours.has(detour)
  })

  if endings.find(@tune).all(index => index < from) { return :no_ending }
  fitting = for_sale(@tune, token, from)
  if fitting.is_empty() { return :no_chord_fits }
  if fitting.all(offer => @detours.has(offer)) { :every_way_used } else { :no_time }
}

pub fn Plan.is_short_of_time(self) -> Bool {
  Token.all.any(token => @unspent(token) > 0 and @refusal(token) == :no_time)
}
