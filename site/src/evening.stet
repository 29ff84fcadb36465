// Everything that the parent chooses.
import ./arrangement { strum_ms }
import ./notation
import ./plan { Bedtime, Plan, TokenCount, Tokens }
import ./search
import ./tune { Tune }

pub const slowest_tempo = 60
pub const fastest_tempo = 132

// In beats a minute.
pub type Tempo = Int where slowest_tempo <= it <= fastest_tempo

pub data Evening { tune: Tune, tokens: Tokens, bedtime: Bedtime, tempo: Tempo }

// A tune that has outgrown its bedtime is still sung to the end, so bedtime moves to its last bar.
pub fn Evening.plan(self) -> Plan {
  claim result.tune == @tune and result.tokens == @tokens
  claim result.bedtime == max(@bedtime, @tune.bars.size)

  search.best_plan(@tune, @tokens, max(@bedtime, @tune.bars.size))
}

// How long a beat lasts, in milliseconds.
pub fn Evening.beat_ms(self) -> Int {
  claim result > 3 * strum_ms

  (if @tune.meter == :six { 30_000 } else { 60_000 }) / @tempo
}

pub fn Evening.bar_ms(self) -> Int { @beat_ms() * @tune.meter.beats }

// The evening as one word, for the browser's storage and for a link.
pub fn Evening.code(self) -> Text {
  Tokens { water, story, bear } = @tokens
  "{notation.write_bars(@tune.bars)}~{water}~{story}~{bear}~{@bedtime}~{@tempo}"
}

pub fn Evening.from_code(code: Str) -> Evening? {
  [tune, water, story, bear, bedtime, tempo] = code.split('~').list() else return none
  Evening {
    tune: try notation.read_tune(tune),
    tokens: Tokens {
      water: try count_in(water),
      story: try count_in(story),
      bear: try count_in(bear),
    },
    bedtime: try Bedtime.of(try bedtime.to_int()),
    tempo: try Tempo.of(try tempo.to_int()),
  }
}

fn count_in(text: Str) -> TokenCount? { TokenCount.of(try text.to_int()) }
