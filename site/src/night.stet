// A night in which the toddler spends the tokens while the lullaby plays.
import ./music { Bar, home }
import ./plan { Plan }
import ./score { Part, Played }

// `bought` has the detours that have been paid for so far.
pub type Night { pub readonly bought: Plan, pub readonly score: List<Played> }

// It has the plan's rocking, and waits for as long as the plan's detours would have lasted.
pub fn Night.new(plan: Plan) -> Night {
  (tune, last) = (plan.tune, plan.tune.last_index())
  rocking = plan.spare_bars()
  score = List.filled_by(plan.bedtime, at => if at < rocking {
    at_first(Bar.empty(home, tune.meter.beats), :rocking)
  } else if at < rocking + last {
    at_first(tune.bars[at - rocking], :lullaby(at - rocking))
  } else if at < plan.bedtime - 1 {
    at_first(Bar.empty(tune.bars[last - 1].chord, tune.meter.beats), :waiting(last))
  } else {
    at_first(tune.bars[last], :lullaby(last))
  })

  Night { bought: plan.unspent(), score }
}

fn at_first(bar: Bar, part: Part) -> Played { Played { bar, part, delays: 0 } }

pub fn Night.waiting_bars(self) -> Int { @score.count(it => it.is_waiting()) }
