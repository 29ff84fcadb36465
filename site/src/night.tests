import ./helpers { evening_of }
import ./notation { write_bars }

test "a fresh night keeps the rocking, and waits on the last bar but one for the rest" {
  night = Night(evening_of("F:AF,G7:DB,C:c-~1~0~0~7~100").plan())
  expect write_bars(night.score.map(it => it.bar)) == "C:--,C:--,F:AF,G7:DB,G7:--,G7:--,C:c-"
  expect night.score.map(it => it.part)
    == [:rocking, :rocking, :lullaby(0), :lullaby(1), :waiting(2), :waiting(2), :lullaby(2)]
}

test "a night with no time for a detour is just the tune" {
  night = Night(evening_of("G:D-,C:C-~4~4~4~2~100").plan())
  expect write_bars(night.score.map(it => it.bar)) == "G:D-,C:C-"
}
