import ./helpers { Sketch }

test "an evening reads back from its code" (
  sketch: Sketch,
  tokens: Tokens,
  bedtime: Bedtime,
  tempo: Tempo,
) {
  evening = Evening { tune: sketch.tune(), tokens, bedtime, tempo }
  expect Evening.from_code(evening.code()) == evening
}

test "a code with a part that's missing or out of range is refused" {
  expect Evening.from_code("G:D-,C:C-~1~2~3~20~60") is not none
  for ending in [
    "~1~2~3~20", "~5~2~3~20~60", "~1~-1~3~20~60", "~1~2~3~81~60", "~1~2~3~20~0", "~1~2~x~20~60",
  ] {
    expect Evening.from_code("G:D-,C:C-{ending}") is none
  }
}
