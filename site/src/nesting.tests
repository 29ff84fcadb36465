import ./helpers { evening_of, two_endings }
import ./night { Night }
import ./score { expand }
import ./words

// Each box's name and size, and then what it holds. Bars count from 1.
fn outline(sections: [Section]) -> Text {
  sections
    .map(section => {
      items = section.items.map(item => match item {
        :bar(at) => "{at + 1}"
        :box(inner) => outline([inner])
      })

      "{words.name_of_box(section.kind)}/{section.size()}({items.join(" ")})"
    })
    .join(" ")
}

test "the rocking and the verses stand beside the lullaby, and each detour is inside the last" {
  expect outline(nest(expand(evening_of("G:D-,C:C-~1~1~0~10~100").plan())))
    == "Rocking/1(1) Verse 1/2(2 3) Verse 2/2(4 5) The lullaby/5(6 Water/3(7 8 Story/1(9)) 10)"
}

test "waiting is inside a detour only if another detour follows it" {
  var night = Night(evening_of("{two_endings}~2~2~1~22~100").plan())
  for (token, at) in [(Token.water, 8), (:water, 12), (:story, 0)] {
    expect night.press(token, at) is none
  }

  expect outline(nest(night.score))
    == "The lullaby/22(1 2 3 Story/2(4 5) 6 7 8 9 Waiting/2(10 11) "
      + "Water/6(12 13 Waiting/2(14 15) Water/2(16 17)) Waiting/4(18 19 20 21) 22)"
}
