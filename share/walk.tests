import ./house { one, several }

pub fn along(side: Side, from: Str, to: Str, except: Str = "") -> Walk {
  Walk { side, from: one(from), to: one(to), exceptions: several(except) }
}

fn doors_of(walked: Walk) -> Text {
  house.list(walked.covered(several("1 2 3 4 17 17A 40 41 41A 43")))
}

expect doors_of(along(:odd, "3", "41", except: "17")) == "3, 17A and 41"
expect doors_of(along(:odd, "41", "3", except: "17A")) == "3, 17 and 41"
expect doors_of(along(:even, "3", "41")) == "4 and 40"
expect doors_of(along(:both, "17A", "41A")) == "17A, 40, 41 and 41A"
expect doors_of(along(:odd, "17", "17")) == "17"
expect doors_of(along(:even, "17", "17")) == ""
expect doors_of(along(:both, "5", "16")) == ""

expect along(:odd, "3", "41", except: "17").describe("Mill Lane")
  == "Odd side of Mill Lane from 3 to 41, except 17"

expect along(:odd, "17", "17").describe("Mill Lane") == "17 Mill Lane"

test "an exception has to be on the walk" {
  expect along(:odd, "3", "41", except: each("", "3", "19 41")).problem() is none
  expect along(:odd, "3", "41", except: each("71", "18", "17 41A")).problem() is not none
}
