import ./home { homes }
import ./term
import ./term { said }

pub fn along(side: Side, from: Str, to: Str, except: Str = "") -> Walk {
  Walk {
    side,
    from: said(from),
    to: said(to),
    exceptions: term.parse_list(except) else panic("not terms"),
  }
}

fn doors_of(walked: Walk) -> Text {
  house.list(walked.covered(homes("1 2 3 4 17 17A 40 41 41A 43")))
}

expect doors_of(along(:odd, "3", "41", except: "17")) == "3, 17A and 41"
expect doors_of(along(:odd, "41", "3", except: "17A")) == "3, 17 and 41"
expect doors_of(along(:even, "3", "41")) == "4 and 40"
expect doors_of(along(:both, "17A", "41A")) == "17A, 40, 41 and 41A"
expect doors_of(along(:odd, "17", "17")) == "17"
expect doors_of(along(:even, "17", "17")) == ""
expect doors_of(along(:both, "5", "16")) == ""

expect along(:odd, "3", "41", except: "17").describe("Mill Lane")
  == "Odd side of Mill Lane from 3 to 41, except 17"

expect along(:odd, "17", "17").describe("Mill Lane") == "17 Mill Lane"

test "an exception has to be on the walk" {
  expect along(:odd, "3", "41", except: each("", "3", "19 41")).problem([]) is none
  expect along(:odd, "3", "41", except: each("71", "18", "17 41A")).problem([]) is not none
}

// ## Flats and named houses

fn mill_lane() -> List<Home> {
  homes(
    "3, 4, 9, 9 Flat 1, 9 Flat 2, 17, Rose Cottage after 17, 17A, 41, Mill House after 41, The Forge, Rose and Crown"
  )
}

fn outcome(side: Side, from: Str, to: Str, except: Str = "") -> Text {
  walked = along(side, from, to, except)
  walked.problem(mill_lane()) else house.list(walked.covered(mill_lane()))
}

test "a number stands for its flats, but not for a house after it" {
  expect outcome(:odd, "3", "41", except: "17")
    == "3, 9, 9 Flat 1, 9 Flat 2, Rose Cottage, 17A and 41"
  expect outcome(:odd, "3", "41", except: "9") == "3, 17, Rose Cottage, 17A and 41"
  expect outcome(:odd, "3", "41", except: "9 itself, Rose Cottage")
    == "3, 9 Flat 1, 9 Flat 2, 17, 17A and 41"
  expect outcome(:odd, "9", "3") == "3, 9, 9 Flat 1 and 9 Flat 2"
  expect outcome(:odd, "9 itself", "3") == "3 and 9"
  expect outcome(:odd, "9 Flat 1", "9") == "9, 9 Flat 1 and 9 Flat 2"
  expect outcome(:odd, "Mill House", "9 Flat 2")
    == "9 Flat 2, 17, Rose Cottage, 17A, 41 and Mill House"
  expect outcome(:odd, "9 Flat 2", "17", except: "9") == "17"
}

test "an unplaced house is covered only on both sides, by a walk that ends at one" {
  expect outcome(:both, "41", "9999Z") == "41 and Mill House"
  expect outcome(:odd, "41", "Rose and Crown") == "41 and Mill House"
  expect outcome(:even, "Rose and Crown", "3") == "4"
  expect outcome(:both, "The Forge", "41") == "41, Mill House and The Forge"
  expect outcome(:even, "The Forge", "The Forge") == "The Forge isn't on the even side."
}

test "a flat or a house has to subscribe, and to be on the walk if it's an exception" {
  not_listed = "“Ivy Cottage” doesn't subscribe on this street."
  expect outcome(:odd, "Ivy Cottage", "3") == not_listed
    and outcome(:odd, "3", "Ivy Cottage") == not_listed
  expect outcome(:odd, "3", "41", except: "Ivy Cottage") == not_listed
  expect outcome(:odd, "3", "41", except: "17 Flat 1")
    == "“17 Flat 1” doesn't subscribe on this street."
  for (from, except, title) in [
    ("3", "Mill House", "Mill House"),
    ("Rose Cottage", "17", "Number 17"),
    ("9 Flat 1", "9 itself", "Number 9 itself"),
  ] {
    expect outcome(:odd, from, "41", except)
      == "{title} isn't on this walk, so it can't be an exception."
  }
}

expect along(:both, "3", "The Forge", except: "The Forge, 41, Rose Cottage, 9 Flat 2, 41, 9 itself")
    .tidied(mill_lane())
    .describe("Mill Lane")
  == "Both sides of Mill Lane from 3 to The Forge, except 9 itself, 9 Flat 2, Rose Cottage, 41 and The Forge"

expect ["9 itself", "9 Flat 2", "The Forge"].map(
  end => along(:both, end, end).describe("Mill Lane")
) == ["9 itself, Mill Lane", "Flat 2, 9 Mill Lane", "The Forge, Mill Lane"]
