import ./home { homes }
import ./house
import ./house { several }

fn grouped(doors: Str, numbering: Numbering = :odd_and_even) -> List<Text> {
  group(homes(doors), numbering).map(stretch => house.list(stretch.map(it => it.house)))
}

expect grouped("").is_empty()
expect grouped("1 2 3 4 4A") == ["1 and 3", "2, 4 and 4A"]
expect grouped("1 2 3 4 4A", :in_sequence) == ["1, 2, 3, 4 and 4A"]
expect grouped("1 41 43 83 85 9999") == ["1 and 41", "43 and 83", "85", "9999"]
expect grouped("1 3 5 7 9 11 13 15 17 19") == ["1, 3, 5, 7, 9, 11, 13 and 15", "17 and 19"]

expect grouped("1, Ash after 41, Box after 43, Elm after 2") == ["1 and Ash", "Box", "Elm"]

test "unplaced houses make stretches of their own, of up to 8" {
  expect grouped("A, B, C, D, 9998, E, F, G, H, I, Yew after 9998Z", each(Numbering.all))
    == ["9998 and Yew", "A, B, C, D, E, F, G and H", "I"]
}

expect walk_for(several("3 9 11"), homes("1 3 4 5 9 11 13"))?.describe("Mill Lane")
  == "Odd side of Mill Lane from 3 to 11, except 5"

expect walk_for(several("Ash, 3, Elm"), homes("3, 3 Top, 5, 5 Top, Ash after 4, Box, Elm, Yew"))
    ?.describe("Mill Lane")
  == "Both sides of Mill Lane from 3 itself to Elm, except 3 Top, 5 itself, 5 Top and Box"
