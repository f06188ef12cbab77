// A walk as it's being typed or tapped into the report form.
import ../../share/address { Numbering }
import ../../share/house
import ../../share/house { House }
import ../../share/walk { Side, Walk }

pub data TypedWalk { side: Side? = none, from: Text = "", to: Text = "", except: Text = "" }

pub type Reading = blank | problem(Text) | walk(Walk)

// Until a side is chosen, it's the one that the first number is on.
pub fn TypedWalk.side_on(self, numbering: Numbering) -> Side {
  if @side is some(chosen) { return chosen }
  if numbering is :in_sequence { return :both }
  if house.parse(@from)?.is_odd() == false { :even } else { :odd }
}

// With no second number, the walk is a single door.
pub fn TypedWalk.read(self, numbering: Numbering) -> Reading {
  if @from.is_blank() { return :blank }
  not_a_number = Reading.problem("Use house numbers, such as 3 or 17A.")
  from = house.parse(@from) else return not_a_number
  to = if @to.is_blank() { from } else { house.parse(@to) else return not_a_number }
  exceptions = house.parse_list(@except)
    else return :problem("List each exception by its number, as in 17, 23A.")

  typed = Walk { side: @side_on(numbering), from, to, exceptions }
  if typed.problem() is some(message) { :problem(message) } else { :walk(typed) }
}

// The first tap starts the walk, and one beyond it moves that end. A tap on a door along the way
// makes it an exception, or takes that back.
pub fn TypedWalk.tap(edit self, door: House, numbering: Numbering) {
  match @read(numbering) {
    :blank => @from = door.label()
    :problem(_) => {}
    :walk(so_far) if so_far.passes(door) => {
      others = so_far.exceptions.filter(it => it != door)
      exceptions = if so_far.exceptions.has(door) { others } else { others + [door] }
      @except = exceptions.sorted().map(it => it.label()).join(", ")
    }
    :walk(so_far) => {
      ends = [so_far.from, so_far.to, door].sorted()
      (@from, @to) = (ends[0].label(), ends[2].label())

      // The first number may now be across the road, and the side mustn't follow it there.
      if @side_on(numbering) != so_far.side { @side = so_far.side }
    }
  }
}
