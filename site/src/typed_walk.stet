// A walk as it's being typed or tapped into the report form.
import ../../share/address { Numbering }
import ../../share/home { Home }
import ../../share/term
import ../../share/term { Term }
import ../../share/walk { Route, Side, Walk }

pub data TypedWalk { side: Side? = none, from: Text = "", to: Text = "", except: Text = "" }

pub fn TypedWalk.new(walk: Walk) -> TypedWalk {
  TypedWalk {
    side: walk.side,
    from: walk.from.label(),
    to: walk.to.label(),
    except: term.typed_list(walk.exceptions),
  }
}

// A walk with a problem may still run somewhere, as it does if an exception isn't on it.
pub type Reading = blank | problem(message: Text, route: Route?) | route(Route)

// Where the walk runs, even if it has a problem.
pub fn Reading.any_route(self) -> Route? {
  match self {
    :blank => none
    :problem(_, route) => route
    :route(route) => route
  }
}

// Until a side is chosen, it's the one that the first end is on.
pub fn TypedWalk.side_on(self, numbering: Numbering, subscribers: [Home]) -> Side {
  if @side is some(chosen) { return chosen }
  if numbering is :in_sequence { return :both }
  start = read_end(@from, subscribers)?.home_among(subscribers) else return :odd
  if start.is_unplaced() { :both } else if start.is_odd() { :odd } else { :even }
}

fn read_end(text: Str, subscribers: [Home]) -> Term? {
  term.respelled([try term.parse(text)], subscribers)[0]
}

data Unreadable { advice: Text }

// With no second end, the walk is whatever the first stands for.
fn TypedWalk.walk(self, numbering: Numbering, subscribers: [Home]) -> Walk {
  not_a_door = Unreadable {
    advice: "Use house numbers, such as 3 or 17A, or a flat or a house's name.",
  }

  from = read_end(@from, subscribers) else fail not_a_door
  to = if @to.is_blank() { copy from } else { read_end(@to, subscribers) else fail not_a_door }
  exceptions = term.parse_list(@except)
    else fail Unreadable { advice: "List each exception, as in 17, 23A, 9 Flat 2, Rose Cottage." }

  side = @side_on(numbering, subscribers)
  Walk { side, from, to, exceptions: term.respelled(exceptions, subscribers) }.tidied(subscribers)
}

pub fn TypedWalk.read(self, numbering: Numbering, subscribers: [Home]) -> Reading {
  if @from.is_blank() { return :blank }
  typed = @walk(numbering, subscribers) catch error { return :problem(error.advice, none) }
  route = typed.route(subscribers)
  if typed.problem(subscribers) is some(message) { return :problem(message, route) }
  :route(route else panic("an end that doesn't subscribe is a problem"))
}

// The first tap starts the walk, and one beyond it moves that end. A tap on a door along the way
// makes it an exception, or takes that back.
pub fn TypedWalk.tap(edit self, door: Home, numbering: Numbering, subscribers: [Home]) {
  tapped = term.just(door.house, subscribers)
  match @read(numbering, subscribers) {
    :blank => {
      @from = tapped.label()
      if door.is_unplaced() { @side = none }  // It's on neither side that could have been chosen.
    }
    :problem(_, _) => {}
    :route(so_far) if so_far.covers(door) => {
      @set_exceptions(so_far.walk, so_far.walk.exceptions + [tapped], subscribers)
    }
    :route(so_far) => {
      if not so_far.passes(door) {
        (first, last) = so_far.ends_in_order(subscribers)
        (@from, @to) = if door.position() < so_far.first {
          (tapped.label(), last.label())
        } else {
          (first.label(), tapped.label())
        }

        // The first end may now be across the road, and the side mustn't follow it there.
        if @side_on(numbering, subscribers) != so_far.walk.side { @side = so_far.walk.side }
      }

      if so_far.walk.excepts(door.house) { @take_back(door, so_far, subscribers) }
    }
  }
}

// If it was excepted along with the rest of its number, the rest stay excepted.
fn TypedWalk.take_back(edit self, door: Home, so_far: Route, subscribers: [Home]) {
  (low, high) = (min(so_far.first, door.position()), max(so_far.last, door.position()))
  others = so_far.walk.exceptions.flat_map(exception => {
    if not exception.stands_for(door.house) { return [copy exception].list() }
    subscribers
      .filter(it => it != door and exception.stands_for(it.house) and low <= it.position() <= high)
      .map(it => term.just(it.house, subscribers))
  })

  @set_exceptions(so_far.walk, others, subscribers)
}

fn TypedWalk.set_exceptions(edit self, walk: Walk, exceptions: List<Term>, subscribers: [Home]) {
  @except = term.typed_list(Walk { ..walk, exceptions }.tidied(subscribers).exceptions)
}
