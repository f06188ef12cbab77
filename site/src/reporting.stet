// The two ways to a report: sending it at once, and opening it in the form.
import widgets/toasts
import ../../share/address { Note }
import ../../share/standing { Shown, Street }
import ../../share/term
import ../../share/walk { Walk }
import ../../src/reports
import ./agreed { Agreed }

pub fn send(
  take round_id: Text,
  take street_id: Text,
  take walk: Walk,
  take shown: Shown,
  take remark: Note,
) {
  id = await Server.reports.add(round_id, street_id, walk, shown, remark)
  offer_undo(round_id, id, shown.houses.size)
}

action offer_undo(round_id: Text, id: Text, door_count: Int) {
  overlap if running

  thanks = "Thank you. That's {door_count.with_noun("door", "doors")} reported."
  if await toasts.show_with_button(thanks, "Undo", kind: :success) {
    await Server.reports.withdraw(round_id, id)
  }
}

// The link says which doors it's for, in case a house moves before the form has opened.
pub fn form_for(round_id: Str, street: Street, walk: Walk) -> Href {
  (side, from, to) = (walk.side.name, walk.from.label(), walk.to.label())
  except = term.typed_list(walk.exceptions)
  route = walk.route(street.homes()) else panic("a claim's walk ends at its own doors")
  doors = Agreed(street, route).text()
  "/walk/{round_id}?street={street.id}&side={side}&from={from}&to={to}&except={except}&doors={doors}"
}
