// The two ways to a report: sending it at once, and opening it in the form.
import widgets/toasts
import ../../share/address { Note }
import ../../share/standing { Shown, Street }
import ../../share/walk { Walk }
import ../../src/reports
import ./agreed { Agreed }
import ./typed_walk { TypedWalk }

data Sent { key id: Text, round_id: Text, door_count: Int }

// The reports whose toasts are showing.
var just_sent: List<Sent> = []

pub fn send(
  take round_id: Text,
  take street_id: Text,
  take walk: Walk,
  take shown: Shown,
  take remark: Note,
) {
  id = await Server.reports.add(round_id, street_id, walk, shown, remark)
  @just_sent.push(Sent { id, round_id, door_count: shown.houses.size })
}

pub view UndoOffers() {
  for report in @just_sent { <UndoOffer report={report}/> }
}

// This waits in a task. While an action waits with a save still to come, the page takes it that a
// change may be lost.
view UndoOffer(report: Sent) {
  task offer {
    thanks = "Thank you. That's {report.door_count.with_noun("door", "doors")} reported."
    if await toasts.show_with_button(thanks, "Undo", kind: :success) { undo(report) }
    @just_sent.retain(it => it.id != report.id)
  }
}

action undo(report: Sent) {
  overlap if running

  await Server.reports.withdraw(report.round_id, report.id)
}

// The link says which doors it's for, in case a house moves before the form has opened.
pub fn form_for(round_id: Str, street: Street, walk: Walk) -> Href {
  route = walk.route(street.homes()) else panic("a claim's walk ends at its own doors")
  form_address(round_id, street.id, TypedWalk(walk), doors: Agreed(street, route).text())
}

// These are WalkScreen's parameters. Unsent forms in browsers' histories rely on their names.
pub fn form_address(
  round_id: Str,
  street_id: Str,
  typed: TypedWalk,
  remark: Str = "",
  doors: Str = "",
) -> Href {
  TypedWalk { side, from, to, except } = typed
  "/walk/{round_id}?street={street_id}&side={side?.name else ""}&from={from}&to={to}&except={except}&remark={remark}&doors={doors}"
}
