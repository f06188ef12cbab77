// Sends a report, and then offers to undo it.
import widgets/toasts
import ../../share/address { Note }
import ../../share/house { House }
import ../../share/walk { Walk }
import ../../src/reports

pub fn send(
  take round_id: Text,
  take street_id: Text,
  take walk: Walk,
  take shown: List<House>,
  take remark: Note,
) {
  id = await Server.reports.add(round_id, street_id, walk, shown, remark)
  offer_undo(round_id, id, shown.size)
}

action offer_undo(round_id: Text, id: Text, door_count: Int) {
  overlap if running

  thanks = "Thank you. That's {door_count.with_noun("door", "doors")} reported."
  if await toasts.show_with_button(thanks, "Undo", kind: :success) {
    await Server.reports.withdraw(round_id, id)
  }
}
