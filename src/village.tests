// The villages that scenes are set in, and what the scenes often do and look at there.
import calls { ExportCall }
import test_tabs { BrowserTab, css }
import server/scenarios { TestClient, anonymous }
import ../share/house
import ../share/house { several }
import ../share/walk { Walk }
import ./board { shown_now }
import ./claims
import ./households { add_street, placing }
import ./importing
import ./main { play }
import ./people { invited, secretary, volunteer }
import ./reports
import ./rounds { open_round }
import ./streets

// `mill` and `church` are the ids of Mill Lane and Church Row, or "" for one that isn't listed.
pub data Village {
  office: TestClient,
  ann: TestClient,
  ann_id: Text,
  bo: TestClient,
  round: Text,
  mill: Text,
  church: Text,
}

// Pastes the addresses, opens Spring and invites the volunteers. Inviting is the slow part, so a
// scene that's run very often can leave Bo as a visitor.
pub fn Village.new(addresses: Str, invites_bo: Bool = true) -> Village {
  office = secretary()
  _ = office.send(Server.importing.add_list(addresses, has_notes: true, has_names: true))
  ids = Map.of(office.send(Server.streets.list()), it => (copy it.details.name, copy it.id))
  round = open_round(office, "Spring")
  (ann, ann_id) = invited("Ann")
  Village {
    office,
    ann,
    ann_id,
    bo: if invites_bo { volunteer("Bo") } else { anonymous() },
    round,
    mill: ids.get("Mill Lane") else "",
    church: ids.get("Church Row") else "",
  }
}

// The lines to paste for Mrs Ash at each of these doors.
pub fn lines_for(street: Str, doors: Str) -> Text {
  several(doors).map(door => "{door.on(street)}, Mrs Ash\n").join("")
}

pub const mill_lane = "1 2 3 4 5 17 17A 20 41 43"

pub fn usual_village() -> Village {
  Village(lines_for("Mill Lane", mill_lane) + lines_for("Church Row", "3 5"))
}

pub fn in_village(scene: fn(Village)) { play(() => scene(usual_village())) }

// The only subscribers here are at 3, 5, 17 and 41 Mill Lane. Church Row is listed with none.
pub fn in_hamlet(scene: fn(Village)) {
  play(() => {
    v = Village(lines_for("Mill Lane", "3 5 17 41"))
    scene(Village { ..v, church: add_street(v.office, "Church Row", "") })
  })
}

const lane_with_names = "3, 4, 9, 9 Flat 1, 9 Flat 2, 17, Rose Cottage (after 17), 17A, 41, Mill House (after 41), The Forge, Rose and Crown"

// Mill Lane has those twelve subscribers, added in that order, and is the only street.
pub fn in_lane_with_names(scene: fn(Village)) {
  play(() => scene(Village(lines_for("Mill Lane", lane_with_names))))
}

// Mill Lane has 1 to 20, and then three houses with no place. Bo has claimed its even side from 2
// to 16.
pub fn in_long_lane(scene: fn(Village)) {
  play(() => {
    doors = "{List.filled_by(20, i => "{i + 1}").join(", ")}, The Forge, Old Barn, Rose Cottage"
    v = Village(lines_for("Mill Lane", doors) + lines_for("Church Row", "3 5"))
    v.bo.send(v.claiming("2 4 6 8 10 12 14 16"))
    scene(v)
  })
}

// A report from Mill Lane, whose author expects it to cover `doors`.
pub fn Village.report(self, walk: Walk, doors: Str) -> ExportCall<Text> {
  Server.reports.add(@round, @mill, walk, shown_now(@office, @round, @mill, several(doors)), "")
}

pub fn Village.claiming(self, doors: Str) -> ExportCall<()> {
  Server.claims.add(@round, @mill, several(doors))
}

// Each claim that still has doors to do, such as "Ann: 1 and 3".
pub fn Village.held(self) -> List<Text> {
  @office.send(Server.claims.list()).map(it => "{it.holder}: {house.list(it.houses)}")
}

pub fn Village.place(self, door: Str, after: Str) {
  _ = @office.send(placing(@office, @mill, door, after))
}

// How many doors are delivered, claimed and missed, as in ["3 of 12", "2", "7"].
pub fn figures(tab: BrowserTab) -> List<Text> { tab.texts(css(".figures dd")) }

// Whatever the page is saying at the foot of the window, and whatever the browser has asked.
pub fn alarms(tab: BrowserTab) -> Text {
  (tab.texts(css("#notices")) + tab.browser_messages()).join("")
}
