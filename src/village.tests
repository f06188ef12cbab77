// The setting for most scenes: two streets, two volunteers and an open round.
import calls { ExportCall }
import test_tabs { BrowserTab, css }
import server/scenarios { TestClient }
import ../share/house { several }
import ../share/walk { Walk }
import ./board { shown_now }
import ./claims
import ./households { add_door, add_street, placing }
import ./main { play }
import ./people { secretary, volunteer }
import ./reports
import ./rounds { open_round }

pub data Village {
  office: TestClient,
  ann: TestClient,
  bo: TestClient,
  round: Text,
  mill: Text,
  church: Text,
}

pub const mill_lane = "1 2 3 4 5 17 17A 20 41 43"

pub fn in_village(scene: fn(Village)) { play(() => scene(set_up_village())) }

// The only subscribers here are at 3, 5, 17 and 41 Mill Lane.
pub fn in_hamlet(scene: fn(Village)) { play(() => scene(set_up_village("3 5 17 41", ""))) }

const lane_with_names = "3, 4, 9, 9 Flat 1, 9 Flat 2, 17, Rose Cottage after 17, 17A, 41, Mill House after 41, The Forge, Rose and Crown"

// Mill Lane has those twelve subscribers, added in that order, and is the only street.
pub fn in_lane_with_names(scene: fn(Village)) {
  play(() => {
    office = secretary()
    mill = add_street(office, "Mill Lane", "")
    for door in lane_with_names.split_text(", ") { add_door(office, mill, door) }
    round = open_round(office, "Spring")
    scene(Village { office, ann: volunteer("Ann"), bo: volunteer("Bo"), round, mill, church: "" })
  })
}

// Mill Lane has 1 to 20, and then three houses with no place. Bo has claimed its even side from 2
// to 16.
pub fn in_long_lane(scene: fn(Village)) {
  play(() => {
    office = secretary()
    mill = add_street(office, "Mill Lane", List.filled_by(20, i => "{i + 1}").join(" "))
    for door in ["The Forge", "Old Barn", "Rose Cottage"] { add_door(office, mill, door) }
    church = add_street(office, "Church Row", "3 5")
    round = open_round(office, "Spring")
    v = Village { office, ann: volunteer("Ann"), bo: volunteer("Bo"), round, mill, church }
    v.bo.send(v.claiming("2 4 6 8 10 12 14 16"))
    scene(v)
  })
}

pub fn set_up_village(on_mill_lane: Str = mill_lane, on_church_row: Str = "3 5") -> Village {
  office = secretary()
  mill = add_street(office, "Mill Lane", on_mill_lane)
  church = add_street(office, "Church Row", on_church_row)
  round = open_round(office, "Spring")
  Village { office, ann: volunteer("Ann"), bo: volunteer("Bo"), round, mill, church }
}

// A report from Mill Lane, whose author expects it to cover `doors`.
pub fn Village.report(self, walk: Walk, doors: Str) -> ExportCall<Text> {
  Server.reports.add(@round, @mill, walk, shown_now(@office, @round, @mill, several(doors)), "")
}

pub fn Village.claiming(self, doors: Str) -> ExportCall<()> {
  Server.claims.add(@round, @mill, several(doors))
}

pub fn Village.place(self, door: Str, after: Str) {
  _ = @office.send(placing(@office, @mill, door, after))
}

// Whatever the page is saying at the foot of the window, and whatever the browser has asked.
pub fn alarms(tab: BrowserTab) -> Text {
  (tab.texts(css("#notices")) + tab.browser_messages()).join("")
}
