// What the report form says about a walk before it's sent.
import ../../share/house
import ../../share/standing { Street }
import ../../share/walk { Route }
import ./agreed { Changes }
import ./typed_walk { Reading }

pub view WalkSummary(street: Street, reading: Reading, changes: Changes, on.accept) {
  <div class="summary" role="status">
    match reading {
      :blank => <p class="muted">"The doors that your report covers will be listed here."</p>
      :problem(message, _) => <p class="danger">{message}</p>
      :route(route) => <CoveredDoors street={street} route={route}/>
    }
    if changes.leavers > 0 {
      <p class="warning leavers">
        "{changes.leavers.with_noun("household", "households")} on this walk stopped subscribing."
      </p>
    }
  </div>
  if changes.need_accepting() {
    <ChangedDoors changes={changes} on.accept={on.accept()}/>
  }
}

view CoveredDoors(street: Street, route: Route) {
  live doors = street.doors.filter(door => route.covers(door.home()))
  live repeats = @doors.filter(door => door.status is :delivered).map(door => door.house)
  live newcomers = @doors.filter(door => door.is_new).map(door => door.house)

  <h3>{route.walk.describe(street.name)}</h3>
  if @doors.is_empty() {
    <p class="danger">"There are no subscribers on that part of {street.name}."</p>
  } else {
    <p>
      "That's {@doors.size.with_noun("door", "doors")}: {house.list(@doors.map(door => door.house))}."
    </p>
  }
  if not @repeats.is_empty() {
    <p class="muted">"Already reported, and counted once: {house.list(@repeats)}."</p>
  }
  if not @newcomers.is_empty() {
    <p class="warning">
      "New since this round opened: {house.list(@newcomers)}. Did you deliver there?"
    </p>
  }
}

view ChangedDoors(changes: Changes, on.accept) {
  <div class="alert warning changes" role="alert">
    <p>
      <strong>
        if changes.is_renumbered {
          "The street's numbering has changed, or a house has moved."
        } else {
          "A house has moved."
        }
      </strong>
    </p>
    if not changes.come_in.is_empty() {
      <p>"Come into this walk: {house.list(changes.come_in)}."</p>
    }
    if not changes.gone_out.is_empty() {
      <p>"Gone out of this walk: {house.list(changes.gone_out)}."</p>
    }
    <small>
      "Before you send it, change the walk, or accept it if you delivered to the doors that it now covers."
    </small>
    <button type="button" on.click={on.accept()}>"Accept the change"</button>
  </div>
}
