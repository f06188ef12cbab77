// How one street stands, with its drawing and the doors that are left.
import ../../share/house
import ../../share/standing { Street }
import ./street_plan { DoorNotes, StreetPlan }

pub view StreetCard(street: Street, children: view()) {
  live left = street.doors.filter(door => door.status is not :delivered)

  <article class="card stack street" aria-label={street.name}>
    <div class="row">
      <hgroup>
        <h2>{street.name}</h2>
        <p>"{street.count(:delivered)} of {street.doors.size} delivered"</p>
      </hgroup>
      children()
    </div>
    <StreetPlan street={street}/>
    if not @left.is_empty() {
      <p class="left">"Not delivered: {house.list(@left.map(door => door.house))}"</p>
      <DoorNotes doors={@left}/>
    }
  </article>
}
