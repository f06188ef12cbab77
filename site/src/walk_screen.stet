// The form for reporting a walk, which shows the exact doors that it will cover.
import router
import ../../share/address { Note }
import ../../share/home { Home }
import ../../share/house
import ../../share/standing { Street }
import ../../share/walk { Route, Side, Walk }
import ../../src/board
import ./agreed
import ./agreed { Agreed, Changes }
import ./layout { Field, Heading, Shell }
import ./reporting
import ./street_plan { StreetPlan }
import ./typed_walk { Reading, TypedWalk }

// The address has all that the form holds, so a link can fill it in, and each page of the history
// keeps its own. Put nothing of the form's in a var, which Back and a reload would lose.
//
// The round is in the path, so that a form that's been left open can't report into the next one.
view WalkScreen(
  round_id: Text,
  street: Text = "",
  edit side: Side? = none,
  edit from: Text = "",
  edit to: Text = "",
  edit except: Text = "",
  edit remark: Text = "",
  edit doors: Text = "",  // an Agreed
) at "/walk/{round_id}" in Shell {
  live current = await Server.board.current()
  live streets = @current?.streets else []

  // With a poor signal the form stays while the next screen loads, and a change wouldn't be kept.
  live has_left = router.shown_url() != router.url

  // This goes by the address, as `close` does. If it emptied the fields itself after Back, the page
  // would say that their text may not have been saved.
  fn choose_street(id: Text) {
    router.replace("/walk/{round_id}?street={id}&side={@side?.name else ""}&remark={@remark}")
  }

  // Back doesn't bring up a walk that has been sent or canceled.
  fn close() {
    router.replace("/walk/{round_id}")
    router.push("/")
  }

  <Heading title="Report a walk" detail="Say it as you walked it, and we'll work out the doors."/>
  if @current?.round_id != round_id {
    <p class="alert warning">"That round has been closed, so it takes no more reports."</p>
    return
  }
  <fieldset class="card stack" disabled={@has_left}>
    <label class="street-choice">
      "Street"
      <select value={street} on.change={choose_street(value)}>
        <option value="">"Choose a street…"</option>
        for choice in @streets { <option value={choice.id}>{choice.name}</option> }
      </select>
    </label>
    if @streets.first_where(it => it.id == street) is some(chosen) {
      <WalkForm
        round_id={round_id}
        street={chosen}
        side={edit @side}
        from={edit @from}
        to={edit @to}
        except={edit @except}
        remark={edit @remark}
        doors={edit @doors}
        on.close={close()}
      />
    }
  </fieldset>
}

view WalkForm(
  round_id: Text,
  street: Street,
  edit side: Side?,
  edit from: Text,
  edit to: Text,
  edit except: Text,
  edit remark: Text,
  edit doors: Text,
  on.close,
) {
  live typed = TypedWalk { side: @side, from: @from, to: @to, except: @except }
  live subscribers = street.homes()
  live reading = @typed.read(street.numbering, @subscribers)
  live covered = if @reading is :route(route) { route.walk.covered(@subscribers) } else { [] }
  live chosen_side = @typed.side_on(street.numbering, @subscribers)
  live route = @typed.route(street.numbering, @subscribers)
  live agreed_now = @route.map(route => match agreed.parse(@doors) {
    some(earlier) => earlier.caught_up(street, route)
    none => Agreed(street, route)
  })

  live changes = match (@agreed_now, @route) {
    (some(so_far), some(route)) => so_far.changes(street, route)
    else => Changes {}
  }

  live is_ready = not @covered.is_empty() and not @changes.need_accepting()

  task keep_agreed {
    restart on @agreed_now, @doors

    if @agreed_now is some(so_far) { @doors = so_far.text() }
  }

  fn accept() {
    @doors = @route.map(route => Agreed(street, route).text()) else ""
  }

  // To change the walk is to agree to its doors, but a stray space or comma changes nothing.
  fn accept_if_changed(drawn: Walk?) {
    if @route?.walk != drawn { accept() }
  }

  fn tap(door: Home) {
    var next = copy @typed
    next.tap(door, street.numbering, @subscribers)
    (@side, @from, @to, @except) = (next.side, next.from, next.to, next.except)
  }

  fn send(remark: Note) {
    if not @is_ready { return }
    :route(Route { walk, .. }) = copy @reading else return
    sent = (copy street.id, copy @typed)
    await reporting.send(round_id, street.id, walk, street.shown(@covered), remark)

    // Back may have brought up another form meanwhile.
    if sent == (street.id, @typed) { on.close() }
  }

  drawn = @route?.walk

  // allow(unchecked-edit): This adds a report, and replaces nothing.
  <form on.submit={await send(form)}>
    <div class="route" on.input={accept_if_changed(drawn)}>
      <div class="segmented" role="group" aria-label="Side of the street">
        for choice in Side.all {
          <button
            type="button"
            aria-pressed={choice == @chosen_side}
            on.click={
              @side = choice
              accept_if_changed(drawn)
            }
          >
            {choice.label}
          </button>
        }
      </div>
      <div class="end-number">
        <Field label="From number" value={edit @from} autocomplete="off"/>
      </div>
      <div class="end-number">
        <Field label="To number" value={edit @to} autocomplete="off"/>
      </div>
      <div class="exceptions">
        <Field
          label="Except"
          value={edit @except}
          placeholder="Any that you skipped"
          autocomplete="off"
        />
      </div>
    </div>
    <p class="muted">
      if street.doors.any(door => door.house.name != "") {
        "Type a flat as “9 Flat 2” and a house by its name, with commas between exceptions. “9” takes in its flats, and “9 itself” doesn't. "
      }
      "Or tap your first and last doors, and then any that you skipped."
    </p>
    <DoorPicker
      street={street}
      reading={@reading}
      on.tap={
        tap(value)
        accept_if_changed(drawn)
      }
    />
    <div class="summary" role="status">
      match @reading {
        :blank => <p class="muted">"The doors that your report covers will be listed here."</p>
        :problem(message) => <p class="danger">{message}</p>
        :route(route) => <Summary street={street} route={route}/>
      }
      if @changes.leavers > 0 {
        <p class="warning leavers">
          "{@changes.leavers.with_noun("household", "households")} on this walk stopped subscribing."
        </p>
      }
    </div>
    if @changes.need_accepting() { <ChangedDoors changes={@changes} on.accept={accept()}/> }
    <Field
      label="Anything the others should know? (optional)"
      name="remark"
      value={edit @remark}
      autocomplete="off"
    />
    <footer>
      <button type="button" on.click={on.close()}>"Cancel"</button>
      <button class="primary" disabled={not @is_ready}>"Send the report"</button>
    </footer>
  </form>
}

view ChangedDoors(changes: Changes, on.accept) {
  <div class="alert warning changes" role="alert">
    <p>
      <strong>
        if changes.is_renumbered {
          "The street's numbering has changed, or a house has moved."
        } else {
          "A house has moved."
        }
      </strong>
    </p>
    if not changes.come_in.is_empty() {
      <p>"Come into this walk: {house.list(changes.come_in)}."</p>
    }
    if not changes.gone_out.is_empty() {
      <p>"Gone out of this walk: {house.list(changes.gone_out)}."</p>
    }
    <small>
      "Before you send it, change the walk, or accept it if you delivered to the doors that it now covers."
    </small>
    <button type="button" on.click={on.accept()}>"Accept the change"</button>
  </div>
}

view DoorPicker(street: Street, reading: Reading, on.tap: Home) {
  <StreetPlan street={street}>
    view front(door) {
      <button
        type="button"
        class="plain door choice"
        class.named={door.house.name != ""}
        class.skipped={reading is :route(route) and route.walk.excepts(door.house)}
        aria-label={door.house.title()}
        aria-pressed={reading is :route(route) and route.covers(door.home())}
        disabled={reading is :route(route) and not route.walk.side.has(door.home())}
        on.click={on.tap(door.home())}
      >
        {door.house.label()}
      </button>
    }
  </StreetPlan>
}

view Summary(street: Street, route: Route) {
  live doors = street.doors.filter(door => route.covers(door.home()))
  live repeats = @doors.filter(door => door.status is :delivered).map(door => door.house)
  live newcomers = @doors.filter(door => door.is_new).map(door => door.house)

  <h3>{route.walk.describe(street.name)}</h3>
  if @doors.is_empty() {
    <p class="danger">"There are no subscribers on that part of {street.name}."</p>
  } else {
    <p>
      "That's {@doors.size.with_noun("door", "doors")}: {house.list(@doors.map(door => door.house))}."
    </p>
  }
  if not @repeats.is_empty() {
    <p class="muted">"Already reported, and counted once: {house.list(@repeats)}."</p>
  }
  if not @newcomers.is_empty() {
    <p class="warning">
      "New since this round opened: {house.list(@newcomers)}. Did you deliver there?"
    </p>
  }
}
