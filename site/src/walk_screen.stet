// The form for reporting a walk, which shows the exact doors that it will cover.
import router
import ../../share/address { Note }
import ../../share/standing { Street }
import ../../share/walk { Route, Side }
import ../../src/board
import ./agreed { agreed_doors }
import ./layout { Field, Heading, Shell }
import ./reporting
import ./typed_walk { TypedWalk }
import ./walk_fields { WalkFields }
import ./walk_summary { WalkSummary }

// The address has all that the form holds, so a link can fill it in, and each page of the history
// keeps its own. Put nothing of the form's in a var, which Back and a reload would lose.
//
// The round is in the path, so that a form that's been left open can't report into the next one.
view WalkScreen(
  round_id: Text,
  edit street: Text = "",  // `edit`, so that code that has waited sees the present one
  edit side: Side? = none,
  edit from: Text = "",
  edit to: Text = "",
  edit except: Text = "",
  edit remark: Text = "",
  edit doors: Text = "",  // the text of an Agreed
) at "/walk/{round_id}" in Shell {
  live current = await Server.board.current()
  live streets = @current?.streets else []

  // With a poor signal the form stays while the next screen loads, and a change wouldn't be kept.
  live has_left = router.shown_url() != router.url

  // An address can't hold a record, so the walk is put together here and taken apart in `keep`.
  live typed = TypedWalk { side: @side, from: @from, to: @to, except: @except }

  fn keep(next: TypedWalk) {
    (@side, @from, @to, @except) = (next.side, next.from, next.to, next.except)
  }

  // This goes by the address, as `close` does. If it emptied the fields itself after Back, the page
  // would say that their text may not have been saved.
  fn choose_street(id: Text) {
    router.replace(reporting.form_address(round_id, id, TypedWalk { side: @side }, remark: @remark))
  }

  // Back doesn't bring up a walk that has been sent or canceled.
  fn close() {
    router.replace("/walk/{round_id}")
    router.push("/")
  }

  // Back may have brought up another form while the report was on its way.
  fn close_if_showing(street_id: Str, sent: TypedWalk) {
    if street_id == @street and sent == @typed { close() }
  }

  <Heading title="Report a walk" detail="Say it as you walked it, and we'll work out the doors."/>
  if @current?.round_id != round_id {
    <p class="alert warning">"That round has been closed, so it takes no more reports."</p>
    return
  }
  <fieldset class="card stack" disabled={@has_left}>
    <label class="street-choice">
      "Street"
      <select value={@street} on.change={choose_street(value)}>
        <option value="">"Choose a street…"</option>
        for choice in @streets { <option value={choice.id}>{choice.name}</option> }
      </select>
    </label>
    if @streets.first_where(it => it.id == @street) is some(chosen) {
      <WalkForm
        round_id={round_id}
        street={chosen}
        typed={@typed}
        remark={edit @remark}
        doors={edit @doors}
        on.change={keep(value)}
        on.sent={close_if_showing(chosen.id, value)}
        on.cancel={close()}
      />
    }
  </fieldset>
}

view WalkForm(
  round_id: Text,
  street: Street,
  typed: TypedWalk,
  edit remark: Text,
  edit doors: Text,
  on.change: TypedWalk,
  on.sent: TypedWalk,
  on.cancel,
) {
  live subscribers = street.homes()
  live reading = typed.read(street.numbering, @subscribers)
  live covered = if @reading is :route(route) { route.walk.covered(@subscribers) } else { [] }
  live route = @reading.any_route()
  live agreed = agreed_doors(street, @route, @doors, on.save: @doors = value)
  live is_ready = not @covered.is_empty() and not @agreed.changes.need_accepting()

  // To change the walk is to agree to its doors, but a stray space or comma changes nothing.
  fn change(next: TypedWalk) {
    next_route = next.read(street.numbering, @subscribers).any_route()
    if next_route?.walk != @route?.walk { @agreed.accept(next_route) }
    on.change(next)
  }

  fn send(remark: Note) {
    if not @is_ready { return }
    :route(Route { walk, .. }) = copy @reading else return
    await reporting.send(round_id, street.id, walk, street.shown(@covered), remark)
    on.sent(typed)
  }

  // allow(unchecked-edit): This adds a report, and replaces nothing.
  <form on.submit={await send(form)}>
    <WalkFields street={street} typed={typed} reading={@reading} on.change={change(value)}/>
    <WalkSummary
      street={street}
      reading={@reading}
      changes={@agreed.changes}
      on.accept={@agreed.accept(@route)}
    />
    <Field
      label="Anything the others should know? (optional)"
      name="remark"
      value={edit @remark}
      autocomplete="off"
    />
    <footer>
      <button type="button" on.click={on.cancel()}>"Cancel"</button>
      <button class="primary" disabled={not @is_ready}>"Send the report"</button>
    </footer>
  </form>
}
