// The forms that add a household and edit one.
import editing { Draft }
import form_state
import widgets/dialog
import widgets/toasts
import ../../src/households
import ../../src/streets
import ./layout { Field }

const note_hint = "Use the side gate."

// The fields that say which door it is. `parameter` is the one of `households.add` that each fills.
table DoorField | parameter: Literal | label: Str            | hint: Str?                    | is_required: Bool {
  number        | "number"           | "House number"        | none                          | true
  flat_label    | "label"            | "Flat's label"        | "Flat 2"                      | true
  house_name    | "label"            | "House name"          | "Rose Cottage"                | true
  place         | "place"            | "After which number?" | "Leave it blank for no place" | false
}

table Kind | title: Str                 | fields: [DoorField] {
  numbered | "A house with a number"    | [:number]
  flat     | "A flat"                   | [:number, :flat_label]
  named    | "A house with only a name" | [:house_name, :place]
}

// This stays open, and on the same street, so that several households can be added in a row.
pub view NewHouseholdDialog(choices: List<streets.Listed>, on.close) {
  var street_id = choices.first()?.id else ""
  var kind = Kind.numbered

  // The fields that will go are emptied first, or the page would say that their text may not have
  // been saved.
  action choose_kind(chosen: Kind) {
    queue if running

    for field in @kind.fields {
      if not chosen.fields.has(field) { await form_state.enter("household", field.parameter, "") }
    }

    @kind = chosen
  }

  <dialog.Dialog aria-label="New household" on.close={on.close()}>
    <div class="stack">
      <h2>"New household"</h2>
      <label>
        "On which street?"
        <select value={edit @street_id}>
          for street in choices { <option value={street.id}>{street.details.name}</option> }
        </select>
      </label>
      <label>
        "What kind of door?"
        <select value={@kind} on.change={choose_kind(value)}>
          for choice in Kind.all { <option value={choice.name}>{choice.title}</option> }
        </select>
      </label>
      <form
        id="household"
        on.submit={
          await Server.households.add(@street_id, form)
          form.reset()
          toasts.show("Added to the list.", kind: :success)
          Window.focus("door")
        }
      >
        for i, field in @kind.fields key field {
          <Field
            label={field.label}
            id={if i == 0 { "door" }}
            name={field.parameter}
            placeholder={field.hint}
            required={field.is_required}
            autocomplete="off"
          />
        }
        // `households.add` always takes a number, and a blank one means a house with only a name.
        if not @kind.fields.has(:number) { <input type="hidden" name="number" value=""/> }
        <Field label="Subscriber's name" name="name" required autocomplete="off"/>
        <Field label="Note for volunteers" name="note" placeholder={note_hint} autocomplete="off"/>
        <footer>
          <button type="button" on.click={on.close()}>"Done"</button>
          <button class="primary">"Add"</button>
        </footer>
      </form>
    </div>
  </dialog.Dialog>
}

pub view HouseholdEditor(household: households.Listed, title: Str, on.close) {
  var draft = Draft.of(household.details)

  <dialog.Dialog aria-label={title} on.close={on.close()}>
    <form
      edits={edit @draft}
      key={title}
      on.submit={
        await Server.households.change(household.address, form)
        on.close()
      }
    >
      <h2>{title}</h2>
      if household.address.house.is_named() {
        <Field
          label={DoorField.place.label}
          value={edit @draft.place}
          placeholder={DoorField.place.hint}
        />
      }
      <Field label="Subscriber's name" value={edit @draft.name} required/>
      <Field label="Note for volunteers" value={edit @draft.note} placeholder={note_hint}/>
      <footer>
        <button type="button" on.click={on.close()}>"Cancel"</button>
        <button class="primary">"Save"</button>
      </footer>
    </form>
  </dialog.Dialog>
}

// A named house's place, which is "" if it has none.
pub view PlaceBadge(place: Text) {
  <span class="place badge" class.warning={place == ""}>
    if place == "" { "No place" } else { "After {place}" }
  </span>
}
