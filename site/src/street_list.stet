// The streets in the address book, and the forms that add and edit one.
import editing { Draft }
import icons { Icon }
import widgets/dialog
import ../../src/streets { Details, Listed }
import ./layout { Field }

pub view StreetList(listed: List<Listed>) {
  var is_adding = false

  <aside class="card stack">
    <h2>"Streets"</h2>
    <ul class="list">
      for street in listed { <StreetRow street={street}/> }
    </ul>
    <button on.click={@is_adding = true}>"Add a street"</button>
    if @is_adding { <NewStreetDialog on.close={@is_adding = false}/> }
  </aside>
}

view StreetRow(street: Listed) {
  live name = street.details.name
  var is_editing = false

  <li>
    <div>{@name}<small>{street.household_count.with_noun("household", "households")}</small></div>
    if street.household_count == 0 {
      <button
        class="ghost icon"
        aria-label="Remove {@name}"
        on.click={await Server.streets.remove(street.id)}
      >
        <Icon name={icons.trash}/>
      </button>
    }
    <button class="ghost icon" aria-label="Edit {@name}" on.click={@is_editing = true}>
      <Icon name={icons.pencil}/>
    </button>
    if @is_editing {
      <StreetEditor street={street} on.close={@is_editing = false}/>
    }
  </li>
}

view NewStreetDialog(on.close) {
  var draft = Draft<Details>.blank()

  <dialog.Dialog aria-label="New street" on.close={on.close()}>
    <form
      edits={edit @draft}
      key={1}
      on.submit={
        _ = await Server.streets.add(form)
        on.close()
      }
    >
      <h2>"New street"</h2>
      <StreetFields street={edit @draft} on.cancel={on.close()}/>
    </form>
  </dialog.Dialog>
}

view StreetEditor(street: Listed, on.close) {
  var draft = Draft.of(street.details)

  <dialog.Dialog aria-label={street.details.name} on.close={on.close()}>
    <form
      edits={edit @draft}
      key={street.id}
      on.submit={
        await Server.streets.change(street.id, form)
        on.close()
      }
    >
      <h2>{street.details.name}</h2>
      <StreetFields street={edit @draft} on.cancel={on.close()}/>
    </form>
  </dialog.Dialog>
}

view StreetFields(edit street: Draft<Details>, on.cancel) {
  <Field label="Street name" value={edit @street.name} required/>
  <label>
    "How is it numbered?"
    <select value={edit @street.numbering}>
      <option value="odd_and_even">"Odd on one side, even on the other"</option>
      <option value="in_sequence">"In sequence: 1, 2, 3 along one side"</option>
    </select>
  </label>
  <footer>
    <button type="button" on.click={on.cancel()}>"Cancel"</button>
    <button class="primary">"Save"</button>
  </footer>
}
