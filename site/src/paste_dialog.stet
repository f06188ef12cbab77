// Adding a whole list of households, with a preview of how it's been read.
import widgets/dialog
import widgets/toasts
import ../../share/address_list
import ../../share/address_list { Line, NewStreet }
import ../../src/importing
import ./household_forms { PlaceBadge }

type Reading = lines(List<Line>, List<NewStreet>) | problem(Text)

fn read_list(text: Str, has_notes: Bool, has_names: Bool, street_names: [Text]) -> Reading {
  {
    lines = address_list.parse(text, has_notes, has_names)
    Reading.lines(lines, address_list.new_streets(lines, street_names))
  } catch error {
    :problem(error.message)
  }
}

pub view PasteDialog(street_names: List<Text>, on.close) {
  var text = ""
  var has_notes = false
  var has_names = false
  live reading = read_list(@text, @has_notes, @has_names, street_names)
  live count = if @reading is :lines(lines, _) { lines.size } else { 0 }

  <dialog.Dialog aria-label="Add a list" on.close={on.close()}>
    <form
      on.submit={
        sent = @count
        added = await Server.importing.add_list(@text, @has_notes, @has_names)
        skipped = if added < sent { " ({sent - added} already listed)" } else { "" }
        toasts.show("Added {added.with_noun("household", "households")}{skipped}.", kind: :success)
        on.close()
      }
    >
      <h2>"Add a list"</h2>
      <p class="muted">
        "Type it, or paste it from a spreadsheet: the address, and then the subscriber's name."
      </p>
      <label>
        "One household on each line"
        <textarea
          class="pasted"
          value={edit @text}
          placeholder="17 Mill Lane, Mrs Ash{if @has_notes { ", Use the side gate" } else { "" }}"
        ></textarea>
      </label>
      <label>
        <input type="checkbox" checked={edit @has_notes}/>
        "The cell after the name is a note for every volunteer"
      </label>
      <label>
        <input type="checkbox" checked={edit @has_names}/>
        "The list has house names or flats that every volunteer will see"
      </label>
      if @has_names {
        <small class="muted">
          "Write “Flat 2, 9 Mill Lane”, “Rose Cottage, Mill Lane” or “Rose Cottage (after 17), Mill Lane”. A house that's already listed keeps its place."
        </small>
      }
      match @reading {
        :problem(message) => <p class="alert warning" role="status">{message}</p>
        :lines(lines, streets) => {
          if not lines.is_empty() { <NewStreets streets={streets}/> }
          <Preview lines={lines}/>
        }
      }
      <footer>
        <button type="button" on.click={on.close()}>"Cancel"</button>
        <button class="primary" disabled={@count == 0}>"Add them"</button>
      </footer>
    </form>
  </dialog.Dialog>
}

view NewStreets(streets: List<NewStreet>) {
  if streets.is_empty() {
    <p class="muted">"No street is new."</p>
  } else {
    <div class="alert warning new-streets">
      <strong>"{streets.size.with_noun("new street", "new streets")}. Check the spelling."</strong>
      <ul class="pasted">
        for street in streets key street.name {
          <li>"{street.name}: {street.houses.size.with_noun("household", "households")}"</li>
        }
      </ul>
    </div>
  }
}

view Preview(lines: List<Line>) {
  <ul class="list pasted">
    for i, line in lines key i {
      <li>
        <div>
          {line.house.on(line.street)}
          if line.house.is_flat() { " "<span class="badge">"Flat"</span> }
          if line.house.is_named() { " "<PlaceBadge place={line.place?.label() else ""}/> }
          if line.note != "" { <small>"Volunteers will see: {line.note}"</small> }
        </div>
        <span class="muted">{line.name}</span>
      </li>
    }
  </ul>
}
