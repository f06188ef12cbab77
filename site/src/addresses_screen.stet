// The secretary's address book.
import calls
import fields
import icons { Icon }
import extra/data_table { DataTable }
import widgets/dialog
import widgets/menus
import ../../src/households
import ../../src/importing
import ../../src/streets
import ./household_forms { HouseholdEditor, NewHouseholdDialog, PlaceBadge }
import ./layout { Heading, Shell }
import ./paste_dialog { PasteDialog }
import ./street_list { StreetList }

view AddressesScreen() at "/addresses" in Shell {
  live all_streets = await Server.streets.list()
  live everyone = await Server.households.list()
  var is_adding = false
  var is_pasting = false

  <Heading
    title="Addresses"
    detail="{@everyone.size.with_noun("household", "households")}. Volunteers see the addresses and notes, but not the subscribers' names."
  >
    <button on.click={@is_pasting = true}>
      <Icon name={icons.clipboard_paste}/>"Paste a list"
    </button>
    if not @all_streets.is_empty() {
      <button class="primary" on.click={@is_adding = true}>
        <Icon name={icons.plus}/>"Add a household"
      </button>
    }
  </Heading>
  <div class="with-aside">
    if @all_streets.is_empty() {
      <div class="empty">
        <Icon name={icons.signpost}/>
        <h2>"Start with a street"</h2>
        <p>
          "Add a street, and then the households on it. Or paste the list that you already have."
        </p>
        <button on.click={await Server.importing.load_sample()}>"Load a sample village"</button>
      </div>
    } else {
      <div><HouseholdTable everyone={@everyone}/></div>
    }
    <StreetList listed={@all_streets}/>
  </div>
  if @is_pasting {
    <PasteDialog
      street_names={@all_streets.map(street => street.details.name)}
      on.close={@is_pasting = false}
    />
  }
  if @is_adding {
    <NewHouseholdDialog choices={@all_streets} on.close={@is_adding = false}/>
  }
}

// `sort_key` puts the doors as they stand in the street, with 9 before 10.
data Row {
  sort_key: Text,
  address: Text,
  street: Text,
  name: Text,
  note: Text,
  household: households.Listed,
}

Row is fields.Fields

fn Row.new(household: households.Listed, index: Int) -> Row {
  door = household.address.house
  Row {
    sort_key: "{household.street} {index.zero_pad(9)}",
    address: door.on(household.street),
    street: household.street,
    name: household.details.name,
    note: household.details.note,
    household,
  }
}

fn Row.id(self) -> Text {
  "{@household.address.street_id} {@household.address.house.label()}"
}

view HouseholdTable(everyone: List<households.Listed>) {
  live columns = [
    data_table.column("sort_key", "Address", cell_class: "wrap", searchable: false, also_shows: [
      "address",
    ]),
    data_table.column("street", "Street", filter: true, hidden: true),
    data_table.column("name", "Subscriber", cell_class: "wrap"),
    data_table.column("note", "Note", sortable: false, cell_class: "wrap"),
    data_table.actions_column("Change"),
  ]
  live rows = List.filled_by(everyone.size, i => Row(everyone[i], i))
  live table = data_table.table(@rows, row => row.id(), @columns, default_sort: "sort_key")

  <DataTable table={@table} label="Households" empty="There are no households yet.">
    view cell(row, field) {
      match field {
        "sort_key" => <span>
          <strong>{row.address}</strong>
          if row.household.address.house.is_named() {
            " "<PlaceBadge place={row.household.details.place}/>
          }
        </span>
        "actions" => <HouseholdMenu household={row.household} label={row.address}/>
        else => "{@table.cell_text(row, field)}"
      }
    }
  </DataTable>
}

view HouseholdMenu(household: households.Listed, label: Str) {
  live decision = calls.deciding_on(household)
  var is_editing = false

  <menus.Menu class="ghost icon small" aria-label="Change {label}">
    view label() { <Icon name={icons.ellipsis}/> }
    <menus.MenuItem on.click={@is_editing = true}>"Edit"</menus.MenuItem>
    <menus.MenuItem
      on.click={
        detail = "They'll get no more newsletters. Closed rounds stay as they were."
        if await dialog.confirm(
          "Remove {label}?",
          detail,
          accept: "Remove it",
          is_destructive: true,
        ) {
          await Server.households.remove(@decision.seen)
        }
      }
    >
      "Remove"
    </menus.MenuItem>
  </menus.Menu>
  if @is_editing {
    <HouseholdEditor household={household} title={label} on.close={@is_editing = false}/>
  }
}
