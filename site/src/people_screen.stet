// The curator's lists of labs and accounts. Anyone else gets the error page.
import fields
import icons { Icon }
import extra/data_table
import widgets/menus
import ../../src/access { Seat }
import ../../src/labs { Lab }
import ../../src/people { Person }
import ./invitation { InvitationDialog }
import ./lab_list { LabList }
import ./shell { Shell }

data Row { id: Text, name: Text, email: Text, seat: Text }
Row is fields.Fields

view PeopleScreen() at "/people" in Shell {
  live everyone = await Server.people.list()
  live labs = await Server.labs.list()
  var is_inviting = false

  <title>"Labs and people"</title>
  <header>
    <hgroup>
      <h1>"Labs and people"</h1>
      <p>"Everyone in a lab can edit its lists. A curator is in no lab."</p>
    </hgroup>
    <button class="primary" on.click={@is_inviting = true}>"Invite someone"</button>
  </header>
  <div class="columns">
    <section class="wide stack">
      <h2>"People"</h2>
      <PeopleTable everyone={@everyone} labs={@labs}/>
    </section>
    <LabList labs={@labs}/>
  </div>
  if @is_inviting {
    <InvitationDialog labs={@labs} on.close={@is_inviting = false}/>
  }
}

fn seat_name(seat: Seat, labs: [Lab]) -> Text {
  match seat {
    :outside => "Waiting for a lab"
    :lab(id) => labs.first_where(lab => lab.id == id)?.name else ""
    :curator => "Curator"
  }
}

view PeopleTable(everyone: [Person], labs: [Lab]) {
  live rows = everyone.map(person => {
    Row {
      id: person.id,
      name: person.name,
      email: person.email,
      seat: seat_name(person.seat, labs),
    }
  })

  live columns = [
    data_table.column("name", "Name", also_shows: ["email"]),
    data_table.column("seat", "Lab", filter: true),
    data_table.actions_column("Change"),
  ]
  live table = data_table.table(@rows, row => row.id, @columns, default_sort: "name")

  <data_table.DataTable table={@table} label="People">
    view cell(row, field) {
      person = everyone.first_where(it => it.id == row.id) else return
      match field {
        "name" => <PersonName person={person}/>
        "seat" => <span class="seat" class.warning={person.seat is :outside}>{row.seat}</span>
        else => if person.may_change { <PersonMenu person={person} labs={labs}/> }
      }
    }
  </data_table.DataTable>
}

view PersonName(person: Person) {
  <div>
    "{person.name} "
    if person.is_invited { <span class="badge">"Invited"</span> }
    if person.is_disabled { <span class="badge danger">"Disabled"</span> }
    <small class="below">{person.email}</small>
  </div>
}

view PersonMenu(person: Person, labs: [Lab]) {
  <menus.Menu class="ghost icon small" aria-label="Change {person.email}">
    view label() { <Icon name={icons.ellipsis}/> }
    for lab in labs {
      <SeatItem person={person} seat={:lab(lab.id)} label={lab.name}/>
    }
    <SeatItem person={person} seat={:outside} label="No lab"/>
    <SeatItem person={person} seat={:curator} label="Curator"/>
    <hr/>
    <menus.MenuItem on.click={await Server.people.set_disabled(person.id, not person.is_disabled)}>
      if person.is_disabled { "Enable" } else { "Disable" }
    </menus.MenuItem>
    if person.is_invited {
      <menus.MenuItem on.click={await Server.people.withdraw(person.id)}>
        "Withdraw invitation"
      </menus.MenuItem>
    }
  </menus.Menu>
}

view SeatItem(person: Person, seat: Seat, label: Str) {
  <menus.RadioItem
    checked={person.seat == seat}
    on.click={await Server.people.set_seat(person.id, seat)}
  >
    {label}
  </menus.RadioItem>
}
