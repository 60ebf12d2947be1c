// Everyone who can be booked, with their directions and their hearings.
import avatar { Avatar }
import fields
import icons { Icon }
import extra/data_table
import ../plan
import ../rules/hearing { Hearing, in_order }
import ../rules/interpreter { Interpreter }
import ../rules/staffing
import ../rules/wording
import ./interpreter_form { InterpreterForm }
import ./layout { Layout }

// The text that the table sorts and searches by.
pub data Entry { id: Int, name: Text, directions: Text, hearings: Text, away: Text }
pub Entry is fields.Fields

fn entry_for(person: Interpreter, hearings: [Hearing]) -> Entry {
  Entry {
    id: person.id,
    name: person.name,
    directions: wording.skills(person.directions).join(", "),
    hearings: hearings.filter(it => it.team.has(person.id)).map(it => it.town).join(", "),
    away: person.away.map(wording.period).join(", "),
  }
}

view RosterScreen() at "/interpreters" in Layout {
  var is_adding = false
  var editing: Interpreter? = none

  live entries = plan.tour.interpreters.map(person => entry_for(person, plan.tour.hearings))
  live columns = [
    data_table.column("name", "Name"),
    data_table.column("directions", "Directions"),
    data_table.column("hearings", "Hearings", sortable: false),
    data_table.column("away", "Away", sortable: false),
    data_table.actions_column("Actions", width: 96),
  ]
  live table = data_table.table(@entries, entry => "{entry.id}", @columns, default_sort: "name")

  <title>"Interpreters · {plan.tour.name}"</title>
  <header>
    <hgroup>
      <h1>"Interpreters"</h1>
      <p>"{@entries.size} on the roster. An arrow shows which way each one works."</p>
    </hgroup>
    <button class="primary" on.click={@is_adding = true}>
      <Icon name={icons.plus}/>"Add an interpreter"
    </button>
  </header>
  <section class="panel">
    <data_table.Search table={@table} label="Search the roster"/>
    <data_table.Table table={@table} label="Interpreters" empty="Nobody is on the roster yet.">
      view cell(entry, field) {
        person = plan.tour.interpreter(entry.id) else return
        match field {
          "name" => <span class="who">
            <Avatar name={person.name}/><strong>{person.name}</strong>
          </span>
          "directions" => <Directions person={person}/>
          "hearings" => <Bookings person={person}/>
          "away" => if not person.away.is_empty() { <DaysAway person={person}/> }
          else => <Actions person={person} on.change={@editing = person}/>
        }
      }
    </data_table.Table>
    <data_table.Footer table={@table}/>
  </section>
  if @is_adding {
    <InterpreterForm key="new" existing={none} on.close={@is_adding = false}/>
  }
  if @editing is some(person) {
    <InterpreterForm key={person.id} existing={person} on.close={@editing = none}/>
  }
}

view Directions(person: Interpreter) {
  <span class="several">
    for skill in wording.skills(person.directions) { <span class="badge">{skill}</span> }
  </span>
}

view Bookings(person: Interpreter) {
  live itinerary = staffing.itinerary_of(plan.tour, person.id)
  live booked = in_order(plan.tour.hearings).filter(hearing => hearing.team.has(person.id))

  <span class="several bookings">
    for hearing in @booked {
      attendance = @itinerary.attendance(hearing)
      <a href="/hearings/{hearing.id}" class.missed={attendance != :counted}>
        {hearing.town}
        match attendance {
          :away => " (away)"
          :held_up(_) => " (can't get there)"
          :counted | :not_booked => {}
        }
      </a>
    }
    if @booked.is_empty() { <span class="muted">"Not booked"</span> }
  </span>
}

view DaysAway(person: Interpreter) {
  <span class="several away">
    for at, period in person.away.sorted_by(it => it.first) key at {
      <span class="badge warning">{wording.period(period)}</span>
    }
  </span>
}

view Actions(person: Interpreter, on.change) {
  <span class="actions">
    <button
      class="ghost icon small"
      aria-label="Edit {person.name}"
      data-tip="Edit"
      on.click={on.change()}
    >
      <Icon name={icons.pencil}/>
    </button>
    <button
      class="ghost icon small"
      aria-label="Remove {person.name}"
      data-tip="Remove"
      on.click={plan.remove_interpreter(person)}
    >
      <Icon name={icons.trash_2}/>
    </button>
  </span>
}
