// Who follows what, and works into what, while each language has the floor.
import fields
import extra/data_table
import ../rules/cues { Cue, Seat }
import ../rules/language { Language }
import ../rules/wording

pub data CueRow { who: Text, floors: Text, follow: Text, into: Language }
pub CueRow is fields.Fields

pub view CueTable(label: Str, listed: List<Cue>) {
  live columns = [
    data_table.column("who", "Interpreters", sortable: false),
    data_table.column("floors", "While the floor is in", sortable: false),
    data_table.column("follow", "Follow", sortable: false),
    data_table.column("into", "Work into", sortable: false),
  ]

  // A sheet is printed, so it has every cue. `is_paged: false` would draw only those in view.
  live query = data_table.Query { page_size: max(1, listed.size) }
  live table =
    data_table.table(listed.map(row_for), row => "{row.floors} {row.into.name}", @columns, @query)

  <data_table.Table table={@table} label={label} empty="There's nothing to interpret." class="cues">
    view cell(row, field) {
      match field {
        "who" => <strong>{row.who}</strong>
        "into" => <span class="language" data-language={row.into}>{row.into.short}</span>
        else => "{@table.cell_text(row, field)}"
      }
    }
  </data_table.Table>
}

fn row_for(cue: Cue) -> CueRow {
  names = wording.joined(cue.seats.map(seat => seat.person.name))
  follow = if cue.seats.all(seat => seat.relay == cue.seats[0].relay) {
    source(cue.seats[0])
  } else {
    cue.seats.map(seat => "{seat.person.name}: {source(seat)}").join(". ")
  }

  CueRow {
    who: if cue.seats.size == 1 { "{names}, with no relief" } else { names },
    floors: wording.names(cue.floors, "or"),
    follow,
    into: cue.into,
  }
}

fn source(seat: Seat) -> Text {
  if seat.relay is some(language) { "{language.short} relay" } else { "The floor" }
}
