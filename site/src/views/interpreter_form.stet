// The form for a new interpreter, or for changing one.
import icons { Icon }
import time
import widgets/dialog
import ../plan
import ../rules/interpreter { Direction, Interpreter }
import ../rules/language { Language }
import ../rules/leave { Period }
import ../rules/spelling { is_same_name, tidy }

// One line of the form. The reverse is only included when its box is ticked.
data Line { from: Language? = none, to: Language? = none, is_both_ways: Bool = false }

// One period away, as it's being typed.
data Dates { first: time.Date? = none, last: time.Date? = none }

table Mistake   | message: Str {
  no_name       | "Give the interpreter a name."
  name_taken    | "Someone on the roster has that name. Add an initial, to keep their sheets apart."
  half_a_line   | "Each direction needs both of its languages."
  same_language | "A direction needs two different languages."
  no_directions | "Give them at least one direction."
  half_a_period | "Each period away needs its first day and its last."
  ends_too_soon | "A period away can't end before it starts."
  outdated      | "They were changed or removed in another tab. Cancel, to see how they are now."
}

fn lines_of(directions: [Direction]) -> List<Line> {
  var lines = List<Line>()
  for at, it in directions {
    if directions[..at].has(it.reversed()) { continue }
    lines.push(Line { from: it.from, to: it.to, is_both_ways: directions.has(it.reversed()) })
  }

  lines
}

fn directions_of(lines: [Line]) -> List<Direction> {
  var directions = Set<Direction>()
  for line in lines {
    if line.from is none and line.to is none { continue }
    (some(from), some(to)) = (line.from, line.to) else fail Mistake.half_a_line
    if from == to { fail Mistake.same_language }
    directions.add(Direction { from, to })
    if line.is_both_ways { directions.add(Direction { from: to, to: from }) }
  }

  if directions.is_empty() { fail Mistake.no_directions }
  directions.keys()
}

fn periods_of(typed: [Dates]) -> List<Period> {
  var periods = List<Period>()
  for dates in typed {
    if dates.first is none and dates.last is none { continue }
    (some(first), some(last)) = (dates.first, dates.last) else fail Mistake.half_a_period
    if last < first { fail Mistake.ends_too_soon }
    periods.push(Period { first, last })
  }

  periods
}

// `existing` is the person as they were when the form opened.
pub view InterpreterForm(existing: Interpreter?, on.close) {
  var name = existing?.name else ""
  var lines: List<Line> = if existing is some(person) {
    lines_of(person.directions)
  } else {
    [Line {}]
  }

  var periods = (existing?.away else []).map(it => Dates { first: it.first, last: it.last })
  var mistake: Mistake? = none

  fn save() {
    typed = tidy(@name)
    if typed.is_empty() { fail Mistake.no_name }
    others = plan.tour.interpreters.filter(other => other.id != existing?.id)
    if others.any(other => is_same_name(other.name, typed)) { fail Mistake.name_taken }

    directions = directions_of(@lines)
    away = periods_of(@periods)
    match existing {
      some(was) => {
        details = Interpreter { id: was.id, name: typed, directions, away }
        if not plan.revise_interpreter(was, details) { fail Mistake.outdated }
      }
      none => plan.add_interpreter(typed, directions, away)
    }

    on.close()
  }

  title = if existing is none { "Add an interpreter" } else { "Edit the interpreter" }

  <dialog.AlertDialog class="editor" aria-label={title} on.close={on.close()}>
    <h2>{title}</h2>
    <form on.submit={save() catch found { @mistake = found }}>
      <label>"Name" <input value={edit @name} autofocus/></label>
      <div class="field" role="group" aria-labelledby="directions">
        <strong id="directions">"Directions"</strong>
        <small class="muted">
          "One direction never implies the other. Tick “Both ways” if they work in both."
        </small>
        for at in 0..@lines.size {
          <LineFields number={at + 1} line={edit @lines[at]} on.remove={_ = @lines.remove(at)}/>
        }
        <button type="button" class="ghost small another" on.click={@lines.push(Line {})}>
          <Icon name={icons.plus}/>
          "Another direction"
        </button>
      </div>
      <div class="field" role="group" aria-labelledby="days-away">
        <strong id="days-away">"Days away"</strong>
        <small class="muted">
          "They neither work nor travel from the first day to the last, both included."
        </small>
        for at in 0..@periods.size {
          <DateFields
            number={at + 1}
            dates={edit @periods[at]}
            on.remove={_ = @periods.remove(at)}
          />
        }
        <button type="button" class="ghost small another" on.click={@periods.push(Dates {})}>
          <Icon name={icons.plus}/>
          "Add days away"
        </button>
      </div>
      if @mistake is some(found) { <p class="alert danger" role="alert">{found.message}</p> }
      <footer>
        <button type="button" on.click={on.close()}>"Cancel"</button>
        <button class="primary">"Save interpreter"</button>
      </footer>
    </form>
  </dialog.AlertDialog>
}

view LineFields(number: Int, edit line: Line, on.remove) {
  <div class="line">
    <LanguageSelect aria-label="Direction {number} from" prompt="From…" language={edit @line.from}/>
    <Icon name={if @line.is_both_ways { icons.arrow_right_left } else { icons.arrow_right }}/>
    <LanguageSelect aria-label="Direction {number} into" prompt="Into…" language={edit @line.to}/>
    <label>
      <input
        type="checkbox"
        aria-label="Direction {number} both ways"
        checked={edit @line.is_both_ways}
      />
      "Both ways"
    </label>
    <button
      type="button"
      class="ghost icon small"
      aria-label="Remove direction {number}"
      on.click={on.remove()}
    >
      <Icon name={icons.x}/>
    </button>
  </div>
}

view DateFields(number: Int, edit dates: Dates, on.remove) {
  <div class="line">
    <input type="date" aria-label="Period {number} first day" value={edit @dates.first}/>
    "to"
    <input type="date" aria-label="Period {number} last day" value={edit @dates.last}/>
    <button
      type="button"
      class="ghost icon small"
      aria-label="Remove period {number}"
      on.click={on.remove()}
    >
      <Icon name={icons.x}/>
    </button>
  </div>
}

view LanguageSelect(prompt: Str, edit language: Language?, ...select) {
  <select value={edit @language} ...>
    <option value="">{prompt}</option>
    for choice in Language.all { <option value={choice.name}>{choice.short}</option> }
  </select>
}
