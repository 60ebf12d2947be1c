// Sheets to print: one for each hearing's team, or one for each interpreter.
import icons { Icon }
import widgets/tabs
import ../plan
import ../rules/cues { cues }
import ../rules/hearing { Hearing }
import ../rules/interpreter { Interpreter }
import ../rules/review { Review }
import ../rules/staffing
import ../rules/travel { timing_of }
import ../rules/wording
import ./badges { LanguageChips }
import ./cue_table { CueTable }
import ./findings_list { FindingsList }
import ./layout { Layout }

pub type SheetKind = hearing | interpreter

// `only` is the id of the one hearing or interpreter to show.
view SheetsScreen(edit by: SheetKind = :hearing, edit only: Int? = none) at "/sheets" in Layout {
  live booked = plan.tour.interpreters
    .filter(person => plan.tour.hearings.any(hearing => hearing.team.has(person.id)))
    .sorted_by(person => person.name)
  live choices = match @by {
    :hearing =>
      plan.reviews.map(it => (it.hearing.id, "{it.hearing.town}, {wording.day(it.hearing.date)}"))
    :interpreter => @booked.map(person => (person.id, person.name))
  }

  live chosen = if @choices.any(((id, _)) => id == @only) { @only } else { none }

  <title>"Team sheets · {plan.tour.name}"</title>
  <header class="screen-only">
    <hgroup>
      <h1>"Team sheets"</h1>
      <p>"What each interpreter follows and works into, whoever has the floor."</p>
    </hgroup>
    <div class="row">
      <select aria-label="Sheets to show" value={@chosen} on.change={@only = value}>
        <option value="">"All sheets"</option>
        for (id, name) in @choices key id { <option value="{id}">{name}</option> }
      </select>
      <button class="primary" disabled={@choices.is_empty()} on.click={Window.print()}>
        <Icon name={icons.printer}/>"Print"
      </button>
    </div>
  </header>
  <tabs.Tabs
    id="sheets"
    class="screen-only"
    aria-label="Kind of sheet"
    items={SheetKind.all}
    selected={@by}
    on.select={(@by, @only) = (value, none)}
  >
    view label(kind) { "By {kind.name}" }
  </tabs.Tabs>
  <tabs.Panel id="sheets">
    if @choices.is_empty() {
      <p class="empty">"Sheets appear here once there are hearings and teams."</p>
    }
    if @by == :hearing {
      for review in plan.reviews key review.hearing.id {
        if @chosen is none or @chosen == review.hearing.id { <HearingSheet review={review}/> }
      }
    } else {
      for person in @booked {
        if @chosen is none or @chosen == person.id { <PersonalSheet person={person}/> }
      }
    }
  </tabs.Panel>
}

view HearingSheet(review: Review) {
  hearing = review.hearing

  <article class="panel sheet">
    <hgroup>
      <p class="eyebrow">"Team sheet · {plan.tour.name}"</p>
      <h2>{wording.place(hearing)}</h2>
      <p>"{wording.when(hearing)} · Chaired in {hearing.chair.short}"</p>
    </hgroup>
    <LanguageChips coverage={review.coverage}/>
    <CueTable label="Cues for {hearing.town}" listed={cues(review.coverage)}/>
    <FindingsList found={review.findings} town={hearing.town}/>
  </article>
}

view PersonalSheet(person: Interpreter) {
  live itinerary = staffing.itinerary_of(plan.tour, person.id)

  <article class="panel sheet">
    <hgroup>
      <p class="eyebrow">"Interpreter's sheet · {plan.tour.name}"</p>
      <h2>{person.name}</h2>
      <p>{wording.skills(person.directions).join(", ")}</p>
    </hgroup>
    for review in plan.reviews key review.hearing.id {
      hearing = review.hearing
      if not hearing.team.has(person.id) { continue }
      <div class="call">
        <h3>"{wording.place(hearing)} " <small>{wording.when(hearing)}</small></h3>
        <p class="chair">"Chaired in {hearing.chair.short}"</p>
        if @itinerary.sets_out_from(hearing) is some(last) {
          <Approach person={person} from={last} to={hearing}/>
        }
        match @itinerary.attendance(hearing) {
          :counted => <CueTable
            label="Cues for {person.name} in {hearing.town}"
            listed={cues(review.coverage).filter(cue => cue.has(person.id))}
          />
          :away => <p class="danger">"You're away on this day, so you aren't counted."</p>
          :held_up(_) => <p class="danger">"You can't get here in time, so you aren't counted."</p>
          :not_booked => {}
        }
      </div>
    }
  </article>
}

view Approach(person: Interpreter, from: Hearing, to: Hearing) {
  timing = timing_of(from, to, plan.tour.times, away: person.away)

  <p class="muted">"After {from.town}: {wording.trip_time(timing)}."</p>
}
