// One hearing: who can follow whom there, and what's wrong.
import icons { Icon }
import router
import ../plan
import ../rules/review { Review }
import ../rules/routing { Relays }
import ../rules/wording
import ./arrivals_panel { ArrivalsPanel }
import ./badges { LanguageChips, StatusBadge }
import ./booking_dialog { BookingDialog }
import ./findings_list { FindingsList }
import ./flow_diagram { FlowDiagram }
import ./hearing_form { HearingForm }
import ./layout { Layout }
import ./path_grid { Path, PathGrid }
import ./priorities_panel { PrioritiesPanel }
import ./team_panel { TeamPanel }

const relay_choices: List<Relays> = [0, 1, 2]
const relay_labels = ["None", "One", "Two"]

view HearingScreen(id: Int) at "/hearings/{id}" in Layout {
  if plan.reviews.first_where(it => it.hearing.id == id) is some(review) {
    <title>"{review.hearing.town} · {plan.tour.name}"</title>
    <OtherHearings id={id}/>
    <Heading review={review}/>
    <Offer review={review}/>
    <Workbench review={review}/>
  } else {
    <title>"No such hearing"</title>
    <div class="empty">
      <h1>"This hearing isn't on the tour"</h1>
      <a href="/">"Back to the tour"</a>
    </div>
  }
}

view OtherHearings(id: Int) {
  <nav class="others" aria-label="Hearings">
    for review in plan.reviews key review.hearing.id {
      <a
        href="/hearings/{review.hearing.id}"
        data-status={review.status()}
        aria-current={if review.hearing.id == id { "page" }}
      >
        {review.hearing.town}
      </a>
    }
  </nav>
}

view Heading(review: Review) {
  var is_booking = false
  var is_editing = false
  hearing = review.hearing

  <header>
    <hgroup>
      <h1>{hearing.town}</h1>
      <p>
        if not hearing.venue.is_empty() { "{hearing.venue} · " }
        "{wording.when(hearing)} · Chaired in {hearing.chair.short}"
      </p>
    </hgroup>
    <div class="row">
      <button
        class="ghost"
        on.click={
          router.push("/")
          plan.remove_hearing(hearing)
        }
      >
        <Icon name={icons.trash_2}/>"Remove"
      </button>
      <button on.click={@is_editing = true}><Icon name={icons.pencil}/>"Edit"</button>
      <button class="primary" on.click={@is_booking = true}>
        <Icon name={icons.user_plus}/>"Book an interpreter"
      </button>
    </div>
  </header>
  if @is_editing {
    <HearingForm key={hearing.id} existing={copy hearing} on.close={@is_editing = false}/>
  }
  if @is_booking {
    <BookingDialog review={review} on.close={@is_booking = false}/>
  }
}

view Offer(review: Review) {
  <section class="panel offer">
    <div class="row">
      <h2><Icon name={icons.megaphone}/>"Safe to advertise"</h2>
      <LanguageChips coverage={review.coverage}/>
    </div>
    <div class="row">
      <span class="muted" id="relays">"Relays allowed"</span>
      <div class="segmented" role="group" aria-labelledby="relays">
        for relays in relay_choices {
          <button
            aria-pressed={review.hearing.relays == relays}
            on.click={plan.allow_relays(review.hearing.id, relays)}
          >
            {relay_labels[relays]}
          </button>
        }
      </div>
    </div>
  </section>
}

view Workbench(review: Review) {
  var picked: Path? = none

  // A language that was picked may since have been taken off the hearing.
  live chosen = if @picked is some(path) and is_listed(review, path) {
    path
  } else {
    Path { speaker: review.hearing.chair, listener: review.hearing.chair }
  }

  <div class="workbench">
    <section class="panel checks">
      <header><h2>"Checks"</h2><StatusBadge review={review}/></header>
      <FindingsList found={review.findings} town={review.hearing.town}/>
    </section>
    <div class="side following">
      <section class="panel">
        <header>
          <h2>"Who can follow whom"</h2>
          <span class="muted tally">{wording.tally(review.coverage)}</span>
        </header>
        <PathGrid coverage={review.coverage} chosen={@chosen} on.choose={@picked = value}/>
      </section>
      if review.coverage.routing(@chosen.speaker) is some(routing) {
        <section class="panel">
          <header><h2>"While {routing.floor.short} has the floor"</h2></header>
          <p class="muted caption" role="status">{wording.path(routing, @chosen.listener)}</p>
          <FlowDiagram
            key={routing.floor}
            routing={routing}
            listeners={review.coverage.languages()}
            listener={@chosen.listener}
          />
        </section>
      }
      if review.hearing.needs.size > 1 { <PrioritiesPanel hearing={review.hearing}/> }
    </div>
    <div class="side">
      <TeamPanel review={review}/>
      <ArrivalsPanel hearing={review.hearing}/>
    </div>
  </div>
}

fn is_listed(review: Review, path: Path) -> Bool {
  languages = review.coverage.languages()
  languages.has(path.speaker) and languages.has(path.listener)
}
