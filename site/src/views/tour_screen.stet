// The whole tour at a glance.
import icons { Icon }
import ../plan
import ../rules/review { Review }
import ../rules/wording
import ./badges { LanguageChips, StatusBadge }
import ./fill_dialog { FillDialog }
import ./hearing_form { HearingForm }
import ./layout { Layout }
import ./leg { Leg }
import ./tour_dialogs { NewTourDialog }
import ./tour_map { TourMap }

view TourScreen() at "/" in Layout {
  var is_adding = false
  var is_filling = false

  <title>"{plan.tour.name} · Hearing Interpreter Teams"</title>
  <header>
    <hgroup>
      <h1>{plan.tour.name}</h1>
      <p>"Can everyone who speaks be understood by everyone who listens?"</p>
    </hgroup>
    <div class="row">
      <button on.click={@is_filling = true}><Icon name={icons.users}/>"Fill the teams"</button>
      <button class="primary" on.click={@is_adding = true}>
        <Icon name={icons.plus}/>"Add a hearing"
      </button>
    </div>
  </header>
  if @is_filling { <FillDialog on.close={@is_filling = false}/> }
  if @is_adding {
    <HearingForm key="new" existing={none} on.close={@is_adding = false}/>
  }
  if plan.is_example { <ExampleNote/> }
  if plan.reviews.is_empty() { <FirstSteps/> } else { <Route/> }
}

view ExampleNote() {
  var is_starting = false

  <div class="example">
    <p>
      "This is an example, with made-up people. Open a hearing that has a problem, and see who could mend it."
    </p>
    <button class="small" on.click={@is_starting = true}>"Start your own tour"</button>
  </div>
  if @is_starting { <NewTourDialog on.close={@is_starting = false}/> }
}

view FirstSteps() {
  <section class="panel">
    <header><h2>"This tour has no hearings yet"</h2></header>
    <ol>
      <li>"Add a hearing for each town, with the languages that people there use."</li>
      <li>
        "List your "
        <a href="/interpreters">"interpreters"</a>
        ", and the directions that each one works in."
      </li>
      <li>"Book a team for each hearing, until every speaker can be followed by everyone."</li>
      <li>"Print the team sheets and the public notice."</li>
    </ol>
  </section>
}

view Route() {
  var pointed_at: Int? = none

  <Totals reviews={plan.reviews}/>
  <div class="tour">
    <ol class="stops" aria-label="Hearings">
      for at, review in plan.reviews key review.hearing.id {
        <li>
          if at > 0 { <Leg from={plan.reviews[at - 1]} to={review}/> }
          <Stop
            number={at + 1}
            review={review}
            on.pointerenter={@pointed_at = review.hearing.id}
            on.pointerleave={@pointed_at = none}
          />
        </li>
      }
    </ol>
    <aside>
      <TourMap reviews={plan.reviews} pointed_at={@pointed_at}/>
      <p class="muted">
        "{wording.travel_rule()} Road times are rough guesses from the map, so enter any that you know."
      </p>
    </aside>
  </div>
}

view Totals(reviews: List<Review>) {
  carried = reviews.sum(it => it.coverage.paths_carried())
  needed = reviews.sum(it => it.coverage.paths_needed())

  <dl class="stats">
    <div>
      <dt>"Hearings ready"</dt>
      <dd>"{reviews.count(it => it.status() == :ready)} of {reviews.size}"</dd>
    </div>
    <div><dt>"Language paths carried"</dt><dd>"{carried} of {needed}"</dd></div>
    <div><dt>"Problems"</dt><dd>"{reviews.sum(it => it.problems())}"</dd></div>
    <div><dt>"Warnings"</dt><dd>"{reviews.sum(it => it.warnings())}"</dd></div>
  </dl>
}

view Stop(number: Int, review: Review, ...article) {
  hearing = review.hearing

  <article class="stop" data-status={review.status()} ...>
    <span class="stop-number">"{number}"</span>
    <div class="stop-body">
      <header>
        <h2><a href="/hearings/{hearing.id}">{hearing.town}</a></h2>
        <span class="muted">{wording.when(hearing)}</span>
        <StatusBadge review={review}/>
      </header>
      <LanguageChips coverage={review.coverage}/>
      if review.status() != :ready and review.findings.first() is some(worst) {
        <p class="worst">{wording.headline(worst)}</p>
      }
    </div>
  </article>
}
