// Offers everyone who isn't on a hearing's team, with what booking each would do.
import avatar { Avatar }
import icons { Icon }
import text_search
import widgets/dialog
import ../plan
import ../rules/hearing { Hearing }
import ../rules/prospects { Prospect, prospects }
import ../rules/review { Review }
import ../rules/staffing
import ../rules/wording
import ./badges { StatusBadge }
import ./interpreter_form { InterpreterForm }

pub view BookingDialog(review: Review, on.close) {
  var search = ""
  var is_adding = false
  live all = prospects(plan.tour, review.hearing)
  live shown = @all.filter(it => text_search.contains(description(it), @search.trim()))

  <dialog.Dialog class="booking" aria-label="Book an interpreter" on.close={on.close()}>
    <h2>"Book an interpreter for {review.hearing.town}"</h2>
    <input
      type="search"
      aria-label="Search by name or language"
      placeholder="Search by name or language"
      value={edit @search}
      autofocus
    />
    if plan.tour.interpreters.is_empty() {
      <p class="muted">"There are no interpreters on the roster yet."</p>
    } else if @all.is_empty() {
      <p class="muted">"Everyone on the roster is already on this team."</p>
    } else if @shown.is_empty() {
      <p class="muted">"Nobody matches that."</p>
    }
    <ul class="people prospects" tabindex="-1">
      for prospect in @shown key prospect.person.id {
        <Row
          prospect={prospect}
          hearing={review.hearing}
          on.book={plan.assign(prospect.person, review.hearing.id)}
        />
      }
    </ul>
    <footer>
      <p class="row so-far" role="status">
        <span>
          "Team of {staffing.booked_for(plan.tour, review.hearing).size}, {wording.tally(review.coverage)}"
        </span>
        <StatusBadge review={review}/>
      </p>
      <button on.click={@is_adding = true}>"Someone new"</button>
      <button class="primary" on.click={on.close()}>"Done"</button>
    </footer>
  </dialog.Dialog>
  if @is_adding {
    <InterpreterForm key="new" existing={none} on.close={@is_adding = false}/>
  }
}

fn description(prospect: Prospect) -> Text {
  languages = prospect.person.directions.map(
    it => "{it.from.label} {it.from.short} {it.to.label} {it.to.short}"
  )
  "{prospect.person.name} {languages.join(" ")}"
}

view Row(prospect: Prospect, hearing: Hearing, on.book) {
  <li>
    <Avatar name={prospect.person.name}/>
    <div>
      <strong>{prospect.person.name}</strong>
      <small>{wording.skills(prospect.person.directions).join(", ")}</small>
      <span class="effects"><Effects prospect={prospect} hearing={hearing}/></span>
    </div>
    <button class="small" aria-label="Book {prospect.person.name}" on.click={on.book()}>
      <Icon name={icons.plus}/>
      "Book"
    </button>
  </li>
}

view Effects(prospect: Prospect, hearing: Hearing) {
  if not prospect.gains.is_empty() {
    <span class="badge success">"Lets you advertise {wording.names(prospect.gains)}"</span>
  }
  if prospect.more_paths > 0 {
    <span class="badge success">"Opens {prospect.more_paths.with_noun("path", "paths")}"</span>
  }
  if prospect.fewer_long_relays > 0 {
    <span class="badge success">
      "Shortens {prospect.fewer_long_relays.with_noun("long relay", "long relays")}"
    </span>
  }
  for person in prospect.relieves { <span class="badge success">"Relieves {person.name}"</span> }
  if not prospect.displaces.is_empty() {
    <span class="badge danger">"Displaces {wording.names(prospect.displaces)}"</span>
  }
  for other in prospect.would_miss {
    <span class="badge danger">"Would miss {wording.elsewhere(other, hearing)}"</span>
  }
  match prospect.attendance {
    :away => <span class="badge warning">"Away that day"</span>
    :held_up(other) => <span class="badge warning">
      "Can't get here from {wording.elsewhere(other, hearing)}"
    </span>
    :counted | :not_booked => if not prospect.helps() {
      <span class="badge">"Mends nothing here"</span>
    }
  }
}
