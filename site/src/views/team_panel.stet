// The interpreters who are booked for a hearing.
import avatar { Avatar }
import icons { Icon }
import ../plan
import ../rules/interpreter { Interpreter }
import ../rules/review { Review }
import ../rules/staffing
import ../rules/wording

pub view TeamPanel(review: Review) {
  live booked = staffing.booked_for(plan.tour, review.hearing)

  <section class="panel">
    <header>
      <h2>"Team of {@booked.size}"</h2>
      <a href="/sheets?only={review.hearing.id}">"Its sheet"</a>
    </header>
    if @booked.is_empty() {
      <p class="muted">"Nobody is booked for this hearing yet."</p>
    }
    <ul class="people team" tabindex="-1">
      for person in @booked {
        <Member
          person={person}
          hearing_id={review.hearing.id}
          is_counted={review.counted().has(person)}
        />
      }
    </ul>
  </section>
}

view Member(person: Interpreter, hearing_id: Int, is_counted: Bool) {
  <li>
    <Avatar name={person.name}/>
    <div>
      <strong>{person.name}</strong>
      <small>{wording.skills(person.directions).join(", ")}</small>
    </div>
    if not is_counted { <span class="badge danger">"Not counted"</span> }
    <button
      class="ghost icon small"
      aria-label="Take {person.name} off the team"
      data-tip="Take off the team"
      on.click={plan.unassign(person, hearing_id)}
    >
      <Icon name={icons.x}/>
    </button>
  </li>
}
