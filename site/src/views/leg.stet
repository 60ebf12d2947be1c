// The trip between two hearings that follow each other on the tour.
import icons { Icon }
import ../plan
import ../rules/review { Review }
import ../rules/travel { journey }
import ../rules/wording
import ./trip_form { TripForm }

pub view Leg(from: Review, to: Review) {
  var is_editing = false
  live trip = journey(from.hearing, to.hearing, plan.tour.trips)
  live travellers = from.coverage.from_chair.team.count(person => to.hearing.team.has(person.id))

  <div
    class="leg"
    class.blocked={@travellers > 0 and @trip.is_ruled_out()}
    class.unchecked={@travellers > 0 and @trip.verdict == :unchecked}
  >
    <p>
      "{wording.trip(@trip)} · "
      if @travellers == 0 {
        "nobody going on"
      } else if @trip.is_ruled_out() {
        "{@travellers} can't make it"
      } else {
        "{@travellers} going on"
      }
    </p>
    if @trip.length != :same_town {
      <button
        class="ghost icon small"
        aria-label="Set the time from {from.hearing.town} to {to.hearing.town}"
        data-tip="Set the travel time"
        on.click={@is_editing = true}
      >
        <Icon name={icons.pencil}/>
      </button>
    }
  </div>
  if @is_editing {
    <TripForm
      key="open"
      from={from.hearing.town}
      to={to.hearing.town}
      on.close={@is_editing = false}
    />
  }
}
