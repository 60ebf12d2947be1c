// The trip between two hearings that follow each other on the tour.
import ../plan
import ../rules/review { Review }
import ../rules/travel { timing_of }
import ../rules/wording
import ./trip_form { TripButton, TripForm }

pub view Leg(from: Review, to: Review) {
  var is_editing = false
  live timing = timing_of(from.hearing, to.hearing, plan.tour.times)
  live travellers = from.counted().filter(person => to.hearing.team.has(person.id))
  live stranded = @travellers.count(person => not to.counted().has(person))

  <div
    class="leg"
    class.blocked={@stranded > 0}
    class.unchecked={
      not @travellers.is_empty() and @stranded == 0 and @timing.verdict == :unchecked
    }
  >
    <p>
      "{wording.trip_time(@timing)} · "
      if @travellers.is_empty() {
        "nobody going on"
      } else if @stranded > 0 {
        "{@stranded} can't make it"
      } else {
        "{@travellers.size} going on"
      }
    </p>
    if @timing.length != :same_town {
      <TripButton from={from.hearing.town} to={to.hearing.town} on.click={@is_editing = true}/>
    }
  </div>
  if @is_editing {
    <TripForm
      key="open"
      from={from.hearing.town}
      to={to.hearing.town}
      on.close={@is_editing = false}
    />
  }
}
