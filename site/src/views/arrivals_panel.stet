// The trips that a hearing's team makes to it, which needn't be from the tour's last stop.
import ../plan
import ../rules/hearing { Hearing }
import ../rules/staffing
import ../rules/travel { timing_of }
import ../rules/wording
import ./trip_form { TripButton, TripForm }

pub view ArrivalsPanel(hearing: Hearing) {
  var origin_to_time: Text? = none
  live origins = staffing.origins_of(plan.tour, hearing)

  if @origins.is_empty() { return }
  <section class="panel">
    <header><h2>"Getting here"</h2></header>
    <ul class="people arrivals">
      for origin in @origins {
        timing = timing_of(origin, hearing, plan.tour.times)
        <li>
          <div>
            <strong>"From {origin.town}, {wording.day(origin.date)}"</strong>
            <small>{wording.trip_time(timing)}</small>
          </div>
          if timing.length != :same_town {
            <TripButton
              from={origin.town}
              to={hearing.town}
              on.click={@origin_to_time = origin.town}
            />
          }
        </li>
      }
    </ul>
  </section>
  if @origin_to_time is some(from) {
    <TripForm key={from} from={from} to={hearing.town} on.close={@origin_to_time = none}/>
  }
}
