// The trips that a hearing's team makes to it, which needn't be from the tour's last stop.
import ../plan
import ../rules/hearing { Hearing }
import ../rules/staffing
import ../rules/travel { journey }
import ../rules/wording
import ./trip_form { TripButton, TripForm }

pub view ArrivalsPanel(hearing: Hearing) {
  var timing_from: Text? = none
  live origins = staffing.origins_of(plan.tour, hearing)

  if @origins.is_empty() { return }
  <section class="panel">
    <header><h2>"Getting here"</h2></header>
    <ul class="people arrivals">
      for origin in @origins {
        trip = journey(origin, hearing, plan.tour.trips)
        <li>
          <div>
            <strong>"From {origin.town}, {wording.day(origin.date)}"</strong>
            <small>{wording.trip(trip)}</small>
          </div>
          if trip.length != :same_town {
            <TripButton from={origin.town} to={hearing.town} on.click={@timing_from = origin.town}/>
          }
        </li>
      }
    </ul>
  </section>
  if @timing_from is some(from) {
    <TripForm key={from} from={from} to={hearing.town} on.close={@timing_from = none}/>
  }
}
