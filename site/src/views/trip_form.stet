// The form for saying how long a trip between two towns really takes.
import icons { Icon }
import widgets/dialog
import ../plan
import ../rules/travel { TripMinutes }
import ../rules/wording

pub view TripButton(from: Text, to: Text, ...button) {
  <button
    class="ghost icon small"
    aria-label="Set the time from {from} to {to}"
    data-tip="Set the travel time"
    ...
  >
    <Icon name={icons.pencil}/>
  </button>
}

pub view TripForm(from: Text, to: Text, on.close) {
  // Another tab may put other towns on this leg, but what's typed is for the ones that it opened
  // on.
  var start = from
  var end = to
  live length = travel.length_between(@start, @end, plan.tour.times)
  var hours: Int? = @length.minutes().map(minutes => minutes / 60)
  var minutes: Int? = @length.minutes().map(total => total % 60)
  var has_mistake = false

  fn save(total: TripMinutes?) {
    plan.set_travel_time(@start, @end, total)
    on.close()
  }

  fn submit() {
    total = trip_minutes(@hours else 0, @minutes else 0)
    if total is none { @has_mistake = true } else { save(total) }
  }

  <dialog.AlertDialog aria-label="Travel time" on.close={on.close()}>
    <h2>"{@start} to {@end}"</h2>
    <form on.submit={submit()}>
      <p class="muted">
        "How long does it take from hall to hall, by road or by air? It's used in both directions. "
        {wording.travel_rule()}
      </p>
      <div class="fields">
        <label>"Hours" <input inputmode="numeric" value={edit @hours} autofocus/></label>
        <label>"Minutes" <input inputmode="numeric" value={edit @minutes}/></label>
      </div>
      if @has_mistake {
        <p class="alert danger" role="alert">
          "Give a time from 1 minute to {travel.longest_trip_hours} hours."
        </p>
      }
      <footer>
        if @length is :entered(_) {
          <button type="button" class="ghost" on.click={save(none)}>"Forget this time"</button>
        }
        <button type="button" on.click={on.close()}>"Cancel"</button>
        <button class="primary">"Save time"</button>
      </footer>
    </form>
  </dialog.AlertDialog>
}

fn trip_minutes(hours: Int, minutes: Int) -> TripMinutes? {
  if hours < 0 or minutes < 0 { return none }
  TripMinutes.of(try hours.checked_mul(60)?.checked_add(minutes))
}
