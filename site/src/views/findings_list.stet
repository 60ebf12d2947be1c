// What's wrong with a hearing's staffing, the most serious first.
import icons { Icon }
import ../rules/findings { Finding }
import ../rules/wording
import ./trip_form { TripForm }

pub view FindingsList(found: List<Finding>, town: Text) {
  var trip_to_time: (Text, Text)? = none

  if found.all(finding => finding.severity() == :note) {
    <p class="all-clear">
      <Icon name={icons.circle_check}/>
      "Everyone can follow everyone, and nobody works alone."
    </p>
  }
  <ul class="findings">
    for at, finding in found key at {
      <li data-severity={finding.severity()}>
        match finding.severity() {
          :problem => <Icon name={icons.octagon_x}/>
          :warning => <Icon name={icons.triangle_alert}/>
          :note => <Icon name={icons.info}/>
        }
        <div>
          <strong>{wording.headline(finding)}</strong>
          <p>{wording.explanation(finding)}</p>
          if finding.trip_to_time(town) is some(towns) {
            <button class="link screen-only" on.click={@trip_to_time = towns}>
              "Enter the travel time"
            </button>
          }
        </div>
      </li>
    }
  </ul>
  if @trip_to_time is some((from, to)) {
    <TripForm key="{from} to {to}" from={from} to={to} on.close={@trip_to_time = none}/>
  }
}
