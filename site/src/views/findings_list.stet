// What's wrong with a hearing's staffing, the most serious first.
import icons { Icon }
import ../rules/findings { Finding }
import ../rules/wording

pub view FindingsList(found: List<Finding>) {
  if found.all(finding => finding.severity() == :note) {
    <p class="all-clear">
      <Icon name={icons.circle_check}/>
      "Everyone can follow everyone, and nobody works alone."
    </p>
  }
  <ul class="findings">
    for at, finding in found key at {
      <li data-severity={finding.severity()}>
        match finding.severity() {
          :problem => <Icon name={icons.octagon_x}/>
          :warning => <Icon name={icons.triangle_alert}/>
          :note => <Icon name={icons.info}/>
        }
        <div>
          <strong>{wording.headline(finding)}</strong>
          <p>{wording.explanation(finding)}</p>
        </div>
      </li>
    }
  </ul>
}
