// Shows who filling the teams would book, and what each hearing would then be like.
import icons { Icon }
import widgets/dialog
import ../plan
import ../rules/filling
import ../rules/proposal { Outcome, roster_can_carry }
import ../rules/tour { Tour }
import ../rules/wording
import ./badges { StatusBadge }
import ./when { When }

pub view FillDialog(on.close) {
  // The proposal doesn't follow the tour, or it could change just as she books it.
  var opened_on = plan.tour
  var unticked_ids: List<Int> = []
  var was_refused = false
  live proposed = filling.propose(@opened_on, unticked_ids: @unticked_ids)
  live outcomes = @proposed.outcomes()
  live bookings = @outcomes.sum(it => it.added.size)

  fn tick(id: Int, is_ticked: Bool) {
    if is_ticked { @unticked_ids.retain(other => other != id) } else { @unticked_ids.push(id) }
  }

  fn book() {
    if plan.book_all(@proposed) { on.close() } else { @was_refused = true }
  }

  <dialog.AlertDialog class="filling" aria-label="Fill the teams" on.close={on.close()}>
    <h2>"Fill the teams"</h2>
    <p class="muted summary" role="status">
      if @bookings == 0 {
        "There's nobody to book. No one who's free would help at a ticked hearing."
      } else {
        "This would make {@bookings.with_noun("booking", "bookings")}. Untick a hearing to add nobody there."
      }
    </p>
    <ul class="outcomes">
      for outcome in @outcomes key outcome.review.hearing.id {
        id = outcome.review.hearing.id
        <Row
          tour={@opened_on}
          outcome={outcome}
          is_ticked={not @unticked_ids.has(id)}
          on.tick={tick(id, value)}
        />
      }
    </ul>
    if @was_refused or plan.tour != @opened_on {
      <p class="alert danger" role="alert">
        if @was_refused { "Nothing was booked. " }
        "The tour has changed since this proposal was made. Cancel, and fill the teams again."
      </p>
    }
    <footer>
      <button on.click={on.close()}>"Cancel"</button>
      <button class="primary" disabled={@bookings == 0} on.click={book()}>"Book them"</button>
    </footer>
  </dialog.AlertDialog>
}

view Row(tour: Tour, outcome: Outcome, is_ticked: Bool, on.tick: Bool) {
  review = outcome.review
  hearing = review.hearing

  <li>
    <div class="heading">
      <label>
        <input type="checkbox" checked={is_ticked} on.change={on.tick(checked)}/>
        <span><strong>{hearing.town}</strong> " " <small><When hearing={hearing}/></small></span>
      </label>
      <StatusBadge review={review}/>
    </div>
    <p class="added" class.muted={outcome.added.is_empty()}>
      if outcome.added.is_empty() {
        "Adds nobody"
      } else {
        "Adds {wording.joined(outcome.added.map(it => it.name))}"
      }
    </p>
    if not outcome.gained.is_empty() {
      <p class="gained">"Gains {wording.names(outcome.gained)}"</p>
    }
    if is_ticked {
      for language in review.coverage.withheld() {
        <p class="shortfall">
          if roster_can_carry(tour, hearing, language) {
            "Too few people are free for {language.short}"
          } else {
            "The roster can't carry {language.short}"
          }
        </p>
      }
    }
    <ul class="flags">
      for at, finding in review.findings.filter(it => it.severity() != :note) key at {
        <li data-severity={finding.severity()}>
          <Icon
            name={
              if finding.severity() == :problem { icons.octagon_x } else { icons.triangle_alert }
            }
          />
          {wording.headline(finding)}
        </li>
      }
    </ul>
  </li>
}
