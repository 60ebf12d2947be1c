// The form for a new hearing, or for changing one.
import locale
import router
import text_search
import time
import widgets/combobox
import widgets/dialog
import ../plan
import ../rules/hearing { Hearing, minute_of, on_the_hour }
import ../rules/language { Language }
import ../rules/spelling { is_same_name, tidy }
import ../rules/towns

pub view HearingForm(existing: Hearing?, on.close) {
  // `existing` follows what other tabs do, and this is what the fields were filled from.
  var opened_on = existing
  var town = existing?.town else ""
  var venue = existing?.venue else ""
  var date: time.Date? = if existing is some(hearing) { hearing.date } else { next_free_day() }
  var starts: time.TimeOfDay? = existing?.starts else on_the_hour(10)
  var ends: time.TimeOfDay? = existing?.ends else on_the_hour(15)
  var chair = existing?.chair else Language.english
  var needs: List<Language> = existing?.distinct_needs() else []
  var unpicked = ""  // What's typed in the languages' box, and isn't yet one of the needs.
  var mistake = ""

  fn submit() {
    name = tidy(@town)
    if name.is_empty() { return complain("Say which town the hearing is in.") }
    day = @date else return complain("Give the hearing a date.")
    (some(from), some(to)) = (@starts, @ends) else return complain("Say when it starts and ends.")
    if minute_of(from) >= minute_of(to) { return complain("It has to end after it starts.") }
    if not @unpicked.is_blank() {
      return complain("“{tidy(@unpicked)}” hasn't been added. Pick it from the list, or clear it.")
    }

    details = Hearing {
      id: existing?.id else 0,
      town: towns.named(name)?.name else name,
      venue: tidy(@venue),
      date: day,
      starts: from,
      ends: to,
      chair: @chair,
      needs: @needs,
    }

    if @opened_on is some(was) and not plan.revise_hearing(was, details) {
      return complain("This hearing was changed in another tab. Cancel, and edit it again.")
    }

    on.close()
    if existing is none { router.push("/hearings/{plan.add_hearing(details)}") }
  }

  fn complain(message: Str) { @mistake = message }

  title = if existing is none { "Add a hearing" } else { "Edit the hearing" }

  // A stray click outside mustn't throw away a form that's half filled.
  <dialog.AlertDialog class="editor" aria-label={title} on.close={on.close()}>
    <h2>{title}</h2>
    <form on.submit={submit()}>
      <div class="fields">
        <TownField town={edit @town} hearing_id={existing?.id}/>
        <label>"Venue" <input value={edit @venue}/></label>
      </div>
      <div class="fields">
        <label>"Date" <input type="date" value={edit @date}/></label>
        <label>"Starts" <input type="time" value={edit @starts}/></label>
        <label>"Ends" <input type="time" value={edit @ends}/></label>
      </div>
      <label>
        "The chair's language"
        <select value={edit @chair}>
          for language in Language.all { <option value={language.name}>{language.label}</option> }
        </select>
      </label>
      <NeedsField needs={edit @needs} search={edit @unpicked} chair={@chair}/>
      if not @mistake.is_empty() { <p class="alert danger" role="alert">{@mistake}</p> }
      <footer>
        <button type="button" on.click={on.close()}>"Cancel"</button>
        <button class="primary">"Save hearing"</button>
      </footer>
    </form>
  </dialog.AlertDialog>
}

// The day after the tour's last hearing, or today.
fn next_free_day() -> time.Date? {
  last =
    plan.tour.hearings.map(hearing => hearing.date).max() else return locale.local_date(Clock.now())
  last.plus_days(1)
}

view TownField(edit town: Text, hearing_id: Int?) {
  live matches =
    towns.all.filter(it => text_search.contains("{it.name} {it.province}", tidy(@town)))
  live namesake =
    plan.tour.hearings.first_where(it => it.id != hearing_id and is_same_name(it.town, @town))

  <div class="field">
    <label for="town">"Town"</label>
    <combobox.Combobox
      id="town"
      autofocus
      text={@town}
      options={@matches}
      no_options=""
      on.input={@town = value}
      on.pick={@town = value.name}
    >
      view row(place) {
        "{place.name} " <small class="muted">{place.province}</small>
      }
    </combobox.Combobox>
    if not @town.is_blank() and @matches.is_empty() {
      <small class="muted">"It isn't on the map, so you'll enter its travel times."</small>
    }
    if @namesake is some(other) {
      <small class="muted" role="status">
        "Another hearing is in {tidy(other.town)}. If this is a different town, add its province to the name."
      </small>
    }
  </div>
}

view NeedsField(edit needs: List<Language>, edit search: Text, chair: Language) {
  live offered = Language.all.filter(it => {
    it != chair and text_search.contains("{it.label} {it.short}", tidy(@search))
  })

  <div class="field">
    <label for="needs">"Other languages that the town needs"</label>
    <combobox.MultiSelect
      id="needs"
      chosen={@needs.map(option_for)}
      options={@offered.map(option_for)}
      on.search={@search = value}
      on.change={@needs = value.filter_map(option => Language.from_name(option.value))}
    />
  </div>
}

fn option_for(language: Language) -> combobox.Option {
  combobox.Option { value: language.name, label: language.label }
}
