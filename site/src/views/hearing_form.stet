// The form for a new hearing, or for changing one.
import locale
import router
import text_search
import time
import widgets/combobox
import widgets/dialog
import ../plan
import ../rules/hearing { Hearing, minute_of, on_the_hour }
import ../rules/language { Language }
import ../rules/spelling { is_same_name, tidy }
import ../rules/towns

// A hearing's details, as they're being typed.
data Entries {
  town: Text = "",
  venue: Text = "",
  date: time.Date?,
  starts: time.TimeOfDay? = on_the_hour(10),
  ends: time.TimeOfDay? = on_the_hour(15),
  chair: Language = :english,
  needs: List<Language> = [],
  unpicked: Text = "",  // What's typed in the languages' box, and isn't yet one of the needs.
}

type Mistake = no_town | no_date | no_hours | ends_too_soon | unpicked(Text) | outdated

table message_for(mistake: Mistake) -> Text {
  :no_town        => "Say which town the hearing is in."
  :no_date        => "Give the hearing a date."
  :no_hours       => "Say when it starts and ends."
  :ends_too_soon  => "It has to end after it starts."
  :unpicked(text) => "“{text}” hasn't been added. Pick it from the list, or clear it."
  :outdated       => "This hearing was changed in another tab. Cancel, and edit it again."
}

fn entries_of(hearing: Hearing) -> Entries {
  Entries {
    town: hearing.town,
    venue: hearing.venue,
    date: hearing.date,
    starts: hearing.starts,
    ends: hearing.ends,
    chair: hearing.chair,
    needs: hearing.distinct_needs(),
  }
}

// Saving gives a new hearing its id, and an old one keeps its own, with its team and relays.
fn details_of(typed: Entries) -> Hearing {
  town = tidy(typed.town)
  if town.is_empty() { fail Mistake.no_town }
  date = typed.date else fail Mistake.no_date
  (some(starts), some(ends)) = (typed.starts, typed.ends) else fail Mistake.no_hours
  if minute_of(starts) >= minute_of(ends) { fail Mistake.ends_too_soon }
  if not typed.unpicked.is_blank() { fail Mistake.unpicked(tidy(typed.unpicked)) }

  Hearing {
    id: 0,
    town: towns.named(town)?.name else town,
    venue: tidy(typed.venue),
    date,
    starts,
    ends,
    chair: typed.chair,
    needs: typed.needs,
  }
}

pub view HearingForm(existing: Hearing?, on.close) {
  // `existing` follows what other tabs do, and this is what the fields were filled from.
  var opened_on = existing
  var typed = existing.map(entries_of) else Entries { date: next_free_day() }
  var mistake: Mistake? = none

  fn save() {
    details = details_of(@typed)
    if @opened_on is some(was) and not plan.revise_hearing(was, details) { fail Mistake.outdated }

    on.close()
    if existing is none { router.push("/hearings/{plan.add_hearing(details)}") }
  }

  title = if existing is none { "Add a hearing" } else { "Edit the hearing" }

  // A stray click outside mustn't throw away a form that's half filled.
  <dialog.AlertDialog class="editor" aria-label={title} on.close={on.close()}>
    <h2>{title}</h2>
    <form on.submit={save() catch found { @mistake = found }}>
      <div class="fields">
        <TownField town={edit @typed.town} hearing_id={existing?.id}/>
        <label>"Venue" <input value={edit @typed.venue}/></label>
      </div>
      <div class="fields">
        <label>"Date" <input type="date" value={edit @typed.date}/></label>
        <label>"Starts" <input type="time" value={edit @typed.starts}/></label>
        <label>"Ends" <input type="time" value={edit @typed.ends}/></label>
      </div>
      <label>
        "The chair's language"
        <select value={edit @typed.chair}>
          for language in Language.all { <option value={language.name}>{language.label}</option> }
        </select>
      </label>
      <NeedsField needs={edit @typed.needs} search={edit @typed.unpicked} chair={@typed.chair}/>
      if @mistake is some(found) {
        <p class="alert danger" role="alert">{message_for(found)}</p>
      }
      <footer>
        <button type="button" on.click={on.close()}>"Cancel"</button>
        <button class="primary">"Save hearing"</button>
      </footer>
    </form>
  </dialog.AlertDialog>
}

// The day after the tour's last hearing, or today.
fn next_free_day() -> time.Date? {
  last =
    plan.tour.hearings.map(hearing => hearing.date).max() else return locale.local_date(Clock.now())
  last.plus_days(1)
}

view TownField(edit town: Text, hearing_id: Int?) {
  live matches =
    towns.all.filter(it => text_search.contains("{it.name} {it.province}", tidy(@town)))
  live namesake =
    plan.tour.hearings.first_where(it => it.id != hearing_id and is_same_name(it.town, @town))

  <div class="field">
    <label for="town">"Town"</label>
    <combobox.Combobox
      id="town"
      autofocus
      text={@town}
      options={@matches}
      no_options=""
      on.input={@town = value}
      on.pick={@town = value.name}
    >
      view row(place) {
        "{place.name} " <small class="muted">{place.province}</small>
      }
    </combobox.Combobox>
    if not @town.is_blank() and @matches.is_empty() {
      <small class="muted">"It isn't on the map, so you'll enter its travel times."</small>
    }
    if @namesake is some(other) {
      <small class="muted" role="status">
        "Another hearing is in {tidy(other.town)}. If this is a different town, add its province to the name."
      </small>
    }
  </div>
}

view NeedsField(edit needs: List<Language>, edit search: Text, chair: Language) {
  live offered = Language.all.filter(it => {
    it != chair and text_search.contains("{it.label} {it.short}", tidy(@search))
  })

  <div class="field">
    <label for="needs">"Other languages that the town needs"</label>
    <combobox.MultiSelect
      id="needs"
      chosen={@needs.map(option_for)}
      options={@offered.map(option_for)}
      on.search={@search = value}
      on.change={@needs = value.filter_map(option => Language.from_name(option.value))}
    />
  </div>
}

fn option_for(language: Language) -> combobox.Option {
  combobox.Option { value: language.name, label: language.label }
}
