// A hearing's date and hours. A browser would otherwise break the hours at their dash.
import ../rules/hearing { Hearing }
import ../rules/wording

pub view When(hearing: Hearing) {
  "{wording.day(hearing.date)}, "
  <span class="hours">{wording.hours(hearing)}</span>
}
