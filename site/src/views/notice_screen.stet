// The public notice, which names only the languages that can be advertised.
import icons { Icon }
import widgets/toasts
import ../plan
import ../rules/notice
import ../rules/spelling { tidy }
import ../rules/wording
import ./layout { Layout }
import ./when { When }

action copy_notice() {
  skip if running

  if await Clipboard.write(notice.plain_text(plan.tour.name, plan.reviews)) {
    toasts.show("Copied the notice.", kind: :success)
  } else {
    toasts.show("This browser wouldn't copy it. Select the notice and copy that.", kind: :error)
  }
}

view NoticeScreen() at "/notice" in Layout {
  <title>"Public notice · {plan.tour.name}"</title>
  <header class="screen-only">
    <hgroup>
      <h1>"Public notice"</h1>
      <p>"A language is listed only if it's carried both to and from the chair's."</p>
    </hgroup>
    <div class="row">
      <button disabled={plan.reviews.is_empty()} on.click={copy_notice()}>
        <Icon name={icons.copy_icon}/>"Copy as text"
      </button>
      <button class="primary" disabled={plan.reviews.is_empty()} on.click={Window.print()}>
        <Icon name={icons.printer}/>"Print"
      </button>
    </div>
  </header>
  if plan.reviews.is_empty() {
    <p class="empty">"The notice appears here once the tour has a hearing."</p>
  } else {
    <div class="spread"><Poster/><Cautions/></div>
  }
}

view Poster() {
  <article class="poster">
    <p class="eyebrow">"Public hearings · Have your say"</p>
    <h2>{plan.tour.name}</h2>
    for at, entry in notice.entries(plan.reviews) key at { <TownEntry entry={entry}/> }
  </article>
}

view TownEntry(entry: notice.Entry) {
  hearings = entry.hearings()

  <div class="entry">
    for at, offer in entry.offers key at {
      <div class="sittings">
        <div>
          if at == 0 { <h3>{tidy(entry.town)}</h3> }
          if hearings is [only] {
            if only.has_visible_venue() { <p>{tidy(only.venue)}</p> }
            <p>{wording.when(only)}</p>
          } else {
            for hearing in offer.hearings {
              <p>{notice.before_date(hearing)} <When hearing={hearing}/></p>
            }
          }
        </div>
        <p class="offer">{notice.languages_line(offer)}</p>
      </div>
    }
  </div>
}

view Cautions() {
  live doubtful = plan.reviews.filter(review => not notice.cautions(review).is_empty())

  <aside class="panel screen-only">
    <header><h2>"Before you publish"</h2></header>
    if @doubtful.is_empty() {
      <p class="success">"Every language that a town needs is on the notice."</p>
    }
    for review in @doubtful key review.hearing.id {
      <div class="caution">
        <a href="/hearings/{review.hearing.id}">
          {review.hearing.town}
          if notice.shares_its_town(review.hearing, plan.reviews) {
            ", " <When hearing={review.hearing}/>
          }
        </a>
        for line in notice.cautions(review) { <p>{line}</p> }
      </div>
    }
  </aside>
}
