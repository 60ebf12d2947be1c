// Small pieces that several screens share.
import icons { Icon }
import ../rules/coverage { Coverage }
import ../rules/review { Review }

pub view StatusBadge(review: Review) {
  match review.status() {
    :ready => <span class="badge success"><Icon name={icons.check}/>"Ready"</span>
    :has_warnings => <span class="badge warning">
      <Icon name={icons.triangle_alert}/>
      {review.warnings().with_noun("warning", "warnings")}
    </span>
    :has_problems => <span class="badge danger">
      <Icon name={icons.octagon_x}/>
      {review.problems().with_noun("problem", "problems")}
    </span>
  }
}

// The languages that a hearing may advertise, and then those that it needs but can't offer.
pub view LanguageChips(coverage: Coverage) {
  <ul class="languages" aria-label="Languages">
    for language in coverage.advertised() {
      <li class="language" data-language={language}>{language.short}</li>
    }
    for language in coverage.withheld() {
      <li class="language withheld">
        <s>{language.short}</s>
        <span class="sr-only">" can't be advertised"</span>
      </li>
    }
  </ul>
}
