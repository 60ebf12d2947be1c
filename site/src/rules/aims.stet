// What filling the teams aims at, and how well one hearing does.
import ./coverage { Coverage }
import ./language { Language }

// The most important comes first.
pub type Aim = languages | paths | short_relays | relief

// There are points for each aim, in that order, and more is better.
pub data Score { advertised: List<Language>, points: [Int; 4] }

pub fn score_of(coverage: Coverage) -> Score {
  advertised = coverage.advertised()
  points = [advertised.size, coverage.paths_carried(), -coverage.long_relays(), -coverage.lone_jobs()]
  Score { advertised, points }
}

// The points for this aim, and for those that matter more.
pub fn Score.up_to(self, aim: Aim) -> [Int] { @points[..Int(aim) + 1] }

pub fn Score.advertises(self, languages: [Language]) -> Bool {
  languages.all(language => @advertised.has(language))
}

// Whether this does better, with no language taken off the notice. Lesser aims don't count.
pub fn Score.improves_on(self, other: Score, aim: Aim) -> Bool {
  @advertises(other.advertised) and @up_to(aim) > other.up_to(aim)
}
