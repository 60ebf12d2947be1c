// What filling the teams aims at, and how well one hearing does.
import ./coverage { Coverage }
import ./language { Language }

// The most important comes first.
pub type Aim = languages | paths | short_relays | relief

// `urgency` is greater if the advertised languages are the town's more pressing ones.
pub data Score { advertised: List<Language>, urgency: Int, paths: Int, long_relays: Int, lone_jobs: Int }

pub fn score_of(coverage: Coverage) -> Score {
  advertised = coverage.advertised()
  var urgency = 0
  for language in coverage.languages() {
    urgency = 2 * urgency + if advertised.has(language) { 1 } else { 0 }
  }

  Score {
    advertised,
    urgency,
    paths: coverage.paths_carried(),
    long_relays: coverage.long_relays(),
    lone_jobs: coverage.lone_jobs(),
  }
}

// The points for this aim and for those that matter more, which compare as the scores do.
pub fn Score.points(self, aim: Aim = :relief) -> List<Int> {
  [@advertised.size, @urgency, @paths, -@long_relays, -@lone_jobs][..Int(aim) + 2]
}

pub fn Score.advertises(self, languages: [Language]) -> Bool {
  languages.all(language => @advertised.has(language))
}

// How a whole tour does, given its hearings' scores in order. Where two plans tie at an aim, the one
// that serves the earlier hearing is greater. Relief has no total, since a person working alone is
// one warning, however many languages they follow.
pub fn merit(scores: [Score]) -> List<List<Int>> {
  languages = scores.map(it => Int(it.advertised.size))
  paths = scores.map(it => it.paths)
  relays = scores.map(it => -it.long_relays)
  [
    [languages.sum()] + languages + scores.map(it => it.urgency),
    [paths.sum()] + paths,
    [relays.sum()] + relays,
    scores.map(it => -it.lone_jobs),
  ]
}
