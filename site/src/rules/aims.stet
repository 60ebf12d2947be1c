// What filling the teams aims at, and how well one hearing does.
import ./coverage { Coverage }
import ./language { Language }

// The most important comes first.
pub type Aim = languages | paths | short_relays | relief

// `urgency` is greater if the advertised languages are the town's more pressing ones.
// `faults` are the languages withheld, the paths broken, the long relays and the jobs done alone.
pub data Score { advertised: List<Language>, urgency: Int, faults: [Int; 4] }

pub fn score_of(coverage: Coverage) -> Score {
  advertised = coverage.advertised()
  var urgency = 0
  for language in coverage.languages() {
    urgency = 2 * urgency + if advertised.has(language) { 1 } else { 0 }
  }

  broken = coverage.paths_needed() - coverage.paths_carried()
  faults = [coverage.withheld().size, broken, coverage.long_relays(), coverage.lone_jobs()]
  Score { advertised, urgency, faults }
}

pub fn Score.faults_at(self, aim: Aim) -> Int { @faults[Int(aim)] }

// The points for this aim and for those that matter more, which compare as the scores do.
pub fn Score.points(self, aim: Aim = :relief) -> List<Int> {
  [-@faults[0], @urgency, -@faults[1], -@faults[2], -@faults[3]][..Int(aim) + 2]
}

pub fn Score.advertises(self, languages: [Language]) -> Bool {
  languages.all(language => @advertised.has(language))
}

// How a whole tour does, given its hearings' scores in order. Where two plans tie at an aim, the
// one that serves the earlier hearing is greater. Relief has no total, since a person working alone
// is one warning, however many languages they follow.
pub fn merit(scores: [Score]) -> List<List<Int>> {
  Aim.all.map(aim => {
    each_hearing = scores.map(it => -it.faults_at(aim))
    match aim {
      :languages => [each_hearing.sum()] + each_hearing + scores.map(it => it.urgency)
      :paths | :short_relays => [each_hearing.sum()] + each_hearing
      :relief => each_hearing
    }
  })
}
