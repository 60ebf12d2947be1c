// What filling the teams aims at, and how well one hearing does.
import ./coverage { Coverage }
import ./language { Language }

// The most important comes first.
pub type Aim = languages | paths | short_relays | relief

// Each of the last four counts what falls short of one aim.
pub data Score {
  advertised: List<Language>,
  urgency: Int,  // This is greater if the advertised languages are the town's more pressing ones.
  withheld: Int,
  broken_paths: Int,
  long_relays: Int,
  lone_jobs: Int,
}

pub fn score_of(coverage: Coverage) -> Score {
  advertised = coverage.advertised()
  Score {
    urgency: urgency_of(advertised, coverage.languages()),
    advertised,
    withheld: coverage.withheld().size,
    broken_paths: coverage.paths_needed() - coverage.paths_carried(),
    long_relays: coverage.long_relays(),
    lone_jobs: coverage.lone_jobs(),
  }
}

// A binary number with a bit for each listed language, which is set if that's advertised. The most
// pressing has the highest bit, so it outweighs all those after it together.
fn urgency_of(advertised: [Language], listed: [Language]) -> Int {
  var bits = 0
  for language in listed {
    bits = 2 * bits + if advertised.has(language) { 1 } else { 0 }
  }

  bits
}

pub fn Score.faults_at(self, aim: Aim) -> Int {
  match aim {
    :languages => @withheld
    :paths => @broken_paths
    :short_relays => @long_relays
    :relief => @lone_jobs
  }
}

// The points for this aim and for those that matter more. The better score has the greater list.
pub fn Score.points(self, aim: Aim = :relief) -> List<Int> {
  match aim {
    :languages => [-@withheld, @urgency]
    :paths => [-@withheld, @urgency, -@broken_paths]
    :short_relays => [-@withheld, @urgency, -@broken_paths, -@long_relays]
    :relief => [-@withheld, @urgency, -@broken_paths, -@long_relays, -@lone_jobs]
  }
}

pub fn Score.advertises(self, languages: [Language]) -> Bool {
  languages.all(language => @advertised.has(language))
}

// How a whole tour does, given its hearings' scores in order. Where two plans tie at an aim, the
// one that serves the earlier hearing is greater. Relief has no total, since a person working alone
// is one warning, however many languages they follow.
pub fn merit(scores: [Score]) -> List<List<Int>> {
  Aim.all.map(aim => {
    each_hearing = scores.map(it => -it.faults_at(aim))
    match aim {
      :languages => [each_hearing.sum()] + each_hearing + scores.map(it => it.urgency)
      :paths | :short_relays => [each_hearing.sum()] + each_hearing
      :relief => each_hearing
    }
  })
}
