// Everything that's worked out about a hearing, in one value for the page to draw.
import ./coverage { Coverage }
import ./findings { Finding, findings, has_flag, has_problem }
import ./hearing { Hearing, in_order, is_in_order }
import ./interpreter { Interpreter }
import ./staffing
import ./tour { Tour }

// Only this file can make one, so a screen can't draw from a review that the claims don't cover.
pub type Review {
  pub readonly hearing: Hearing,
  pub readonly coverage: Coverage,
  pub readonly findings: List<Finding>,
}

pub type Status = ready | has_warnings | has_problems

pub fn review(tour: Tour, hearing: Hearing) -> Review {
  claim result.hearing == hearing and result.is_of(tour)
  claim if tour.hearings.has(hearing) { result.hides_nothing(tour) }

  coverage = staffing.coverage_at(tour, hearing)
  Review { hearing, findings: findings(tour, hearing, coverage), coverage }
}

pub fn review_all(tour: Tour) -> List<Review> {
  claim is_permutation(result.map(it => it.hearing), tour.hearings)
  claim is_in_order(result.map(it => it.hearing))
  claim every shown in result { shown.is_of(tour) and shown.hides_nothing(tour) }

  in_order(tour.hearings).map(hearing => review(tour, hearing))
}

// The people who are counted at this hearing. An `Itinerary` says why anyone else isn't.
pub fn Review.counted(self) -> [Interpreter] {
  claim result == @team()

  @coverage.team()
}

// Those people, for the claims.
pub spec fn Review.team(self) -> [Interpreter] { @coverage.from_chair.team }

pub spec fn Review.is_of(self, tour: Tour) -> Bool {
  staffing.present_at(tour, @hearing) returns _
    and @team() == staffing.present_at(tour, @hearing)
    and @coverage.from_chair.floor == @hearing.chair
    and @coverage.from_chair.relays == @hearing.relays
    and @coverage.is_for(@hearing.needs)
}

pub spec fn Review.hides_nothing(self, tour: Tour) -> Bool {
  (has_problem(@findings)
      or (@coverage.carries_every_path() and staffing.everyone_gets_to(tour, @hearing)))
    and (has_flag(@findings) or @coverage.is_comfortable())
    and (has_flag(@findings) or staffing.rests_on_timed_trips(tour, @hearing))
}

pub fn Review.problems(self) -> Int { @findings.count(it => it.severity() == :problem) }

pub fn Review.warnings(self) -> Int { @findings.count(it => it.severity() == :warning) }

pub fn Review.status(self) -> Status {
  claim (result == :has_problems) == has_problem(@findings)
  claim (result == :ready) == not has_flag(@findings)

  if @problems() > 0 { :has_problems } else if @warnings() > 0 { :has_warnings } else { :ready }
}

// Whether someone who's booked here is kept away by that other hearing.
pub fn Review.loses_anyone_to(self, other: Hearing) -> Bool {
  @findings.any(finding => finding is :absent(_, held_by, _) and held_by.id == other.id)
}
