// Everything that's worked out about a hearing, in one value for the page to draw.
import ./coverage { Coverage }
import ./findings { Finding, findings }
import ./hearing { Hearing, in_order }
import ./staffing
import ./tour { Tour }

pub data Review { hearing: Hearing, coverage: Coverage, findings: List<Finding> }

pub type Status = ready | has_warnings | has_problems

pub fn review(tour: Tour, hearing: Hearing) -> Review {
  coverage = staffing.coverage_at(tour, hearing)
  Review { hearing, findings: findings(tour, hearing, coverage), coverage }
}

pub fn review_all(tour: Tour) -> List<Review> {
  in_order(tour.hearings).map(hearing => review(tour, hearing))
}

pub fn Review.problems(self) -> Int { @findings.count(it => it.severity() == :problem) }

pub fn Review.warnings(self) -> Int { @findings.count(it => it.severity() == :warning) }

pub fn Review.status(self) -> Status {
  if @problems() > 0 { :has_problems } else if @warnings() > 0 { :has_warnings } else { :ready }
}

// Whether someone who's booked here is kept away by that other hearing.
pub fn Review.loses_anyone_to(self, other: Hearing) -> Bool {
  @findings.any(finding => finding is :absent(_, held_by, _) and held_by.id == other.id)
}
