// Turns a hearing's routings into the lines of a team sheet.
import ./coverage { Coverage }
import ./interpreter { Interpreter }
import ./language { Language }
import ./routing { Routing }

// `relay` is the output that someone follows, or none if they follow the floor.
pub data Seat { person: Interpreter, relay: Language? }

// While any of `floors` is spoken, those in `seats` take turns at working into a language.
pub data Cue { seats: List<Seat>, into: Language, floors: List<Language> }

pub fn Cue.has(self, person_id: Int) -> Bool { @seats.any(seat => seat.person.id == person_id) }

// A pair's cues are kept together.
pub fn cues(coverage: Coverage) -> List<Cue> {
  var floors_by_job = Map<(List<Seat>, Language), List<Language>>()
  for routing in coverage.routings() {
    for into in Language.all {
      seats = seats_for(routing, into)
      if not seats.is_empty() {
        floors_by_job.get_or_insert((seats, into), []).push(routing.floor)
      }
    }
  }

  floors_by_job
    .map(((seats, into), floors) => Cue { seats, into, floors })
    .sorted_by(cue => cue.seats.map(seat => seat.person.id))
}

fn seats_for(routing: Routing, into: Language) -> List<Seat> {
  routing.channel(into)
    .map(post => Seat {
      person: post.person,
      relay: if post.from == routing.floor { none } else { post.from },
    })
    .sorted_by(seat => seat.person.id)
}
