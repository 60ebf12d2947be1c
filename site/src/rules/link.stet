// How one language's speakers reach another's listeners, or why they don't.
import ./interpreter { Interpreter }
import ./language { Language }
import ./routing { Routing }
import ./search

pub type Link = same | direct | relay | long_relay | broken(Gap)

pub type Gap =
  | missing  // No chain of the team's directions leads there.
  // The shortest chain that does, which has more relays than are allowed.
  | too_long(List<Language>)
  | busy  // A chain is short enough, but someone on it would have to give two outputs at once.

pub fn link(routing: Routing, listener: Language) -> Link {
  claim (result is :broken(_)) == not routing.reaches(listener)
  claim (result == :long_relay) == routing.has_long_relay_to(listener)

  match routing.steps_to(listener) {
    none => :broken(gap(routing, listener))
    some(0) => :same
    some(1) => :direct
    some(steps) => if steps > search.comfortable_steps { :long_relay } else { :relay }
  }
}

fn gap(routing: Routing, listener: Language) -> Gap {
  chain = shortest_chain(routing.team, routing.floor, listener) else return :missing
  relays = chain.size - 2
  if relays > routing.relays { :too_long(chain) } else { :busy }
}

// The languages on the way, with both ends, if nobody had anything else to do.
fn shortest_chain(team: [Interpreter], from: Language, to: Language) -> List<Language>? {
  var waiting = Deque<List<Language>>(), seen = Set.of([from])
  waiting.push_back([from])
  while waiting.pop_front() is some(chain) {
    end = chain[chain.size - 1]
    if end == to { return chain }
    for next in Language.all {
      if not seen.has(next) and team.any(person => person.works(end, next)) {
        seen.add(next)
        waiting.push_back(chain + [next])
      }
    }
  }

  none
}

// The languages on the longest path that speech really takes to a listener, with both ends.
pub fn chain_to(routing: Routing, listener: Language) -> List<Language> {
  sources = routing.channel(listener).map(post => post.from)
  furthest = sources.max_by(source => routing.steps_to(source) else 0) else return [listener]
  chain_to(routing, furthest) + [listener]
}
