// Who can follow whom at one hearing, and so which languages it may advertise.
import ./interpreter { Interpreter, can_carry }
import ./language { Language }
import ./link { link }
import ./routing { Relays, Routing }
import ./search

// There's a routing for each language that can have the floor, since only one has it at a time.
pub type Coverage { pub readonly from_chair: Routing, pub readonly from_public: List<Routing> }
  claim every routing in @from_public {
    routing.team == @from_chair.team and routing.relays == @from_chair.relays
  }

// `needs` are the town's languages. If the team can't serve them all, the first ones are
// advertised.
pub fn cover(team: [Interpreter], chair: Language, needs: [Language], relays: Relays) -> Coverage {
  claim result.from_chair.team == team and result.from_chair.relays == relays
  claim result.from_chair.floor == chair
  claim result.is_for(needs)

  // Whoever of the public is speaking, the search is asked to reach the chair before anyone else.
  claim before search.route(_, floor, listeners, _) { floor == chair or listeners.first() == chair }

  public = Set.of(needs).keys().filter(language => language != chair)

  // An interpreter is better spent on a language that can answer the chair than on one that can't.
  answering = public.filter(floor => search.can_reach(team, floor, chair, relays))
  from_chair = search.route(team, chair, public.sorted_by(it => not answering.has(it)), relays)

  // People were invited in the advertised languages, so the others get only whoever is left.
  advertised = answering.filter(language => from_chair.reaches(language))
  listeners = [chair] + public.sorted_by(it => not advertised.has(it))
  from_public = public.map(floor => search.route(team, floor, listeners, relays))
  Coverage { from_chair, from_public }
}

// Each of the town's languages gets the floor, and no other does.
pub spec fn Coverage.is_for(self, needs: [Language]) -> Bool {
  (every routing in @from_public {
    needs.has(routing.floor) and routing.floor != @from_chair.floor
  })
    and every language in needs {
      language == @from_chair.floor or any routing in @from_public { routing.floor == language }
    }
}

// The people that it was worked out for, who are the same whoever has the floor.
pub fn Coverage.team(self) -> [Interpreter] { @from_chair.team }

pub fn Coverage.chair(self) -> Language { @from_chair.floor }

pub fn Coverage.routings(self) -> List<Routing> { [@from_chair] + @from_public }

// The chair's language, and then the town's.
pub fn Coverage.languages(self) -> List<Language> { @routings().map(routing => routing.floor) }

pub fn Coverage.routing(self, floor: Language) -> Routing? {
  @routings().first_where(routing => routing.floor == floor)
}

pub fn Coverage.advertised(self) -> List<Language> {
  spec team = @from_chair.team
  spec steps = @from_chair.relays + 1

  // Nobody is invited in a language in which they couldn't both follow the chair and be followed.
  claim every language in result {
    can_carry(team, @chair(), language, steps) and can_carry(team, language, @chair(), steps)
  }

  // The chair reaches all of them at the same moment, so they don't share an interpreter.
  claim every language in result { @from_chair.reaches(language) }

  // Each reaches the chair by a routing of its own, in which nobody is used twice.
  claim every language in result {
    language == @chair()
      or any routing in @from_public { routing.floor == language and routing.reaches(@chair()) }
  }

  // Nothing is held back that the routings carry both ways.
  claim result.has(@chair())
  claim every routing in @from_public {
    if routing.reaches(@chair()) and @from_chair.reaches(routing.floor) {
      result.has(routing.floor)
    }
  }

  var languages: List<Language> = [@chair()]
  for routing in @from_public {
    if routing.reaches(@chair()) and @from_chair.reaches(routing.floor) {
      languages.push(routing.floor)
    }
  }

  languages
}

// The town's languages that mustn't be advertised.
pub fn Coverage.withheld(self) -> List<Language> {
  // A language that's left off the notice is never left off in silence.
  claim every routing in @from_public {
    result.has(routing.floor) != @advertised().has(routing.floor)
  }

  advertised = @advertised()
  @languages().filter(language => not advertised.has(language))
}

pub spec fn Coverage.carries_every_path(self) -> Bool {
  every speaker in [@from_chair] + @from_public {
    every listener in [@from_chair] + @from_public { speaker.reaches(listener.floor) }
  }
}

// Nobody listens through a long relay, and nobody works alone.
pub spec fn Coverage.is_comfortable(self) -> Bool {
  every speaker in [@from_chair] + @from_public {
    (every listener in [@from_chair] + @from_public {
      not speaker.has_long_relay_to(listener.floor)
    }) and every post in speaker.posts { speaker.has_relief_for(post) }
  }
}

// A path is one language's speakers being followed by another's.
pub fn Coverage.paths_needed(self) -> Int { @from_public.size * (@from_public.size + 1) }

pub fn Coverage.paths_carried(self) -> Int {
  languages = @languages()
  @routings().sum(routing => languages.count(to => to != routing.floor and routing.reaches(to)))
}

pub fn Coverage.long_relays(self) -> Int {
  languages = @languages()
  @routings().sum(routing => languages.count(to => link(routing, to) == :long_relay))
}

// The jobs that have no relief, counted once for each language that can have the floor.
pub fn Coverage.lone_jobs(self) -> Int {
  @routings().sum(routing => routing.posts.count(post => routing.partner_of(post) is none))
}
