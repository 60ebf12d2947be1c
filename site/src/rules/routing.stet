// Who interprets what at one moment, which is while one language has the floor. The rules for a
// moment are claims on Routing, so nothing that's built on one can break them.
import ./interpreter { Interpreter, can_carry }
import ./language { Language }

// How many times speech may be handed from one interpreter to another. With none, it's direct.
pub type Relays = Int where 0 <= it <= 2

// One interpreter's job. Everyone who works into the same language takes turns at it, and `step` is
// the most interpreters that speech passes through on its way into that language.
pub data Post { person: Interpreter, from: Language, to: Language, step: Int }

pub type Routing {
  pub readonly team: List<Interpreter>,
  pub readonly floor: Language,
  pub readonly relays: Relays,
  pub readonly posts: List<Post>,
}
  // Nobody is counted for two outputs, whether they're working or resting as someone's relief.
  claim every later in 0..@posts.size {
    every earlier in 0..later { @posts[earlier].person.id != @posts[later].person.id }
  }
  // Everyone is on the team, and works in a direction that's listed for them.
  claim every post in @posts {
    @team.has(post.person)
      and any listed in post.person.directions { listed.from == post.from and listed.to == post.to }
  }
  // Everyone follows the floor or an earlier output, whichever partner is giving that output.
  claim every post in @posts {
    post.from == @floor
      or ((any source in @posts { source.to == post.from })
        and every source in @posts { source.to != post.from or source.step < post.step })
  }
  claim every post in @posts { post.to != @floor and 1 <= post.step <= @relays + 1 }

// Returns none if these posts break a rule.
pub fn Routing.checked(
  team: [Interpreter],
  floor: Language,
  relays: Relays,
  posts: [Post],
) -> Routing? {
  claim if result is some(routing) {
    routing.team == team
      and routing.floor == floor
      and routing.relays == relays
      and routing.posts == posts
  }

  for index, post in posts {
    if posts[..index].any(other => other.person.id == post.person.id) { return none }
    if not team.has(post.person) or not post.person.works(post.from, post.to) { return none }
    if post.to == floor or not 1 <= post.step <= relays + 1 { return none }
    if post.from != floor and not has_earlier_source(posts, post) { return none }
  }

  Routing { team, floor, relays, posts }
}

fn has_earlier_source(posts: [Post], post: Post) -> Bool {
  posts.any(source => source.to == post.from)
    and posts.all(source => source.to != post.from or source.step < post.step)
}

// Whether people who use this language can follow the floor.
pub fn Routing.reaches(self, language: Language) -> Bool {
  claim if result { can_carry(@team, @floor, language, @relays + 1) }

  // It isn't enough that someone could give it. They have to be posted to it, and so to nothing
  // else.
  claim result == (language == @floor or any post in @posts { post.to == language })

  language == @floor or @posts.any(post => post.to == language)
}

// The interpreters who take turns at working into a language.
pub fn Routing.channel(self, language: Language) -> List<Post> {
  @posts.filter(post => post.to == language)
}

// How many interpreters stand between the floor and a language, or none if it isn't reached.
pub fn Routing.steps_to(self, language: Language) -> Int? {
  claim (result is not none) == @reaches(language)

  // A path is never shown as shorter than it is, whichever partner is working.
  claim if result is some(steps) {
    can_carry(@team, @floor, language, steps)
      and steps <= @relays + 1
      and every post in @posts { post.to != language or post.step <= steps }
  }

  if language == @floor { return 0 }
  prove every post in @posts {
    every steps in post.step..=3 { can_carry(@team, @floor, post.to, steps) }
  }

  @channel(language).map(post => post.step).max()
}

pub spec fn Routing.has_long_relay_to(self, language: Language) -> Bool {
  any post in @posts { post.to == language and post.step >= 3 }
}

pub spec fn Routing.has_relief_for(self, post: Post) -> Bool {
  any other in @posts { other.to == post.to and other.person.id != post.person.id }
}

pub fn Routing.post_of(self, person_id: Int) -> Post? {
  claim every post in @posts { (post.person.id == person_id) == (result == post) }

  @posts.first_where(post => post.person.id == person_id)
}

// Whoever relieves the interpreter at this post.
pub fn Routing.partner_of(self, post: Post) -> Interpreter? {
  claim if result is some(partner) {
    partner.id != post.person.id
      and any other in @posts { other.person == partner and other.to == post.to }
  }

  claim (result is none)
    == @posts.all(other => other.to != post.to or other.person.id == post.person.id)

  partner =
    try @posts.first_where(other => other.to == post.to and other.person.id != post.person.id)
  partner.person
}
