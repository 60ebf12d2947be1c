import ./samples { team_of }

const team = team_of(["zulu>english english>sign", "english>sign", "english>sign sign>english"])

fn post(who: Int, from: Language, to: Language, step: Int) -> Post {
  Post { person: team[who], from, to, step }
}

fn is_accepted(relays: Relays, posts: [Post]) -> Bool {
  Routing.checked(team, :zulu, relays, posts) is not none
}

test "a relay with a relief partner is accepted" {
  posts = [post(0, :zulu, :english, 1), post(1, :english, :sign, 2), post(2, :english, :sign, 2)]
  routing = Routing.checked(team, :zulu, 1, posts) else panic("it keeps the rules")
  expect routing.reaches(:sign) and routing.reaches(:zulu) and not routing.reaches(:xhosa)
  expect routing.steps_to(:zulu) == 0 and routing.steps_to(:sign) == 2
  expect routing.steps_to(:xhosa) is none
  expect routing.partner_of(posts[0]) is none and routing.partner_of(posts[1]) == team[2]
  expect routing.post_of(2) == posts[2]
}

test "one interpreter can't be both halves of a relay" {
  expect not is_accepted(1, [post(0, :zulu, :english, 1), post(0, :english, :sign, 2)])
}

test "a direction can't be worked in reverse" {
  expect Routing.checked(team, :english, 1, [post(0, :english, :zulu, 1)]) is none
}

test "a relay is refused where none is allowed" {
  expect not is_accepted(0, [post(0, :zulu, :english, 1), post(1, :english, :sign, 2)])
  expect not is_accepted(0, [post(0, :zulu, :english, 1), post(1, :english, :sign, 1)])
}

test "nobody can follow a language that isn't being given, or follow each other in a circle" {
  expect not is_accepted(2, [post(1, :english, :sign, 2)])
  expect not is_accepted(2, [post(1, :english, :sign, 2), post(2, :sign, :english, 3)])
}

test "someone who isn't on the team can't be posted" {
  expect Routing.checked(team[1..], :zulu, 1, [post(0, :zulu, :english, 1)]) is none
}
