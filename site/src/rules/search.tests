import random
import ./interpreter { Direction }
import ./model { best_score, longest_path, random_team, score }
import ./samples { team_of }

fn posts_of(skills: [Str], floor: Language, listeners: [Language], relays: Relays) -> List<Text> {
  routing = route(team_of(skills), floor, listeners, relays)
  routing.posts.map(post => "{post.person.name} {post.from.name}>{post.to.name}").sorted()
}

test "a direction doesn't imply its reverse" {
  expect posts_of(["zulu>english"], :zulu, [:english], 1) == ["A zulu>english"]
  expect posts_of(["zulu>english"], :english, [:zulu], 1) == []
}

test "someone with two outputs gives the one that's listed first" {
  skills = ["english>zulu english>xhosa"]
  expect posts_of(skills, :english, [:xhosa, :zulu], 1) == ["A english>xhosa"]
  expect posts_of(skills, :english, [:zulu, :xhosa], 1) == ["A english>zulu"]
}

test "a versatile interpreter leaves the easy job to someone else" {
  skills = ["english>zulu english>xhosa", "english>zulu"]
  expect posts_of(skills, :english, [:zulu, :xhosa], 0) == ["A english>xhosa", "B english>zulu"]
}

test "a relay can go through a language that nobody asked for, but needs two people" {
  expect posts_of(["zulu>english", "english>sign"], :zulu, [:sign], 1)
    == ["A zulu>english", "B english>sign"]
  expect posts_of(["zulu>english", "english>sign"], :zulu, [:sign], 0) == []
  expect posts_of(["zulu>english english>sign"], :zulu, [:sign], 2) == []
}

test "a path through three interpreters needs two relays to be allowed" {
  skills = ["tsonga>sepedi", "sepedi>english", "english>sign"]
  expect posts_of(skills, :tsonga, [:sign], 1) == []
  expect route(team_of(skills), :tsonga, [:sign], 2).steps_to(:sign) == 3
}

test "nobody rests as relief while a language goes unheard" {
  skills = ["english>zulu", "english>zulu english>xhosa"]
  expect posts_of(skills, :english, [:zulu], 1) == ["A english>zulu", "B english>zulu"]
  expect posts_of(skills, :english, [:zulu, :xhosa], 1) == ["A english>zulu", "B english>xhosa"]
}

test "partners may follow different sources, and the longer path is the one that counts" {
  team = team_of(["afrikaans>english", "afrikaans>zulu", "english>zulu"])
  routing = route(team, :afrikaans, [:english, :zulu], 1)
  expect routing.channel(:zulu).size == 2 and routing.steps_to(:zulu) == 2
}

test "a whole roster of people who can do anything is shared out" {
  every_way = Language.all.flat_map(from => {
    Language.all.filter(to => to != from).map(to => Direction { from, to })
  })

  team = List.filled_by(20, id => Interpreter { id, name: "", directions: every_way })
  routing = route(team, :english, Language.all, 2)
  expect routing.posts.size == 20 and routing.posts.all(post => post.step == 1)
  expect Language.all.all(language => routing.reaches(language))
}

test "no way of using a small team is better than the one that's found" (
  seed: u64,
  relays: Relays,
) {
  var rng = random.new(seed)
  team = random_team(edit rng, 6, 5, 3)
  var wanted: List<Language> = Language.all[1..5]
  rng.shuffle(edit wanted)
  wanted.truncate(2 + rng.below(3))

  posts = route(team, :english, wanted, relays).posts
  found = posts.map(post => Direction { from: post.from, to: post.to })
  expect score(found, :english, wanted, relays) == best_score(team, :english, wanted, relays)
  expect can_reach(team, :english, wanted[0], relays) == posts.any(post => post.to == wanted[0])
  for post in posts {
    expect post.step == longest_path(found, :english, post.to, 3)
    expect wanted.has(post.to) or posts.any(other => other.from == post.to)
  }
}

test "a large, tangled team is routed without a hang" {
  size = each(6, 12, 20, 30)
  var rng = random.new(u64(size))
  for most_directions in [3, 8, 20] {
    for _ in 0..10 {
      team = random_team(edit rng, size, Language.all.size, most_directions)
      routing = route(team, :english, Language.all[..8 + rng.below(8)], 2)
      expect routing.reaches(:afrikaans) or not team.any(it => it.works(:english, :afrikaans))
    }
  }
}
