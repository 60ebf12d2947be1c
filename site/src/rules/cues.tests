import ./coverage { cover }
import ./interpreter { Direction }
import ./samples { team_of }

type Few = english | zulu | sign | swati

// This reads the sheet as an interpreter would, without looking at the routings behind it.
test "a sheet gives nobody two jobs at once, or one that they can't do" (
  people: List<List<(Few, Few)>>,
) {
  skills = people[..min(people.size, 8)].map(pairs => {
    pairs.filter(((a, b)) => a != b).map(((a, b)) => "{a.name}>{b.name}").join(" ")
  })

  team = team_of(skills.map(it => it[..]))
  covered = cover(team, :english, [:zulu, :sign], 2)
  for routing in covered.routings() {
    now = cues(covered).filter(cue => cue.floors.has(routing.floor))
    expect team.all(person => now.count(cue => cue.has(person.id)) <= 1)
    for cue in now {
      for seat in cue.seats {
        expect seat.person.directions.has(Direction {
          from: seat.relay else routing.floor,
          to: cue.into,
        })

        expect seat.relay is none or now.any(other => other.into == seat.relay)
      }
    }

    for language in covered.languages().filter(it => it != routing.floor) {
      expect routing.reaches(language) == now.any(cue => cue.into == language)
    }
  }
}
