import ./samples { directions, hearing_in, team_of }
import ./search
import ./travel { timing_of }

type Few = english | zulu | sign

test "the arrows on a sheet say just the directions that are listed" (pairs: List<(Few, Few)>) {
  listed =
    directions(pairs.filter(((a, b)) => a != b).map(((a, b)) => "{a.name}>{b.name}").join(" "))
  lines = skills(listed)
  for from in Language.all {
    for to in Language.all {
      (a, b) = (from.short, to.short)
      saying_so =
        lines.count(line => line == "{a} → {b}" or line == "{a} ⇄ {b}" or line == "{b} ⇄ {a}")
      expect saying_so == if listed.any(it => it.from == from and it.to == to) { 1 } else { 0 }
    }
  }
}

test "a path that's long, or that nobody is free for, says so" {
  team = team_of(["tsonga>sepedi tsonga>venda", "sepedi>english", "english>sign"])
  routing = search.route(team, :tsonga, [:sign, :venda], 2)
  expect path(routing, :sign)
    == "Xitsonga → Sepedi → English → SASL, through three interpreters in a row."
  expect path(routing, :venda)
    == "Xitsonga doesn't reach Tshivenda. Someone would have to give two outputs at once."
}

test "hearings that overlap, share a town or leave no time to travel are each told apart" {
  morning = hearing_in("Giyani", 1, "9-12")
  expect trip_time(timing_of(morning, hearing_in("Giyani", 1, "11-15"), [])) == "These two overlap"
  expect trip_time(timing_of(morning, hearing_in("Giyani", 1, "12-15"), [])) == "Same town"
  expect obstacle(morning, timing_of(morning, hearing_in("Elim", 1, "13-15"), []))
    == "There's no time to travel from Giyani"
}
