import ./samples { team_of }

test "a path is direct, relayed or long by how many interpreters it takes" {
  team = team_of(["tsonga>sepedi", "sepedi>english", "english>sign"])
  routing = search.route(team, :tsonga, [:sepedi, :english, :sign], 2)
  expect link(routing, :tsonga) == :same and link(routing, :sepedi) == :direct
  expect link(routing, :english) == :relay and link(routing, :sign) == :long_relay
  expect chain_to(routing, :sign) == [:tsonga, :sepedi, :english, :sign]
}

test "a gap says whether the path is missing, too long, or needs someone who's busy" {
  team = team_of(["tsonga>sepedi tsonga>venda", "sepedi>english", "english>sign", "zulu>tsonga"])
  routing = search.route(team, :tsonga, [:sepedi, :venda, :sign, :zulu], 1)
  expect link(routing, :venda) == :broken(:busy)
  expect link(routing, :sign) == :broken(:too_long([:tsonga, :sepedi, :english, :sign]))
  expect link(routing, :zulu) == :broken(:missing)
}

test "a relay that one person would have to take from themselves is a matter of being busy" {
  routing = search.route(team_of(["zulu>english english>sign"]), :zulu, [:sign], 1)
  expect link(routing, :sign) == :broken(:busy)
}
