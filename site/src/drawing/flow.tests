import ../rules/samples { team_of }
import ../rules/search

fn flow_of(skills: [Str], listeners: [Language]) -> Flow {
  lay_out(search.route(team_of(skills), :zulu, listeners, 1), listeners)
}

test "a relay sits midway between its listeners, and whoever is left out comes last" {
  flow = flow_of(["zulu>english", "english>sign", "english>venda"], [:sign, :xhosa, :venda])
  expect flow.nodes.map(node => (node.language, node.column, node.row)) == [
    (:zulu, 0, 0.5),
    (:english, 1, 0.5),
    (:venda, 2, 0.0),
    (:sign, 2, 1.0),
    (:xhosa, 2, 2.0),
  ]
  expect flow.arrows.size == 3 and (flow.columns, flow.rows) == (3, 3)
}

test "partners who follow different sources each have an arrow" {
  flow = flow_of(["zulu>english", "english>sign", "zulu>sign"], [:english, :sign])
  expect flow.arrows.filter(it => it.to.language == :sign).map(it => it.from.language).size == 2
}

test "with no team, the listeners stand beside the floor" {
  flow = flow_of([], [:sign])
  expect flow.nodes.map(node => (node.column, node.row)) == [(0, 0.0), (1, 0.0)] and flow.rows == 1
  expect flow_of([], []).rows == 1
}
