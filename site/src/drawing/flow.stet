// Lays out one routing as a tree that grows from left to right, with a column for each step.
import ../rules/language { Language }
import ../rules/link { chain_to }
import ../rules/routing { Routing }

// A row may be a fraction, since a language sits midway between those that follow it.
pub data Node { language: Language, column: Int, row: F64 }

pub data Arrow { from: Node, to: Node }

pub data Flow { nodes: List<Node>, arrows: List<Arrow>, columns: Int, rows: Int }

// The listeners who aren't reached come last, with no arrow.
pub fn lay_out(routing: Routing, listeners: [Language]) -> Flow {
  var nodes = List<Node>(), rows = 0
  _ = place(routing, routing.floor, 0, edit nodes, edit rows)

  last_column = max(1, nodes.map(node => node.column).max() else 0)
  if nodes.size == 1 and listeners.any(language => not routing.reaches(language)) { rows = 0 }
  for language in listeners.filter(it => not routing.reaches(it)) {
    nodes.push(Node { language, column: last_column, row: F64(rows) })
    rows += 1
  }

  var arrows = List<Arrow>()
  for to in nodes {
    for from in nodes {
      if routing.channel(to.language).any(post => post.from == from.language) {
        arrows.push(Arrow { from, to })
      }
    }
  }

  nodes.sort_by(node => node.column)
  Flow { nodes, arrows, columns: last_column + 1, rows }
}

// Places a language and all that hang from it, and returns its row.
fn place(
  routing: Routing,
  language: Language,
  column: Int,
  edit nodes: List<Node>,
  edit rows_used: Int,
) -> F64 {
  var rows = List<F64>()
  for follower in followers(routing, language) {
    rows.push(place(routing, follower, column + 1, edit nodes, edit rows_used))
  }

  if rows.is_empty() {
    rows.push(F64(rows_used))
    rows_used += 1
  }

  row = (rows[0] + rows[rows.size - 1]) / 2.0
  nodes.push(Node { language, column, row })
  row
}

// Where partners follow different sources, their language hangs from the further one.
fn followers(routing: Routing, source: Language) -> List<Language> {
  outputs = Set.of(routing.posts.map(post => post.to))
  var found = List<Language>()
  for output in outputs {
    if chain_to(routing, output).reversed().get(1) == source { found.push(output) }
  }

  found
}
