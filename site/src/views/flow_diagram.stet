// How speech travels from the floor to each language, and through whom.
import icons { Icon }
import ../drawing/flow { Arrow, Flow, Node }
import ../rules/language { Language }
import ../rules/link { chain_to }
import ../rules/routing { Routing }

// The boxes are HTML, so that their text stays readable at any width. They and the arrows are
// placed across in percent, and down in pixels.
const row_height = 88.0
const gutter = 7.0

// The path to `listener` stands out, unless that's the floor's own language.
pub view FlowDiagram(routing: Routing, listeners: List<Language>, listener: Language) {
  live tree = flow.lay_out(routing, listeners)
  live lit: List<Language> = if listener == routing.floor {
    Language.all
  } else {
    [routing.floor] + chain_to(routing, listener)
  }

  live height = F64(@tree.rows) * row_height

  <div class="scroller">
    <div class="flow-chart" style.height="{@height}px" style.min-width="{@tree.columns * 6}rem">
      <svg viewBox="0 0 100 {@height}" preserveAspectRatio="none" aria-hidden="true">
        for arrow in @tree.arrows key (arrow.from.language, arrow.to.language) {
          <path
            d={curve(@tree, arrow)}
            data-language={arrow.from.language}
            class.faded={not @lit.has(arrow.from.language) or not @lit.has(arrow.to.language)}
          />
        }
      </svg>
      for node in @tree.nodes key node.language {
        <div
          class="node"
          class.unreached={not routing.reaches(node.language)}
          class.faded={not @lit.has(node.language)}
          class.floor={node.column == 0}
          data-language={node.language}
          style.left="{left(@tree, node)}%"
          style.width="{box_width(@tree)}%"
          style.top="{middle(node)}px"
        >
          <NodeText
            routing={routing}
            language={node.language}
            is_listed={listeners.has(node.language)}
          />
        </div>
      }
    </div>
  </div>
}

view NodeText(routing: Routing, language: Language, is_listed: Bool) {
  posts = routing.channel(language)
  is_split = posts.any(post => post.from != posts[0].from)

  <strong>
    <Icon name={icon_for(routing, language)}/>
    {language.short}
    if not is_listed { <small>" for relay"</small> }
  </strong>
  if language == routing.floor {
    <span>"has the floor"</span>
  } else if posts.is_empty() {
    <span>"Not reached"</span>
  }
  for post in posts key post.person.id {
    <span>
      {post.person.name} if is_split { ", from {post.from.short}" }
    </span>
  }
  if posts.size == 1 { <span class="alone">"No relief"</span> }
}

fn icon_for(routing: Routing, language: Language) -> icons.Drawing {
  if not routing.reaches(language) { return icons.x }
  if language == :sign { return icons.hand }
  if language == routing.floor { icons.mic } else { icons.headphones }
}

fn box_width(tree: Flow) -> F64 {
  min(36.0, (100.0 - gutter * F64(tree.columns - 1)) / F64(tree.columns))
}

fn left(tree: Flow, node: Node) -> F64 {
  (100.0 - box_width(tree)) * F64(node.column) / F64(tree.columns - 1)
}

fn middle(node: Node) -> F64 { (node.row + 0.5) * row_height }

// An arrow that skips a column dips, to pass under the box that's in its way.
fn curve(tree: Flow, arrow: Arrow) -> Text {
  (start, end) = (left(tree, arrow.from) + box_width(tree), left(tree, arrow.to))
  (from_y, to_y) = (middle(arrow.from), middle(arrow.to))
  bend = min((end - start) / 2.0, 14.0)
  dip = if arrow.to.column - arrow.from.column > 1 { row_height * 0.65 } else { 0.0 }
  "M {start} {from_y} C {start + bend} {from_y + dip} {end - bend} {to_y + dip} {end} {to_y}"
}
