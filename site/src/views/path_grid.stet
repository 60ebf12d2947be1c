// A square of every speaker against every listener, with how each path is carried.
import icons { Icon }
import ../rules/coverage { Coverage }
import ../rules/language { Language }
import ../rules/link { Link, chain_to, link }
import ../rules/routing { Routing }
import ../rules/wording

// A path whose two ends are the same stands for all of that speaker's paths.
pub data Path { speaker: Language, listener: Language }

pub view PathGrid(coverage: Coverage, chosen: Path, on.choose: Path) {
  <div class="scroller">
    <table
      class="paths"
      aria-label="Paths between languages"
      style.min-width="{6 + coverage.languages().size * 2}rem"
    >
      <thead>
        <tr>
          <td class="corner"><span>"Listening →"</span><span>"Speaking ↓"</span></td>
          for listener in coverage.languages() {
            <th scope="col"><div><span>{listener.short}</span></div></th>
          }
        </tr>
      </thead>
      <tbody>
        for routing in coverage.routings() key routing.floor {
          <tr class.chosen={routing.floor == chosen.speaker}>
            <th scope="row">
              <span class="language" data-language={routing.floor}>{routing.floor.short}</span>
            </th>
            for listener in coverage.languages() {
              path = Path { speaker: routing.floor, listener }
              <td>
                <Cell
                  routing={routing}
                  listener={listener}
                  aria-pressed={path == chosen}
                  on.click={on.choose(path)}
                />
              </td>
            }
          </tr>
        }
      </tbody>
    </table>
  </div>
  <ul class="legend" aria-hidden="true">
    <li class="direct"><Icon name={icon_for(:direct)}/>"One interpreter"</li>
    <li class="relay"><Icon name={icon_for(:relay)}/>"Two in a row"</li>
    <li class="long"><Icon name={icon_for(:long_relay)}/>"Three in a row"</li>
    <li class="broken"><Icon name={icon_for(:missing)}/>"Not carried"</li>
  </ul>
}

table Mark   | label: Str    | tone: Literal {
  floor      | "Floor"       | "same"
  direct     | "Direct"      | "direct"
  relay      | "Relay"       | "relay"
  long_relay | "Long relay"  | "long"
  missing    | "No path"     | "broken"
  too_long   | "Too long"    | "broken"
  busy       | "No one free" | "broken"
}

table mark_for(found: Link) -> Mark {
  :same                 => :floor
  :direct               => :direct
  :relay                => :relay
  :long_relay           => :long_relay
  :broken(:missing)     => :missing
  :broken(:too_long(_)) => :too_long
  :broken(:busy)        => :busy
}

fn icon_for(mark: Mark) -> icons.Drawing {
  match mark {
    :floor => icons.mic
    :direct => icons.check
    :relay => icons.chevrons_right
    :long_relay => icons.triangle_alert
    :missing | :too_long | :busy => icons.x
  }
}

view Cell(routing: Routing, listener: Language, ...button) {
  mark = mark_for(link(routing, listener))

  <button
    class="plain cell {mark.tone}"
    aria-label="{routing.floor.short} to {listener.short}: {mark.label}"
    ...
  >
    <strong>
      <Icon name={icon_for(mark)}/>
      <span>{mark.label}</span>
    </strong>
    if mark is :relay | :long_relay {
      <small>{wording.via(chain_to(routing, listener))}</small>
    }
  </button>
}
