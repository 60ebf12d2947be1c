// The buttons that are at the top of every screen.
import browser
import icons { Icon }
import json
import router
import widgets/dialog
import widgets/menus
import ../example
import ../plan
import ./tour_dialogs { NewTourDialog, OpenDialog, RenameDialog }

type Chore = renaming | starting | opening

fn download() {
  Files.download(File([json.pretty(json.encode(plan.tour))], "{plan.tour.name}.json"))
}

action load_example() {
  skip if running

  detail = "It replaces the tour that's open. To keep that, save it to a file first."
  if await dialog.confirm("Load the example?", detail: detail, accept: "Load it") {
    plan.replace_with(example.tour())
    router.push("/")
  }
}

pub view Toolbar() {
  var chore: Chore? = none

  <div class="row toolbar">
    <button
      class="ghost icon"
      aria-label="Undo"
      data-tip="Undo"
      disabled={not plan.can_undo}
      on.click={plan.step_back()}
    >
      <Icon name={icons.undo_2}/>
    </button>
    <button
      class="ghost icon"
      aria-label="Redo"
      data-tip="Redo"
      disabled={not plan.can_redo}
      on.click={plan.step_forward()}
    >
      <Icon name={icons.redo_2}/>
    </button>
    <menus.Menu class="ghost" aria-label="File">
      view label() {
        <Icon name={icons.folder}/><span class="wide-only">"File"</span>
      }
      <menus.MenuItem on.click={@chore = :renaming}>"Rename the tour…"</menus.MenuItem>
      <menus.MenuItem on.click={@chore = :starting}>"Start a new tour…"</menus.MenuItem>
      <menus.MenuItem on.click={download()}>"Save to a file"</menus.MenuItem>
      <menus.MenuItem on.click={@chore = :opening}>"Open a file…"</menus.MenuItem>
      <menus.MenuItem on.click={load_example()}>"Load the example…"</menus.MenuItem>
    </menus.Menu>
  </div>
  match @chore {
    some(:renaming) => <RenameDialog on.close={@chore = none}/>
    some(:starting) => <NewTourDialog on.close={@chore = none}/>
    some(:opening) => <OpenDialog on.close={@chore = none}/>
    none => {}
  }
}
