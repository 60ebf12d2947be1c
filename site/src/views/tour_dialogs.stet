// The dialogs for naming a tour, starting one and opening one from a file.
import json
import router
import uploads
import widgets/dialog
import ../plan
import ../rules/spelling { tidy }
import ../rules/tour { Tour }

pub view RenameDialog(on.close) {
  var name = plan.tour.name

  fn submit() {
    plan.rename(tidy(@name))
    on.close()
  }

  <dialog.AlertDialog aria-label="Rename the tour" on.close={on.close()}>
    <h2>"Rename the tour"</h2>
    <form on.submit={submit()}>
      <label>"Name of the tour" <input value={edit @name} autofocus/></label>
      <footer>
        <button type="button" on.click={on.close()}>"Cancel"</button>
        <button class="primary" disabled={tidy(@name).is_empty()}>"Rename"</button>
      </footer>
    </form>
  </dialog.AlertDialog>
}

pub view NewTourDialog(on.close) {
  var name = ""
  var keeps_roster = not plan.is_example
  var keeps_times = false

  fn submit() {
    plan.start_over(tidy(@name), @keeps_roster, @keeps_times)
    on.close()
    router.push("/")
  }

  <dialog.AlertDialog aria-label="Start a new tour" on.close={on.close()}>
    <h2>"Start a new tour"</h2>
    <form on.submit={submit()}>
      <p class="muted">"It replaces the one that's open. To keep that, save it to a file first."</p>
      <label>"Name of the tour" <input value={edit @name} autofocus/></label>
      <label>
        <input type="checkbox" checked={edit @keeps_roster}/>"Keep the roster of interpreters"
      </label>
      <label>
        <input type="checkbox" checked={edit @keeps_times}/>
        "Keep the travel times that were entered"
      </label>
      <footer>
        <button type="button" on.click={on.close()}>"Cancel"</button>
        <button class="primary" disabled={tidy(@name).is_empty()}>"Start"</button>
      </footer>
    </form>
  </dialog.AlertDialog>
}

pub view OpenDialog(on.close) {
  var has_failed = false

  action open(files: List<File>) {
    skip if running

    file = files.first() else return
    text = await Files.read_text(file)
    if text is some(saved) and json.try_decode<Tour>(saved) is some(opened) {
      plan.replace_with(opened)
      router.push("/")
      await on.close()
    } else {
      @has_failed = true
    }
  }

  <dialog.Dialog aria-label="Open a tour" on.close={on.close()}>
    <h2>"Open a tour"</h2>
    <uploads.DropZone class="empty" on.files={open(value)}>
      <p>"Drop a file that was saved from this page. It replaces the tour that's open."</p>
      <uploads.FileButton accept=".json" multiple={false} on.files={open(value)}>
        "Choose a file"
      </uploads.FileButton>
    </uploads.DropZone>
    if @has_failed {
      <p class="alert danger" role="alert">
        "That file isn't a tour, or is damaged. Nothing has changed."
      </p>
    }
    <footer><button on.click={on.close()}>"Cancel"</button></footer>
  </dialog.Dialog>
}
