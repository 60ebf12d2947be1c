// The frame around every screen.
import icons { Icon }
import router
import widgets/dialog
import widgets/shortcuts
import widgets/toasts
import widgets/tooltips
import ../plan
import ./toolbar { Toolbar }
import ./unread_message { UnreadMessage }

type Shortcut = undo | redo

const commands = [
  shortcuts.Command { id: Shortcut.undo, label: "Undo", keys: "mod+z" },
  shortcuts.Command { id: Shortcut.redo, label: "Redo", keys: "mod+shift+z" },
]

pub view Layout(children: view()) {
  var listener = shortcuts.Listener()
  live section = router.segments().first() else ""

  <div
    class="shell"
    on.keydown={match @listener.press(event, commands) {
      some(:undo) => plan.step_back()
      some(:redo) => plan.step_forward()
      none => {}
    }}
  >
    <header>
      <a class="brand" href="/"><Icon name={icons.languages}/>"Hearing Interpreter Teams"</a>
      <nav>
        <a href="/" aria-current={if @section is "" | "hearings" { "page" }}>
          <Icon name={icons.route}/>
          "Tour"
        </a>
        <a href="/interpreters" aria-current={if @section == "interpreters" { "page" }}>
          <Icon name={icons.users}/>
          "Interpreters"
        </a>
        <a href="/sheets" aria-current={if @section == "sheets" { "page" }}>
          <Icon name={icons.clipboard_list}/>
          "Team sheets"
        </a>
        <a href="/notice" aria-current={if @section == "notice" { "page" }}>
          <Icon name={icons.megaphone}/>
          "Notice"
        </a>
      </nav>
      <Toolbar/>
    </header>
    <main class="flow">
      <UnreadMessage/>
      children()
    </main>
    <dialog.ConfirmDialog/>
    <toasts.ToastList/>
    <tooltips.Tooltips/>
  </div>
}
