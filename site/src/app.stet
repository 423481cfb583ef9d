import widgets/shortcuts
import widgets/tooltips
import ./desk
import ./editor/editor { Editor }

type Shortcut = undo | redo

const commands = [
  shortcuts.Command { id: Shortcut.undo, label: "Undo", keys: "mod+z" },
  shortcuts.Command { id: Shortcut.redo, label: "Redo", keys: "mod+shift+z" },
]

view Page() {
  var listener = shortcuts.Listener()

  <div
    class="desk dark"
    on.keydown={match @listener.press(event, commands) {
      some(:undo) => desk.step_back()
      some(:redo) => desk.step_forward()
      none => {}
    }}
  >
    <header class="masthead"><h1>"Treasure Map Ink"</h1></header>
    <main><Editor/></main>
    <tooltips.Tooltips/>
  </div>
}
