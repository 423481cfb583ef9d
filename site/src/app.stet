import icons { Icon }
import widgets/shortcuts
import widgets/tabs
import widgets/tooltips
import ./desk
import ./editor/editor { Editor }
import ./play/play { Play }
import ./sheets/preview { DirectionsPreview, MapPreview }
import ./sheets/sheets { Printout }

table Screen | label: Str {
  draw       | "Draw"
  map        | "Map"
  directions | "Directions"
  answer     | "Answer"
  play       | "Play"
}

type Shortcut = undo | redo

var screen = Screen.draw

// These work only while drawing, where their effect can be seen.
live commands: List<shortcuts.Command<Shortcut>> = if @screen != :draw {
  []
} else {
  [
    shortcuts.Command { id: Shortcut.undo, label: "Undo", keys: "mod+z" },
    shortcuts.Command { id: Shortcut.redo, label: "Redo", keys: "mod+shift+z" },
  ]
}

view Page() {
  var listener = shortcuts.Listener()

  <div
    on.keydown={match @listener.press(event, @commands) {
      some(:undo) => desk.step_back()
      some(:redo) => desk.step_forward()
      none => {}
    }}
  >
    <div class="desk dark">
      <Masthead/>
      <main>
        <tabs.Panel id="screens">
          match @screen {
            :draw => <Editor/>
            :map => <MapPreview shows_answer={false}/>
            :directions => <DirectionsPreview/>
            :answer => <MapPreview shows_answer={true}/>
            :play => <Play/>
          }
        </tabs.Panel>
      </main>
      <tooltips.Tooltips/>
    </div>
    <Printout/>
  </div>
}

view Masthead() {
  <header class="masthead">
    <h1>"Treasure Map Ink"</h1>
    <tabs.Tabs
      id="screens"
      aria-label="Screens"
      items={Screen.all}
      selected={@screen}
      on.select={@screen = value}
    >
      view label(choice) { {choice.label} }
    </tabs.Tabs>
    <button class="primary" on.click={Window.print()}>
      <Icon name={icons.printer}/>
      if desk.directions is none { "Print the map" } else { "Print all three" }
    </button>
  </header>
}
