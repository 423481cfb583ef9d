import ./drawing/layout { lay_out }
import ./drawing/map { TreasureMap }
import ./rules/example { example }
import ./rules/ground { Ground }
import ./rules/hunt { Hunt }

var sketch = example()

live hunt = Hunt(@sketch, Ground(@sketch.loops))

view Page() {
  <main>
    <TreasureMap
      hunt={@hunt}
      marks={@sketch.marks}
      title="The Lost Gold of Captain Crumb"
      shows_answer={true}
      layout={lay_out(@hunt, @sketch.marks, Ground(@sketch.loops))}
      serial={0}
    />
  </main>
}
