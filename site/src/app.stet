import ./drawing/map { TreasureMap }
import ./rules/example { example }
import ./rules/ground { Ground }
import ./rules/hunt { Hunt }

var sketch = example()

live hunt = Hunt(@sketch, Ground(@sketch.loops))

view Page() {
  <main><TreasureMap hunt={@hunt} marks={@sketch.marks} serial={0}/></main>
}
