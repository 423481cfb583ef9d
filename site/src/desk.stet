// The map that's being made, and all that follows from it.
import json { Json }
import storage
import extra/undo
import ./drawing/layout { lay_out }
import ./rules/compass { Compass }
import ./rules/example { example }
import ./rules/ground { Ground }
import ./rules/hunt { Hunt }
import ./rules/pen { Gesture, Slip, Tool }
import ./rules/sketch { Roughness, Sketch }
import ./rules/tags { retag }

// The title is kept apart, so that typing it doesn't work the hunt out again.
data Draft is Json { title: Text = "", sketch: Sketch = Sketch {} }

live saved = storage.slot(
  "treasure-map",
  Draft { title: "The Lost Gold of Captain Crumb", sketch: example() },
  // Undo would otherwise wipe out what another tab has drawn.
  on.outside_change: forget_history(),
)

var history = undo.History<Draft>.new(max_steps: 200)

// A run of changes to one field, such as the letters of a word, is one step to undo.
type Field = title | roughness | name(place: Int)

var last_field: Field? = none

// What's picked out on the map, because the pointer is on it in a list.
pub type Spotlight = leg(Int) | place(Int)

pub var spotlight: Spotlight? = none

pub var tool = Tool.island

// What went wrong with the last gesture, until the next thing is done.
pub var slip: Slip? = none

pub live sketch = @saved.value.sketch
pub live typed_title = @saved.value.title
pub live title = if @typed_title.is_blank() { "A Treasure Map" } else { @typed_title.trim() }

live loops = @sketch.loops
pub live ground = Ground(@loops)

// The parent's names go on last, so that typing one doesn't roughen the coasts again.
live untagged_sketch = Sketch { ..@sketch, tags: [] }
live untagged_hunt = Hunt(@untagged_sketch, @ground)
pub live hunt = @untagged_hunt.with_tags(@sketch.tags, @ground)
pub live layout = lay_out(@hunt, @sketch.marks, @ground)
pub live directions = @hunt.directions()

pub live can_undo = @history.can_undo()
pub live can_redo = @history.can_redo()

fn save(draft: Draft, field: Field? = none) {
  @slip = none
  if draft == @saved.value { return }
  if field is none or field != @last_field { @history.record(@saved.value) }
  @last_field = field
  @saved.set(draft)
}

fn revise(sketch: Sketch, field: Field? = none) {
  save(Draft { ..@saved.value, sketch }, field: field)
}

pub fn retitle(title: Str) { save(Draft { ..@saved.value, title }, field: :title) }

pub fn set_roughness(roughness: Roughness) {
  revise(Sketch { ..@sketch, roughness }, field: :roughness)
}

pub fn set_compass(compass: Compass) { revise(Sketch { ..@sketch, compass }) }
pub fn reshape_coasts() { revise(Sketch { ..@sketch, coast_seed: new_seed() }) }

pub fn reinvent_names() { revise(Sketch { ..@sketch, name_seed: new_seed() }) }

pub fn rename(place: Int, name: Str, was_blank: Bool) {
  tags = retag(@sketch.tags, @hunt.places, place, name, @ground, was_blank: was_blank)
  revise(Sketch { ..@sketch, tags }, field: :name(place))
}

pub fn forget_name(index: Int) {
  var tags = copy @sketch.tags
  tags.remove(index)
  revise(Sketch { ..@sketch, tags })
}

fn new_seed() -> u32 { u32(Random.below(1 << 32)) }

pub fn spotlight_on(spotlight: Spotlight?) { @spotlight = spotlight }

pub fn pick_up(tool: Tool) {
  @tool = tool
  @slip = none
}

pub fn finish(gesture: Gesture) {
  revise(
    gesture.ink_in(@sketch, @ground, @hunt, spots => @layout.subjects_under(spots))
  ) catch slip {
    @slip = slip
  }
}

pub fn start_afresh() {
  save(Draft { sketch: Sketch { coast_seed: new_seed(), name_seed: new_seed() } })
  @tool = :island
}

pub fn step_back() {
  var draft = copy @saved.value
  if @history.undo(edit draft) { restore(draft) }
}

pub fn step_forward() {
  var draft = copy @saved.value
  if @history.redo(edit draft) { restore(draft) }
}

fn forget_history() {
  @history.clear()
  @last_field = none
}

fn restore(draft: Draft) {
  @slip = none
  @last_field = none
  @saved.set(draft)
}
