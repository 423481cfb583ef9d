// The map, with a clear sheet over it that takes the pen. They're apart so that the map isn't
// painted again at each move.
import ../desk
import ../drawing/ink { line_through, moved_to }
import ../drawing/parchment { on_paper, size, view_box }
import ../drawing/stamps { Marks }
import ../rules/pen { Gesture }
import ../rules/sketch { Dot, nearest_dot }
import ../rules/vector { Vector, units_per_pace }
import ../sheets/sheets { MapSheet }

// What's holding the pen down.
type Hand = pointer(id: Int) | keyboard

pub view Board() {
  var held: (Hand, Gesture)? = none

  // Where the arrow keys have moved the pen to.
  var nib = nearest_dot((size / 2.0).point())

  fn press(hand: Hand, dot: Dot) { @held = (hand, Gesture { tool: desk.tool, dots: [dot] }) }

  fn drag(hand: Hand, dot: Dot) {
    if edit @held is some((holder, gesture)) and holder == hand { gesture.move_to(dot) }
  }

  fn lift(hand: Hand) {
    (holder, gesture) = copy @held else return
    if holder != hand { return }
    @held = none
    desk.finish(gesture)
  }

  fn steer(event: KeyEvent) {
    if event.key is " " | "Enter" {
      event.prevent_default()
      if event.repeat { return }
      if @held is none { press(:keyboard, @nib) } else { lift(:keyboard) }
    } else if arrow(event.key) is some(way) {
      event.prevent_default()
      stride = units_per_pace * if event.shift { 5.0 } else { 1.0 }
      @nib = nearest_dot((Vector.of(@nib) + way * stride).point())
      drag(:keyboard, @nib)
    }
  }

  <div class="board">
    <MapSheet shows_answer={true} serial={0}/>
    <svg
      class="overlay"
      viewBox={view_box}
      tabindex="0"
      role="application"
      aria-label="Drawing board"
      aria-description="The arrow keys move the pen, and Space puts it down or lifts it."
      on.pointerdown={
        // A second finger, or a resting palm, doesn't take the pen from the first.
        is_taken = @held is some((:pointer(id), _)) and id != event.id
        if event.button == 0 and not is_taken { press(:pointer(event.id), dot_under(event)) }
      }
      on.pointermove={drag(:pointer(event.id), dot_under(event))}
      on.pointerup={
        drag(:pointer(event.id), dot_under(event))
        lift(:pointer(event.id))
      }
      on.pointercancel={if @held is some((:pointer(id), _)) and id == event.id { @held = none }}
      on.keydown={if event.key == "Escape" { @held = none } else { steer(event) }}
      on.blur={@held = none}
    >
      if desk.hunt.trail() is none {
        <path class="loose-stroke" d={line_through(desk.sketch.stroke.map(Vector.of))}/>
      }
      if desk.spotlight is some(spotlight) { <Glow spotlight={spotlight}/> }
      if @held is some((_, gesture)) { <WetInk gesture={gesture}/> }
      <path class="nib" transform={moved_to(Vector.of(@nib))} d="M-14 0H-4M4 0H14M0 -14V-4M0 4V14"/>
    </svg>
    if desk.hunt.shores.is_empty() and @held is none {
      <p class="invitation">"Nothing but open sea." <br/> "Draw a loop to raise an island."</p>
    }
  </div>
}

// The pen stops at the edge of the sheet, though the pointer may go on.
fn dot_under(event: PointerEvent) -> Dot { nearest_dot(on_paper(event).point()) }

table arrow(key: Str) -> Vector? {
  "ArrowLeft"  => Vector { x: -1.0 }
  "ArrowRight" => Vector { x: 1.0 }
  "ArrowUp"    => Vector { y: -1.0 }
  "ArrowDown"  => Vector { y: 1.0 }
  else         => none
}

view Glow(spotlight: desk.Spotlight) {
  match spotlight {
    :place(index) => if desk.hunt.places.get(index) is some(place) {
      <path
        class="glow wide"
        d={place.spots.map(spot => line_through([Vector.of(spot)]) + "h0").join("")}
      />
    }
    :leg(index) => if desk.hunt.trail()?.legs.get(index) is some(leg) {
      <path class="glow" d={line_through([Vector.of(leg.from), Vector.of(leg.to())])}/>
    }
  }
}

// A gesture that isn't finished yet.
view WetInk(gesture: Gesture) {
  live line = line_through(gesture.dots.map(Vector.of))

  <g class="wet-ink">
    match gesture.tool {
      :island => <path class="new-land" d={@line}/>
      :water => <path class="new-water" d={@line}/>
      :keep_out => <path class="new-patch" d="{@line}Z"/>
      :trail => <path class="loose-stroke" d={@line}/>
      :eraser => <path class="rubbing" d="{@line}h0"/>
      :stamp(stamp) => <Marks
        marks={gesture.dabs(stamp, desk.sketch, desk.ground, desk.hunt) catch _ { [] }}
      />
    }
  </g>
}
