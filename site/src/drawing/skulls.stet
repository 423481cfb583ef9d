// Decides where each Keep out patch has its skull.
import ../rules/place { Place }
import ../rules/point { pace }
import ../rules/vector { Vector }
import ./pictures { skull_space }
import ./room { Frame, Room }

// The nearer to the middle the better, though a patch round a hut has it to one side.
pub fn place_skull(room: Room, patch: Place, places: [Place]) -> Vector {
  body = Frame.around(patch.spots.map(Vector.of), 0.0)
  inside = List.filled_by(7 * 7, i => {
    body.center + Vector { x: body.half.x * F64(i % 7 - 3), y: body.half.y * F64(i / 7 - 3) } / 4.0
  })

  on_edge = patch.spots.chunks(patch.spots.size.ceil_div(24)).map(run => Vector.of(run[0]))
  beside = on_edge.map(at => at + (at - body.center).unit() * 2.0 * skull_space)
  choices = (inside.filter(at => patch.bars(at.point())) + on_edge + beside).map(
    at => Frame.square(at, skull_space).on_sheet()
  )

  best = room.choose(choices, choice => {
    spot = choice.center.point()
    is_off = not patch.bars(spot) and not patch.is_within(pace / 2, spot)
    hides = places.any(
      place => place.kind is :bay | :headland | :lake and place.is_within(2 * pace, spot)
    )
    choice.center.distance(body.center) / (1.0 + body.half.length()) * 40.0
      + (if is_off { 150.0 } else { 0.0 })
      + (if hides { 400.0 } else { 0.0 })
  })

  best.center
}
