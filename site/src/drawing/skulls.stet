// Decides where each Keep out patch has its skull.
import ../rules/place { Place }
import ../rules/point { pace }
import ../rules/vector { Vector }
import ./room { Frame, Room, over_ink }

const half_width = 11.0

// The nearer to the middle the better, though a patch round a hut has it to one side.
pub fn place_skull(edit room: Room, patch: Place, places: [Place]) -> Vector {
  body = Frame.around(patch.spots.map(Vector.of), 0.0)
  inside = List.filled_by(7 * 7, i => {
    body.center + Vector { x: body.half.x * F64(i % 7 - 3), y: body.half.y * F64(i / 7 - 3) } / 4.0
  })

  on_edge = patch.spots.chunks(patch.spots.size.ceil_div(24)).map(run => Vector.of(run[0]))
  beside = on_edge.map(at => at + (at - body.center).unit() * 2.0 * half_width)
  choices = (inside.filter(at => patch.bars(at.point())) + on_edge + beside).map(
    at => Frame.square(at, half_width).on_sheet()
  )

  best = room.choose(choices, choice => {
    spot = choice.center.point()
    is_off = not patch.bars(spot) and not patch.is_within(pace / 2, spot)
    hides = places.any(
      place => place.kind is :bay | :headland | :lake and place.is_within(2 * pace, spot)
    )
    choice.center.distance(body.center) / (1.0 + body.half.length()) * 40.0
      + (if is_off { 150.0 } else { 0.0 })
      + (if hides { 400.0 } else { 0.0 })
  })

  room.occupy(best, over_ink)
  best.center
}
