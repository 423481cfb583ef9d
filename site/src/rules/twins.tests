// Draws two coves, capes or ponds that look alike, and asks what a clue could name from between
// them. It knows where they are because it drew them, so it doesn't rest on what the survey finds.
import math { pi }
import random
import ./gestures { hunt_for }
import ./place { Kind }
import ./sighting { look_around }
import ./sketch { Fill, Loop, Sketch }
import ./vector { Vector }

// `east` and `south` are in paces from the middle of the sheet, before it's turned by `angle`.
fn turned(east: F64, south: F64, angle: F64) -> Vector {
  (sin, cos) = (angle.sin(), angle.cos())
  Vector { x: 50.0 + east * cos - south * sin, y: 35.0 + east * sin + south * cos } * 10.0
}

// An island whose straight shore runs through the middle of the sheet.
fn mainland(angle: F64) -> Loop {
  corners = [(-25.0, 0.0), (25.0, 0.0), (25.0, 20.0), (-25.0, 20.0)]
  Loop { fill: :land, dots: corners.map(((east, south)) => turned(east, south, angle).point()) }
}

// On the shore, an oval of water is a cove and one of land is a cape. Inland, it's a pond.
fn oval(kind: Kind, east: F64, radii: Vector, angle: F64) -> Loop {
  south = if kind == :lake { 10.0 } else { 0.0 }
  Loop {
    fill: if kind == :headland { Fill.land } else { Fill.water },
    dots: List.filled_by(24, i => {
      around = F64(i) * pi / 12.0
      turned(east + radii.x * around.cos(), south + radii.y * around.sin(), angle).point()
    }),
  }
}

fn can_name(kind: Kind, loops: [Loop], from: Vector) -> Bool {
  places = hunt_for(Sketch { loops, roughness: 0 }).places
  look_around(from.point(), places).any(seen => places[seen.place].kind == kind)
}

test "a cove, a cape or a lake can be in a clue while it's alone, but not once it has a twin" {
  set_time_limit(2m)
  (kind, inland) = each((Kind.bay, 4.0), (Kind.headland, -4.0), (Kind.lake, 10.0))
  var rng = random.new(1), named_alone = 0
  for _ in 0..40 {
    angle = 2.0 * pi * rng.float()
    apart = 8.0 + 3.0 * rng.float()
    radii = Vector {
      x: 1.5 + rng.float(),
      y: 1.5 + rng.float() * if kind == :lake { 1.5 } else { 6.0 },
    }

    one = [mainland(angle), oval(kind, -apart / 2.0, radii, angle)]
    twin = oval(kind, apart / 2.0, radii * (0.85 + 0.15 * rng.float()), angle)
    between = turned(0.0, inland, angle)
    if can_name(kind, one, between) { named_alone += 1 }
    expect not can_name(kind, one + [twin], between)
  }

  // The smallest are too slight to have names at all.
  expect named_alone >= 20
}
