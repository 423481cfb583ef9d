// Decides which Keep out patches a step warns of.
import ./line { Line }
import ./nearness { come_within }
import ./place { Place }
import ./point { Point, pace }
import ./sighting { Sighting, are_lookalikes, are_namesakes, may_name }
import ./trail { Leg }

const warning_range = 2 * pace

// A patch, by its position in the map's list of places. It goes without its name if it could be
// confused with another.
pub data Warning { patch: Size, is_named: Bool }

// Older patches are earlier in the list of places, so they go first in a tie.
pub fn warnings_for(leg: Leg, places: [Place]) -> List<Warning> {
  var met = List<(Int, Size)>()
  for patch, place in places {
    edges = edges_near(leg, place)
    if not edges.is_empty() { met.push((ticks_until_near(leg, edges), patch)) }
  }

  met.sorted().map(((_, patch)) => Warning { patch, is_named: may_name_along(leg, patch, places) })
}

fn edges_near(leg: Leg, place: Place) -> List<Line> {
  way = Line { from: leg.from, to: leg.to() }
  place.cordons.flat_map(each => each.edges()).filter(edge => come_within(warning_range, way, edge))
}

// How far the hunters go before they're near one of these edges, in ticks across or down.
fn ticks_until_near(leg: Leg, edges: [Line]) -> Int {
  (east, south) = (leg.heading.dx, leg.heading.dy)
  var low = 0, high = leg.paces * max(east.abs(), south.abs())
  while low < high {
    ticks = (low + high) / 2
    spot = Point { x: leg.from.x + ticks * east.sign(), y: leg.from.y + ticks * south.sign() }
    so_far = Line { from: leg.from, to: spot }
    if edges.any(edge => come_within(warning_range, so_far, edge)) {
      high = ticks
    } else {
      low = ticks + 1
    }
  }

  low
}

fn may_name_along(leg: Leg, patch: Size, places: [Place]) -> Bool {
  require patch < places.size

  // What rules a name out everywhere is slow to find, so it's looked for just once.
  for i, other in places {
    if i == patch { continue }
    if are_lookalikes(places[patch], other) or are_namesakes(places[patch], other) { return false }
  }

  (leg.paces + 1).any_below(paces => {
    may_name(Sighting { place: patch, from: leg.after(paces) }, places)
  })
}
