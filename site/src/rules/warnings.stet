// Decides which Keep out patches a step warns of.
import ./cordon { Cordon }
import ./line { Line, are_apart }
import ./nearness { come_within }
import ./place { Place }
import ./point { Point, pace }
import ./sighting { Sighting, are_lookalikes, are_namesakes, is_unmistakable, may_name }
import ./trail { Leg }

const warning_range = 2 * pace

// A patch, by its position in the map's list of places. It goes without its name if it could be
// confused with another.
pub data Warning { patch: Size, is_named: Bool }

// There's one warning for each patch that the leg comes near, and none for anything else.
pub spec fn are_due(warnings: [Warning], leg: Leg, places: [Place]) -> Bool {
  (every patch in 0..places.size { is_given_once(warnings, patch, leg, places) })
    and every warning in warnings {
      warning.patch < places.size and is_rightly_named(warning, leg, places)
    }
}

spec fn is_given_once(warnings: [Warning], patch: Size, leg: Leg, places: [Place]) -> Bool {
  warnings.count(warning => warning.patch == patch)
    == if comes_near(leg, places[patch]) { 1 } else { 0 }
}

spec fn comes_near(leg: Leg, place: Place) -> Bool {
  opaque
  any cordon in place.cordons {
    not is_far_from(Line { from: leg.from, to: leg.to() }, cordon, cordon.dots.size)
  }
}

spec fn is_far_from(way: Line, cordon: Cordon, edges: Int) -> Bool {
  every i in 0..edges { are_apart(2 * pace, way, cordon.edge(i)) }
}

spec fn is_rightly_named(warning: Warning, leg: Leg, places: [Place]) -> Bool {
  warning.is_named == is_unmistakable_along(leg, warning.patch, places)
}

spec fn is_unmistakable_along(leg: Leg, patch: Size, places: [Place]) -> Bool {
  opaque
  any paces in 0..=leg.paces {
    is_unmistakable(Sighting { place: patch, from: leg.after(paces) }, places)
  }
}

pub fn warnings_for(leg: Leg, places: [Place]) -> List<Warning> {
  claim are_due(result, leg, places)

  patches = patches_met(leg, places)
  var warnings = List<Warning>()
  for done, patch in patches {
    invariant every warning in warnings {
      warning.patch < places.size and is_rightly_named(warning, leg, places)
    }

    invariant every i in 0..places.size {
      warnings.count(warning => warning.patch == i) == patches[..done].count(it => it == i)
    }

    warnings.push(Warning { patch, is_named: may_name_along(leg, patch, places) })
  }

  warnings
}

// In the order that they're met. Older patches are earlier in the list, so they go first in a tie.
fn patches_met(leg: Leg, places: [Place]) -> List<Size> {
  claim every patch in result { patch < places.size }
  claim every patch, place in places {
    result.count(it => it == patch) == if comes_near(leg, place) { 1 } else { 0 }
  }

  var near = List<Size>()
  for patch, place in places {
    invariant every i in near { i < patch }
    invariant every i in 0..patch {
      near.count(it => it == i) == if comes_near(leg, places[i]) { 1 } else { 0 }
    }

    if not edges_near(leg, place).is_empty() { near.push(patch) }
  }

  near.sorted_by(patch => ticks_until_near(leg, edges_near(leg, places[patch])))
}

fn edges_near(leg: Leg, place: Place) -> List<Line> {
  claim result.is_empty() == not comes_near(leg, place)

  way = Line { from: leg.from, to: leg.to() }
  var near = List<Line>()
  for done, cordon in place.cordons {
    invariant near.is_empty() == every c in 0..done {
      is_far_from(way, place.cordons[c], place.cordons[c].dots.size)
    }

    spec was_empty = near.is_empty()
    for i in 0..cordon.dots.size {
      invariant near.is_empty() == (was_empty and is_far_from(way, cordon, i))

      if come_within(warning_range, way, cordon.edge(i)) { near.push(cordon.edge(i)) }
    }
  }

  near
}

// How far the hunters go before they're near one of these edges, in ticks across or down.
fn ticks_until_near(leg: Leg, edges: [Line]) -> Int {
  (east, south) = (leg.heading.dx, leg.heading.dy)
  var low = 0, high = leg.paces * max(east.abs(), south.abs())
  while low < high {
    ticks = (low + high) / 2
    spot = Point { x: leg.from.x + ticks * east.sign(), y: leg.from.y + ticks * south.sign() }
    so_far = Line { from: leg.from, to: spot }
    if edges.any(edge => come_within(warning_range, so_far, edge)) {
      high = ticks
    } else {
      low = ticks + 1
    }
  }

  low
}

fn may_name_along(leg: Leg, patch: Size, places: [Place]) -> Bool {
  require patch < places.size
  claim result == is_unmistakable_along(leg, patch, places)

  // What rules a name out everywhere is slow to find, so it's looked for just once.
  for i, other in places {
    if i == patch { continue }
    if are_lookalikes(places[patch], other) or are_namesakes(places[patch], other) {
      prove every from: Point { not is_unmistakable(Sighting { place: patch, from }, places) }
      return false
    }
  }

  for paces in 0..=leg.paces {
    invariant every earlier in 0..paces {
      not is_unmistakable(Sighting { place: patch, from: leg.after(earlier) }, places)
    }

    if may_name(Sighting { place: patch, from: leg.after(paces) }, places) {
      proof one_pace_will_do(leg, paces, patch, places)
      return true
    }
  }

  false
}

proof fn one_pace_will_do(leg: Leg, paces: Int, patch: Size, places: [Place]) {
  require 0 <= paces <= leg.paces
  require is_unmistakable(Sighting { place: patch, from: leg.after(paces) }, places)
  claim is_unmistakable_along(leg, patch, places)
}
