// Which parts of the chart a trail needs, and why sparing those keeps its walks dry and its rows
// wet.
import ./chart { Cell, Chart, Rectangle }
import ./coast { is_spared }
import ./point { Point }
import ./trail { Leg, Trail, is_between, is_on_land }

// No spot on a walking leg is in the sea, even between two steps, and nor is the chest.
pub spec fn keeps_feet_dry(trail: Trail, coast: Chart) -> Bool {
  coast.is_land(Cell.under(trail.chest)) and every leg in trail.legs {
    if leg.way == :walk { is_on_land(leg, coast) }
  }
}

// Nobody is told to row a leg that's all on land.
pub spec fn rows_only_on_water(trail: Trail, coast: Chart) -> Bool {
  every leg in trail.legs {
    if leg.way == :row { not is_on_land(leg, coast) }
  }
}

// Rowed legs have footprints too, so that no silt is left in a boat's way.
pub fn footprints(trail: Trail) -> List<Rectangle> {
  claim covers(result, trail)

  var rectangles =
    trail.legs.flat_map(leg => List.filled_by(leg.paces, taken => leg.footing(taken)))
  rectangles.push(digging_room(trail))
  rectangles
}

fn digging_room(trail: Trail) -> Rectangle { Rectangle.around(Cell.under(trail.chest), 3) }

pub spec fn covers(rectangles: [Rectangle], trail: Trail) -> Bool {
  rectangles.has(digging_room(trail)) and every leg in trail.legs {
    every taken in 0..leg.paces {
      leg.footing(taken) returns _ and rectangles.has(leg.footing(taken))
    }
  }
}

pub proof fn spared_trail_is_unchanged(
  trail: Trail,
  spared: [Rectangle],
  sketched: Chart,
  rough: Chart,
) {
  require sketched.is_land(Cell.under(trail.chest))
  require every leg in trail.legs { (leg.way == :walk) == is_on_land(leg, sketched) }
  require covers(spared, trail)
    and every rectangle in spared { is_spared(rectangle, sketched, rough) }
  claim keeps_feet_dry(trail, rough)
  claim rows_only_on_water(trail, rough)

  spared_cell_is_unchanged(Cell.under(trail.chest), digging_room(trail), sketched, rough)
  prove every leg in trail.legs { is_on_land(leg, rough) == is_on_land(leg, sketched) } by {
    spared_leg_is_unchanged(leg, sketched, rough)
  }
}

proof fn spared_leg_is_unchanged(leg: Leg, sketched: Chart, rough: Chart) {
  require every taken in 0..leg.paces {
    leg.footing(taken) returns _ and is_spared(leg.footing(taken), sketched, rough)
  }

  claim is_on_land(leg, rough) == is_on_land(leg, sketched)

  prove every taken in 0..leg.paces {
    every spot: Point {
      if is_between(spot, leg.after(taken), leg.after(taken + 1)) {
        rough.is_land(Cell.under(spot)) == sketched.is_land(Cell.under(spot))
      }
    }
  } by {
    if is_between(spot, leg.after(taken), leg.after(taken + 1)) {
      spared_cell_is_unchanged(Cell.under(spot), leg.footing(taken), sketched, rough)
    }
  }
}

proof fn spared_cell_is_unchanged(cell: Cell, rectangle: Rectangle, sketched: Chart, rough: Chart) {
  require rectangle.has(cell) and is_spared(rectangle, sketched, rough)
  claim rough.is_land(cell) == sketched.is_land(cell)
}
