// Works out the whole hunt from a sketch.
import ./chart { Cell, Chart, Rectangle }
import ./clues { Clues, are_sound, choose_clues }
import ./coast { keeps_islands, keeps_straits, roughen, sinks_no_island, spared_hearts_stay_dry }
import ./compass { Compass }
import ./cordon { Cordon }
import ./detour { keeps_out, plot_around }
import ./directions { Directions, write_directions }
import ./footprints { footprints, keeps_feet_dry, rows_only_on_water, spared_trail_is_unchanged }
import ./ground { Ground }
import ./names { invent_names }
import ./place { Place }
import ./route { Snag, has_ends_of, is_deserved }
import ./shores { Shore, trace_shores }
import ./sketch { Sketch }
import ./survey { survey }
import ./tags { Tag, Waiting, apply_tags }
import ./tide { suggest_changes }
import ./trail { Trail }

pub type Route = plotted(Trail) | snagged(Snag)

pub type Hunt {
  pub readonly compass: Compass,
  pub readonly cordons: List<Cordon>,
  pub readonly route: Route,
  pub readonly coast: Chart,
  pub readonly shores: List<Shore>,
  pub readonly places: List<Place>,
  pub readonly clues: Clues,
  pub readonly waiting: List<Waiting> = [],
}
  claim if @route is :plotted(trail) { keeps_feet_dry(trail, @coast) }
  claim if @route is :plotted(trail) { keeps_out(trail, @cordons) }
  claim if @route is :plotted(trail) { rows_only_on_water(trail, @coast) }
  claim if @route is :plotted(trail) { are_sound(@clues, trail, @places) }
  claim if @route is :plotted(trail) {
    every leg in trail.legs { @compass.has(leg.heading) }
  }

// `ground` is made from the sketch's loops. It's passed in since it changes far less often.
pub fn Hunt.new(sketch: Sketch, ground: Ground) -> Hunt {
  claim result.compass == sketch.compass and result.cordons == sketch.cordons
  claim if result.route is :plotted(trail) { has_ends_of(sketch.stroke, trail, ground.chart) }

  // Nothing else in the sketch, such as its roughness, has a say in the paces.
  claim if result.route is :plotted(trail) {
    trail == plot_around(sketch.cordons, sketch.stroke, ground, sketch.compass)
  }

  claim if result.route is :snagged(snag) {
    is_deserved(snag, sketch.stroke, sketch.cordons, ground.chart)
  }

  claim keeps_islands(ground.chart, result.coast)
  claim keeps_straits(ground.chart, result.coast)
  claim sinks_no_island(ground.chart, result.coast)

  // The trail is plotted before the coast is roughened, so roughening never changes a pace.
  route = Route.plotted(
    plot_around(sketch.cordons, sketch.stroke, ground, sketch.compass)
  ) catch snag {
    Route.snagged(snag)
  }

  var spared = if route is :plotted(trail) { footprints(trail) } else { [] }
  for mark in sketch.marks { spared.push(Rectangle.around(Cell.under(mark.at), 3)) }
  for _, heart in ground.hearts { spared.push(Rectangle.around(heart, 3)) }
  changes = suggest_changes(ground, sketch.roughness, sketch.coast_seed, spared)
  coast = roughen(ground.chart, changes, spared)
  proof spared_hearts_stay_dry(ground, coast)  // Without this step, the proof takes a long search.
  if route is :plotted(trail) {
    proof spared_trail_is_unchanged(trail, spared, ground.chart, coast)
  }

  shores = trace_shores(coast)
  var places = survey(sketch.marks, sketch.cordons, shores, coast, ground)
  invent_names(edit places, sketch.name_seed)
  clues = clues_for(route, places)
  untagged = Hunt {
    compass: sketch.compass,
    cordons: sketch.cordons,
    route,
    coast,
    shores,
    places,
    clues,
  }

  untagged.with_tags(sketch.tags, ground)
}

// The same hunt, with a parent's own names.
pub fn Hunt.with_tags(self, tags: [Tag], ground: Ground) -> Hunt {
  claim identical(result, Hunt {
    ..self,
    places: result.places,
    clues: result.clues,
    waiting: result.waiting,
  })

  var places = copy @places
  waiting = apply_tags(edit places, tags, ground.chart)
  Hunt { ..self, clues: clues_for(@route, places), places, waiting }
}

fn clues_for(route: Route, places: [Place]) -> Clues {
  claim if route is :plotted(trail) { are_sound(result, trail, places) }

  if route is :plotted(trail) { choose_clues(trail, places) } else { Clues {} }
}

pub fn Hunt.trail(self) -> read Trail? {
  if @route is :plotted(trail) { trail } else { none }
}

pub fn Hunt.starts_ashore(self) -> Bool {
  @trail() is some(trail) and @coast.is_land(Cell.under(trail.start))
}

pub fn Hunt.directions(self) -> Directions? {
  write_directions(try @trail(), @clues, @places, @compass, @starts_ashore())
}
