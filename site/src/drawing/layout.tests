import random
import ../rules/doodles { doodle, near, scrawl }
import ../rules/example { example }
import ../rules/gestures { laid_out }
import ../rules/shapes { at, bed, box, dots, eastward, gap_to, garden, rope }
import ../rules/sketch { Sketch }

test "on the example, every place has its name, and no two names overlap" {
  (hunt, layout) = laid_out(example())
  expect layout.labels.size == hunt.places.size
  for i, label in layout.labels {
    expect layout.labels[..i].all(other => other.frame.shared_area(label.frame) == 0.0)
  }
}

test "the example has exactly these coasts, this lettering and these directions" {
  (hunt, layout) = laid_out(example())
  areas = hunt.shores.map(shore => shore.area().round().to_int_clamped())
  expect areas == [17, 0, 6043, 157_189, 62_124, -8155, -8, 2, 0, 41, 0, 8, 1692]
  lettering = layout.labels.map(label => {
    "{label.lines.join("/")} {label.frame.center.x.to_fixed(0)} {label.frame.center.y.to_fixed(0)}"
  })

  expect lettering == [
    "Sapphire/Thicket 178 282",
    "Cannon Cabin 167 469",
    "Raven Well 272 112",
    "Fort/Marmalade 503 254",
    "Cutlass Palm 803 444",
    "Hiccup/Cave 768 267",
    "Cape Zanrago 641 362",
    "Treacle/Lagoon 347 302",
    "Pegleg Wood 822 472",
    "Maranmora Heights 338 398",
    "Dunidora/Stones 535 134",
    "Octopus Stones 897 117",
    "Doubloon Wreck 640 272",
    "Scallywag/Bay 300 451",
    "Fenanloo Cove 573 435",
    "Moonrise Cove 623 246",
    "Grumble Bay 63 361",
    "Pelican/Bay 396 188",
    "Buccaneer Point 482 600",
    "Hazard Head 630 124",
    "Cape Biscuit 209 533",
    "Mermaid Cove 934 359",
    "Serpent Bay 668 459",
    "Puffin Cove 847 607",
    "Phantom/Point 968 311",
    "Cape Toucan 752 619",
    "Weevil Island 913 149",
    "Starfish/Island 166 325",
    "Barogo/Isle 727 494",
    "Lobster Isle 619 656",
  ]

  directions = hunt.directions() else panic("there's a trail")
  expect directions.opening == "Begin at the red flag, with Cannon Cabin to the east."
  expect directions.steps.map(step => step.order + step.hint + step.warnings.join("")) == [
    "Walk 13 paces north-east. Stop with Treacle Lagoon to the east.",
    "Walk 17 paces north. Look north-west to see Sapphire Thicket.",
    "Walk 7 paces east. To the north-west you will spy Raven Well.",
    "Walk 9 paces south-east. Stop close by Treacle Lagoon.",
    "Walk 6 paces east. Look south-west to see Treacle Lagoon.",
    "Walk 20 paces south-east, passing Fort Marmalade on your left. Stop close by Cape Zanrago.",
    "Row 15 paces east, and go ashore. Stop with Cutlass Palm to the south-east.",
    "Walk 3 paces east. Look south-east to see Cutlass Palm.",
    "Walk 14 paces north-east. To the north-west you will spy Hiccup Cave.",
  ]
}

test "however crowded the map is, each name in a clue is written on the sheet, by its place" {
  (hunt, layout) = laid_out(doodle(u32(each(0..15))))
  for i in hunt.clues.places_named() {
    place = hunt.places[i]
    label = layout.labels.first_where(label => label.lines.join(" ") == place.name)
      else panic("it's left out")
    expect label.frame == label.frame.on_sheet()
    expect label.frame.shared_area(Frame.around(place.spots.map(Vector.of), 40.0)) > 0.0
  }
}

test "a name that's only in a warning gets first pick, as any in a clue does" {
  (hunt, _) = laid_out(Sketch {
    ..garden,
    marks: [Mark { stamp: :hut, at: at(35, 35) }],
    cordons: [bed(45, 37, 55, 40)],
    stroke: dots(eastward),
  })

  expect hunt.clues.along[0].passed?.place == 0 and hunt.places[1].kind == :keep_out
  expect hunt.clues.places_named().has(1)
}

test "a skull stands aside from the hut that its patch goes round" {
  half = each(1, 2, 3, 6)
  (_, layout) = laid_out(Sketch {
    loops: garden.loops,
    marks: [Mark { stamp: :hut, at: at(50, 30) }],
    cordons: [bed(50 - half, 30 - half, 50 + half, 30 + half)],
  })

  [skull] = layout.skulls else panic("there's one patch")
  expect 24.0 < skull.distance(Vector { x: 500.0, y: 300.0 }) < 45.0
}

test "the compass rose moves out of a patch in the sea" {
  (_, before) = laid_out(example())
  (east, south) = (before.rose.point().x / 10_000, before.rose.point().y / 10_000)
  (_, after) =
    laid_out(Sketch { ..example(), cordons: [bed(east - 5, south - 5, east + 5, south + 5)] })
  expect after.rose.distance(before.rose) > 120.0
}

test "a leg's number goes on the side that's away from a patch" {
  (top, bottom) = each((20, 34), (36, 50))
  (_, layout) = laid_out(Sketch {
    loops: garden.loops,
    cordons: [bed(30, top, 70, bottom)],
    stroke: dots(eastward),
  })

  expect (layout.numbers[0].y > 350.0) == (bottom < 35)
}

fn island_names(layout: Layout) -> List<Label> {
  layout.labels.filter(label => label.kind == :island)
}

// The hatching and its rim reach nearly half a pace past a patch's outline.
fn is_hatched(frame: Frame, cordons: [Cordon]) -> Bool {
  9.any_below(row => {
    middle = frame.center + Vector { y: frame.half.y * F64(row - 4) / 4.0 }
    gap_to(cordons, middle - Vector { x: frame.half.x }, middle + Vector { x: frame.half.x }) < 4.4
  })
}

fn is_all_in(frame: Frame, left: Int, top: Int, right: Int, bottom: Int) -> Bool {
  area = Frame.around([at(left, top), at(right, bottom)].map(Vector.of), 0.0)
  frame.shared_area(area).is_near(frame.shared_area(frame), 0.01)
}

test "an island's name moves off a patch or a fence, however large, to the island's open ground" {
  cordon = each(
    bed(25, 25, 45, 45),
    bed(12, 12, 62, 48),
    bed(8, 15, 92, 48),
    bed(34, 34, 36, 36),
    rope([(15, 35), (70, 35)]),
  )

  (_, layout) = laid_out(Sketch { ..garden, cordons: [cordon], stroke: dots([(20, 50), (80, 50)]) })
  [name] = island_names(layout) else panic("the island has its name")
  expect not is_hatched(name.frame, [cordon]) and is_all_in(name.frame, 10, 10, 90, 60)
}

test "where there's room, a name that moves isn't left at the patch's edge, like its caption" {
  cordons: List<Cordon> = [bed(25, 25, 45, 45)]
  (_, layout) = laid_out(Sketch { ..garden, cordons })
  [name] = island_names(layout) else panic("the island has its name")
  expect not is_hatched(Frame { ..name.frame, half: name.frame.half + 40.0 }, cordons)
}

test "an island's name stays where it was if a patch is elsewhere" {
  (_, before) = laid_out(garden)
  (_, after) = laid_out(Sketch { ..garden, cordons: [bed(60, 20, 70, 30)] })
  expect island_names(after) == island_names(before)
}

test "an islet that's all hatched has its name on the water, and not on the island beside it" {
  cordons: List<Cordon> = [bed(29, 29, 51, 41)]
  loops = [box(30, 30, 50, 40), box(10, 42, 90, 65), box(10, 5, 90, 28)]
  (hunt, layout) = laid_out(Sketch { loops, cordons, roughness: 0 })
  islet = hunt.places.first_where(
    place => place.kind == :island and cordons[0].bars(place.spots[0])
  ) else panic("there's an islet")
  name = layout.labels.first_where(label => label.lines.join(" ") == islet.name)
    else panic("it's left out")
  expect not is_hatched(name.frame, cordons) and is_all_in(name.frame, 0, 28, 99, 42)
}

test "an island with no open ground anywhere near still has its name" {
  (_, layout) = laid_out(Sketch { loops: garden.loops, cordons: [bed(2, 2, 98, 68)] })
  [name] = island_names(layout) else panic("the island has its name")
  expect is_all_in(name.frame, 10, 10, 90, 60)
}

test "on careless maps, a patch that's drawn over an island's name moves it off the hatching" {
  set_time_limit(2m)
  seed = u32(each(0..20))
  var rng = random.new(seed)
  plain = Sketch { ..doodle(seed), stroke: [] }
  (_, before) = laid_out(plain)
  cordons = island_names(before).map(label => {
    center = near(edit rng, label.frame.center, 20.0)
    scrawl(edit rng, center, 60.0)
  })

  (_, after) = laid_out(Sketch { ..plain, cordons })
  expect island_names(after).all(label => not is_hatched(label.frame, cordons))

  // On one map, the new skull and the patch's own name leave an islet no room for its name at all.
  crowded_out = if seed == 16 { 1 } else { 0 }
  expect island_names(after).size == island_names(before).size - crowded_out
}
