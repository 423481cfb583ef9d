// Whether two lines come within some distance of each other, to the last fraction of a tick.
// `Line.keeps_from` may err toward caution, which suits a search but would upset a tie.
import ./line { Line, are_apart, are_spots_apart, beyond_is_apart, blend, squares_keep_order }
import ./point { Point }

// Lines that don't cross are nearest at one of their four ends.
pub fn come_within(ticks: Int, a: Line, b: Line) -> Bool {
  require ticks >= 0
  claim result == not are_apart(ticks, a, b)

  if a.is_beyond(ticks, b) {
    proof beyond_is_apart(ticks, a, b)
    return false
  }

  proof crossing_is_near(ticks, a, b)
  proof near_end_is_near(ticks, a, b)
  proof near_end_is_near(ticks, b, a)
  proof the_rest_are_apart(ticks, a, b)
  cross(a, b)
    or passes_within(ticks, a, b.from)
    or passes_within(ticks, a, b.to)
    or passes_within(ticks, b, a.from)
    or passes_within(ticks, b, a.to)
}

fn cross(a: Line, b: Line) -> Bool {
  claim result == is_strictly_inside(meeting(a, b))

  // `are_apart` is about every `whole` that fits in an Int, but a proof's numbers have no limit. So
  // the spots that disprove it need a whole that fits. This one does, since the code works it out
  // too, and would panic if it overflowed.
  claim meeting(a, b).whole <= Int.max_value()

  has_ends_astride(a, b) and has_ends_astride(b, a)
}

// Ends that are on opposite sides of the other line are further from each other than from it.
fn has_ends_astride(line: Line, other: Line) -> Bool {
  (first, last) = (other.side_of(line.from), other.side_of(line.to))
  (first - last).abs() > max(first.abs(), last.abs())
}

fn passes_within(ticks: Int, line: Line, point: Point) -> Bool {
  claim result == is_passed(ticks, line, point)

  // As in `cross`, this is the whole of the nearest spot, and it fits since it's `squared_length`.
  claim length(line) <= Int.max_value()

  (from, to) = (line.from, line.to)
  along = (point.x - from.x) * (to.x - from.x) + (point.y - from.y) * (to.y - from.y)
  squared_length = from.squared_distance(to)
  if along <= 0 { return from.is_within(ticks, point) }
  if along >= squared_length { return to.is_within(ticks, point) }

  aside = i128(line.side_of(point))
  aside * aside <= i128(ticks * ticks) * i128(squared_length)
}

// The rest of this file shows why that's exact. A spot on a line is given as a part of a whole.
// Two spots that are near stay near as they slide toward where the lines would meet. So unless the
// lines cross, one of the spots gets to an end, which is then near the other line.

spec fn square(x: Int, y: Int) -> Int { x * x + y * y }

// The squared distance from a spot on the line to a point, times the square of `whole`.
spec fn gap(line: Line, part: Int, whole: Int, point: Point) -> Int {
  square(
    blend(line.from.x, line.to.x, part, whole) - point.x * whole,
    blend(line.from.y, line.to.y, part, whole) - point.y * whole,
  )
}

spec fn is_spot_near(ticks: Int, line: Line, part: Int, whole: Int, point: Point) -> Bool {
  gap(line, part, whole, point) <= (ticks * whole) * (ticks * whole)
}

spec fn length(line: Line) -> Int { square(line.to.x - line.from.x, line.to.y - line.from.y) }

spec fn ahead_by(line: Line, point: Point) -> Int {
  (point.x - line.from.x) * (line.to.x - line.from.x)
    + (point.y - line.from.y) * (line.to.y - line.from.y)
}

spec fn aside_by(line: Line, point: Point) -> Int {
  (line.to.x - line.from.x) * (point.y - line.from.y)
    - (line.to.y - line.from.y) * (point.x - line.from.x)
}

spec fn is_passed(ticks: Int, line: Line, point: Point) -> Bool {
  if ahead_by(line, point) <= 0 {
    square(line.from.x - point.x, line.from.y - point.y) <= ticks * ticks
  } else if ahead_by(line, point) >= length(line) {
    square(line.to.x - point.x, line.to.y - point.y) <= ticks * ticks
  } else {
    aside_by(line, point) * aside_by(line, point) <= ticks * ticks * length(line)
  }
}

// The spot on the line that's nearest to a point, as a part and a whole.
spec fn nearest(line: Line, point: Point) -> (Int, Int) {
  if ahead_by(line, point) <= 0 { return (0, 1) }
  if ahead_by(line, point) >= length(line) { (1, 1) } else { (ahead_by(line, point), length(line)) }
}

proof fn pythagoras(line: Line, part: Int, whole: Int, point: Point) {
  claim gap(line, part, whole, point) * length(line)
    == square(aside_by(line, point) * whole, ahead_by(line, point) * whole - length(line) * part)
}

proof fn foot_is_nearest(slant: Int, aside: Int, past: Int, long: Int, whole: Int, ticks: Int) {
  require long > 0 and whole > 0 and slant * long == square(aside * whole, past)

  spec is_slant_near = slant <= (ticks * whole) * (ticks * whole)
  spec is_foot_near = aside * aside <= ticks * ticks * long
  claim if is_slant_near { is_foot_near }
  claim if is_foot_near and past == 0 { is_slant_near }

  scaling_keeps_sign(slant - (ticks * whole) * (ticks * whole), long)
}

proof fn scaling_keeps_sign(number: Int, scale: Int) {
  require scale > 0
  claim (number * scale > 0) == (number > 0)
}

proof fn passed_is_near(ticks: Int, line: Line, point: Point) {
  spec part = nearest(line, point).0
  spec whole = nearest(line, point).1
  claim whole > 0 and 0 <= part <= whole
  claim is_passed(ticks, line, point) == is_spot_near(ticks, line, part, whole, point)

  (ahead, long) = (ahead_by(line, point), length(line))
  if 0 < ahead < long {
    pythagoras(line, ahead, long, point)
    foot_is_nearest(gap(line, ahead, long, point), aside_by(line, point), 0, long, long, ticks)
  }
}

proof fn near_is_passed(ticks: Int, line: Line, part: Int, whole: Int, point: Point) {
  require whole > 0 and 0 <= part <= whole
  claim if is_spot_near(ticks, line, part, whole, point) { is_passed(ticks, line, point) }

  (ahead, long, rest) = (ahead_by(line, point), length(line), whole - part)
  if ahead <= 0 {
    prove gap(line, part, whole, point)
      == square(line.from.x - point.x, line.from.y - point.y) * whole * whole
        - 2 * ahead * part * whole
        + long * part * part
  } else if ahead >= long {
    prove gap(line, part, whole, point)
      == square(line.to.x - point.x, line.to.y - point.y) * whole * whole
        + 2 * (ahead - long) * rest * whole
        + long * rest * rest
  } else {
    // The nearest spot is the foot of the perpendicular.
    pythagoras(line, part, whole, point)
    foot_is_nearest(
      gap(line, part, whole, point),
      aside_by(line, point),
      ahead * whole - long * part,
      long,
      whole,
      ticks,
    )
  }
}

proof fn near_end_is_near(ticks: Int, a: Line, b: Line) {
  claim if length(a) <= Int.max_value()
      and (is_passed(ticks, a, b.from) or is_passed(ticks, a, b.to)) {
    not are_apart(ticks, a, b) and not are_apart(ticks, b, a)
  }

  if length(a) > Int.max_value() { return }
  if is_passed(ticks, a, b.from) {
    (part, whole) = nearest(a, b.from)
    passed_is_near(ticks, a, b.from)
    spots_are_near(ticks, a, part, b, 0, whole)
  } else if is_passed(ticks, a, b.to) {
    (part, whole) = nearest(a, b.to)
    passed_is_near(ticks, a, b.to)
    spots_are_near(ticks, a, part, b, whole, whole)
  }
}

spec fn has_near_end(ticks: Int, a: Line, b: Line) -> Bool {
  is_passed(ticks, a, b.from)
    or is_passed(ticks, a, b.to)
    or is_passed(ticks, b, a.from)
    or is_passed(ticks, b, a.to)
}

proof fn spots_are_near(ticks: Int, a: Line, i: Int, b: Line, j: Int, whole: Int) {
  require 0 < whole <= Int.max_value() and 0 <= i <= whole and 0 <= j <= whole
  require not are_spots_apart(ticks, a, i, b, j, whole)
  claim not are_apart(ticks, a, b)
}

// A spot on each line, or on the straight way on from it. If `whole` is 0, they're endlessly far.
spec data Pair { i: Int, j: Int, whole: Int }

spec fn is_on_both(pair: Pair) -> Bool {
  pair.whole > 0 and 0 <= pair.i <= pair.whole and 0 <= pair.j <= pair.whole
}

spec fn east(a: Line, b: Line, pair: Pair) -> Int {
  blend(a.from.x, a.to.x, pair.i, pair.whole) - blend(b.from.x, b.to.x, pair.j, pair.whole)
}

spec fn south(a: Line, b: Line, pair: Pair) -> Int {
  blend(a.from.y, a.to.y, pair.i, pair.whole) - blend(b.from.y, b.to.y, pair.j, pair.whole)
}

// This is zero if the lines are parallel.
spec fn turn(a: Line, b: Line) -> Int { aside_by(b, a.from) - aside_by(b, a.to) }

// Where the lines would meet if they went on for ever.
spec fn meeting(a: Line, b: Line) -> Pair {
  if turn(a, b) > 0 {
    return Pair { i: aside_by(b, a.from), j: -aside_by(a, b.from), whole: turn(a, b) }
  }

  if turn(a, b) < 0 {
    return Pair { i: -aside_by(b, a.from), j: aside_by(a, b.from), whole: -turn(a, b) }
  }

  if length(a) == 0 { return Pair { i: 1, j: 0, whole: 0 } }
  Pair { i: ahead_by(a, b.to) - ahead_by(a, b.from), j: length(a), whole: 0 }
}

spec fn is_strictly_inside(pair: Pair) -> Bool {
  0 < pair.i < pair.whole and 0 < pair.j < pair.whole
}

proof fn lines_meet(a: Line, b: Line) {
  spec pair = meeting(a, b)
  claim east(a, b, pair) == 0 and south(a, b, pair) == 0
  claim pair.whole > 0 or (pair.whole == 0 and (pair.i > 0 or pair.j > 0))

  if length(a) == 0 { prove a.from.x == a.to.x and a.from.y == a.to.y }
}

proof fn crossing_is_near(ticks: Int, a: Line, b: Line) {
  spec pair = meeting(a, b)
  claim if is_strictly_inside(pair) and pair.whole <= Int.max_value() { not are_apart(ticks, a, b) }

  lines_meet(a, b)
}

spec fn is_near(ticks: Int, a: Line, b: Line, pair: Pair) -> Bool {
  not are_spots_apart(ticks, a, pair.i, b, pair.j, pair.whole)
}

spec fn mix(less: Int, first: Pair, more: Int, second: Pair) -> Pair {
  Pair {
    i: less * first.i + more * second.i,
    j: less * first.j + more * second.j,
    whole: less * first.whole + more * second.whole,
  }
}

// Two spots only get nearer as they slide toward the meeting.
proof fn slide(ticks: Int, a: Line, b: Line, pair: Pair, goal: Pair, stay: Int, go: Int) {
  require ticks >= 0 and stay >= 0 and go >= 0 and pair.whole > 0 and goal.whole >= 0
  require east(a, b, goal) == 0 and south(a, b, goal) == 0 and is_near(ticks, a, b, pair)
  claim is_near(ticks, a, b, mix(stay, pair, go, goal))

  moved = mix(stay, pair, go, goal)
  prove east(a, b, moved) == stay * east(a, b, pair) + go * east(a, b, goal)
  prove south(a, b, moved) == stay * south(a, b, pair) + go * south(a, b, goal)
  scaling_keeps_near(
    east(a, b, pair),
    south(a, b, pair),
    ticks * pair.whole,
    stay,
    ticks * moved.whole,
  )
}

proof fn scaling_keeps_near(x: Int, y: Int, reach: Int, scale: Int, further: Int) {
  require square(x, y) <= reach * reach and 0 <= scale * reach <= further
  claim square(scale * x, scale * y) <= further * further

  squares_keep_order(scale * reach, further)
}

proof fn end_is_near(ticks: Int, a: Line, b: Line, pair: Pair) {
  require is_on_both(pair) and not is_strictly_inside(pair) and is_near(ticks, a, b, pair)
  claim has_near_end(ticks, a, b)

  if pair.i == 0 {
    near_is_passed(ticks, b, pair.j, pair.whole, a.from)
  } else if pair.i == pair.whole {
    near_is_passed(ticks, b, pair.j, pair.whole, a.to)
  } else if pair.j == 0 {
    near_is_passed(ticks, a, pair.i, pair.whole, b.from)
  } else {
    near_is_passed(ticks, a, pair.i, pair.whole, b.to)
  }
}

// How much of a pair and of the goal to mix, so that it slides until it reaches an end.
spec fn shares(pair: Pair, goal: Pair) -> (Int, Int) {
  (stay, go) = until_end(pair.i, pair.whole, goal.i, goal.whole, 0, 1)
  until_end(pair.j, pair.whole, goal.j, goal.whole, stay, go)
}

// Cuts a slide short if it would go past either end of one line.
spec fn until_end(
  part: Int,
  whole: Int,
  goal: Int,
  goal_whole: Int,
  stay: Int,
  go: Int,
) -> (Int, Int) {
  if stay * part + go * goal < 0 { return (-goal, part) }
  if stay * (whole - part) + go * (goal_whole - goal) < 0 {
    return (goal - goal_whole, whole - part)
  }

  (stay, go)
}

proof fn stops_at_end(part: Int, whole: Int, goal: Int, goal_whole: Int, stay: Int, go: Int) {
  require 0 < part < whole and goal_whole >= 0 and stay >= 0 and go > 0

  spec now_stay = until_end(part, whole, goal, goal_whole, stay, go).0
  spec now_go = until_end(part, whole, goal, goal_whole, stay, go).1
  spec (new_part, new_whole) =
    (now_stay * part + now_go * goal, now_stay * whole + now_go * goal_whole)
  claim now_stay >= 0 and now_go > 0 and 0 <= new_part <= new_whole
  claim now_stay * go >= stay * now_go
  claim (now_stay == stay and now_go == go)
    or (now_stay > 0 and (new_part == 0 or new_part == new_whole))
}

proof fn shorter_slide(room: Int, goal: Int, stay: Int, go: Int, now_stay: Int, now_go: Int) {
  require room > 0 and go > 0 and now_go > 0 and now_stay * go >= stay * now_go
  require stay * room + go * goal >= 0
  claim now_stay * room + now_go * goal >= 0
}

proof fn slide_ends(pair: Pair, goal: Pair) {
  require is_strictly_inside(pair) and not is_strictly_inside(goal)
  require goal.whole > 0 or (goal.whole == 0 and (goal.i > 0 or goal.j > 0))

  spec stay = shares(pair, goal).0
  spec go = shares(pair, goal).1
  spec moved = mix(stay, pair, go, goal)
  claim stay >= 0 and go >= 0 and is_on_both(moved) and not is_strictly_inside(moved)

  (first_stay, first_go) = until_end(pair.i, pair.whole, goal.i, goal.whole, 0, 1)
  stops_at_end(pair.i, pair.whole, goal.i, goal.whole, 0, 1)
  stops_at_end(pair.j, pair.whole, goal.j, goal.whole, first_stay, first_go)

  // Stopping sooner for the second line keeps the first one's spot between both of its ends.
  shorter_slide(pair.i, goal.i, first_stay, first_go, stay, go)
  shorter_slide(pair.whole - pair.i, goal.whole - goal.i, first_stay, first_go, stay, go)
}

proof fn near_spots_are_found(ticks: Int, a: Line, b: Line, pair: Pair) {
  require ticks >= 0 and is_on_both(pair) and is_near(ticks, a, b, pair)
  require not is_strictly_inside(meeting(a, b))
  claim has_near_end(ticks, a, b)

  if not is_strictly_inside(pair) {
    end_is_near(ticks, a, b, pair)
    return
  }

  goal = meeting(a, b)
  (stay, go) = shares(pair, goal)
  lines_meet(a, b)
  slide_ends(pair, goal)
  slide(ticks, a, b, pair, goal, stay, go)

  // They've slid to an end of one line, and are still near.
  end_is_near(ticks, a, b, mix(stay, pair, go, goal))
}

proof fn the_rest_are_apart(ticks: Int, a: Line, b: Line) {
  require ticks >= 0
  claim is_strictly_inside(meeting(a, b)) or has_near_end(ticks, a, b) or are_apart(ticks, a, b)

  if is_strictly_inside(meeting(a, b)) or has_near_end(ticks, a, b) { return }
  prove every whole: Int {
    every i in 0..=whole {
      every j in 0..=whole {
        if whole > 0 { are_spots_apart(ticks, a, i, b, j, whole) }
      }
    }
  } by {
    if whole > 0 and not are_spots_apart(ticks, a, i, b, j, whole) {
      near_spots_are_found(ticks, a, b, Pair { i, j, whole })
    }
  }
}
