// The three sheets that come out: the hunters' map, the directions and the answer map.
import ../desk
import ../drawing/map { TreasureMap }
import ../drawing/ornaments { CompassRose }
import ../drawing/parchment { paces_per_square }
import ../editor/advice { how_to_mend }
import ../rules/trail { Trail }
import ../rules/vector { Vector }
import ../steps { Steps }

pub view MapSheet(shows_answer: Bool, serial: Int) {
  <TreasureMap
    title={desk.title}
    hunt={desk.hunt}
    marks={desk.sketch.marks}
    layout={desk.layout}
    shows_answer={shows_answer}
    serial={serial}
  />
}

pub view DirectionsSheet() {
  <article class="scroll light">
    <header>
      <svg viewBox="-70 -70 140 140" aria-hidden="true"><CompassRose at={Vector {}}/></svg>
      <hgroup>
        <h2>{desk.title}</h2>
        if desk.hunt.trail() is some(trail) { <p class="tally">{tally(trail)}</p> }
      </hgroup>
    </header>
    if desk.directions is some(directions) {
      <div class="text" class.long={directions.steps.size > 5}>
        <Steps directions={directions}/>
      </div>
      <p class="small-print">
        "Keep every pace the same length, whichever way you face. A square on the map is {paces_per_square} paces wide."
        if directions.steps.any(step => step.way == :row) { " One pull on the oars is one pace." }
        if not desk.hunt.cordons.is_empty() { " Keep out of the hatched ground." }
      </p>
    } else if desk.hunt.route is :snagged(snag) {
      <p class="snag">{how_to_mend(snag)}</p>
    }
  </article>
}

fn tally(trail: Trail) -> Text {
  (walked, rowed) = (trail.paces(:walk), trail.paces(:row))
  by_boat = if rowed == 0 { "" } else { " and {rowed} by boat" }
  "The way to the chest: {walked.with_noun("pace")} on foot{by_boat}"
}

// This is all that's printed, whichever part of the page is on the screen.
pub view Printout() {
  <div class="printout">
    <div class="leaf hunters"><MapSheet shows_answer={false} serial={2}/></div>
    if desk.directions is not none {
      <div class="leaf"><DirectionsSheet/></div>
      <div class="leaf answer"><MapSheet shows_answer={true} serial={3}/></div>
    }
  </div>
}
