// The hunt, played on the screen: a rehearsal for the parent, or a game for a rainy day.
import ../desk
import ../editor/advice { how_to_mend }
import ../rules/chart { Cell }
import ../rules/compass { Heading }
import ../rules/directions { Directions }
import ../rules/hunter { Halt, Hunter, Warmth }
import ../rules/trail { Move, Trail }
import ../sheets/sheets { MapSheet }
import ../steps { Steps }
import ./tracks { Tracks }

type News = setting_out | no_count | halted(Halt) | went(Move) | dug(Warmth) | dug_at_sea

// No leg is longer than the sheet's diagonal.
type Count = Int where 1 <= it <= 125, "Count from 1 to 125 paces."

pub view Play() {
  if desk.hunt.trail() is some(trail) and desk.directions is some(directions) {
    // The game starts over if another tab moves the start or the chest, or changes the patches.
    <Game
      key="{trail.start.x} {trail.start.y} {trail.chest.x} {trail.chest.y} {desk.hunt.cordons.size}"
      trail={trail}
      directions={directions}
    />
  } else if desk.hunt.route is :snagged(snag) {
    <p class="snag">"There's nothing to hunt for. {how_to_mend(snag)}"</p>
  }
}

view Game(trail: Trail, directions: Directions) {
  var hunter = Hunter { start: trail.start }
  var count: Count? = 1
  var news = News.setting_out
  live is_won = @news == :dug(:found)
  live done = trail.legs.map(leg => @hunter.corners()[1..].has(leg.to()))

  fn go(heading: Heading) {
    paces = @count else {
      @news = :no_count
      return
    }

    move = Move { heading, paces }
    @news = :went(move)
    @hunter.go(move, desk.hunt.cordons) catch halt { @news = :halted(halt) }
  }

  fn dig() {
    is_ashore = desk.hunt.coast.is_land(Cell.under(@hunter.position()))
    @news = if is_ashore { :dug(@hunter.dig(trail.chest)) } else { :dug_at_sea }
  }

  fn go_back() {
    @hunter.moves.pop()
    @news = :setting_out
  }

  fn start_over() {
    @hunter = Hunter { start: trail.start }
    @news = :setting_out
  }

  <div class="game">
    <div class="field">
      <MapSheet shows_answer={false} serial={1}/>
      <Tracks hunter={@hunter} is_won={@is_won}/>
    </div>
    <div class="helm">
      <fieldset class="compass" aria-label="Go" disabled={@is_won}>
        for heading in desk.sketch.compass.headings() {
          <button
            aria-label="Go {heading.words}"
            style.grid-column={heading.dx.sign() + 2}
            style.grid-row={heading.dy.sign() + 2}
            on.click={go(heading)}
          >
            {initials(heading)}
          </button>
        }
        <label>
          <input
            type="number"
            inputmode="numeric"
            min="1"
            max="125"
            aria-label="Paces"
            value={edit @count}
          />
          "paces"
        </label>
      </fieldset>
      <div class="stack">
        <button class="primary" disabled={@is_won} on.click={dig()}>"Dig here"</button>
        <button disabled={@is_won or @hunter.moves.is_empty()} on.click={go_back()}>
          "Go back"
        </button>
        <button disabled={@hunter == Hunter { start: trail.start }} on.click={start_over()}>
          "Start over"
        </button>
      </div>
      <p role="status" class.won={@is_won}>{report(@news)}</p>
    </div>
    <div class="notes light"><Steps directions={directions} done={@done}/></div>
  </div>
}

fn initials(heading: Heading) -> Text {
  heading.words.split('-').list().map(word => word[..1].upper_ascii()).join("")
}

table report(news: News) -> Text {
  :setting_out          => "Type how many paces, then press a direction."
  :no_count             => "First type a whole number of paces, from 1 to 125."
  :halted(:keep_out)    => "Keep out! Find another way."
  :halted(:off_the_map) => "That's off the edge of the world! Count again."
  :went(move)           => "You went {move.paces.with_noun("pace")} {move.heading.words}."
  :dug_at_sea           => "Splash! You can't dig in the water."
  :dug(:cold)           => "Nothing but sand. You're cold."
  :dug(:warm)           => "An old boot. You're getting warm."
  :dug(:hot)            => "One gold coin! The chest is very near."
  :dug(:found)          => "Clunk! You found the treasure!"
}
