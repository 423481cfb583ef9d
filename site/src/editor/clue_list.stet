import ../desk
import ../steps { Steps }
import ./advice { how_to_mend }

pub view ClueList() {
  if desk.directions is some(directions) {
    <Steps
      directions={directions}
      on.point={desk.spotlight_on(value.map(leg => desk.Spotlight.leg(leg)))}
    />
  } else if desk.hunt.route is :snagged(snag) {
    <p class="snag">{how_to_mend(snag)}</p>
  }
}
