import widgets/tabs
import ../desk
import ../steps { Steps }
import ./advice { how_to_mend }
import ./place_list { PlaceList }

table Topic | label: Str {
  clues     | "Clues"
  names     | "Names"
}

pub view Notes() {
  var topic = Topic.clues

  <tabs.Tabs
    id="notes"
    aria-label="Notes"
    items={Topic.all}
    selected={@topic}
    on.select={@topic = value}
  >
    view label(choice) { {choice.label} }
  </tabs.Tabs>
  <tabs.Panel id="notes" class="notes light">
    match @topic {
      :clues => <ClueList/>
      :names => <PlaceList/>
    }
  </tabs.Panel>
}

view ClueList() {
  if desk.directions is some(directions) {
    <Steps
      directions={directions}
      on.point={desk.spotlight_on(value.map(leg => desk.Spotlight.leg(leg)))}
    />
  } else if desk.hunt.route is :snagged(snag) {
    <p class="snag">{how_to_mend(snag)}</p>
  }
}
