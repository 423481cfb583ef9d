import icons { Icon }
import unicode
import ../desk
import ../drawing/keep_out { KeepOutPicture }
import ../drawing/stamps { StampPicture }
import ../rules/place { Kind, Place }
import ../rules/sighting { are_lookalikes, are_namesakes, has_double_nearby }
import ../rules/tags { Waiting }

pub view PlaceList() {
  if desk.hunt.places.is_empty() {
    <p>"There's nothing to name yet. Draw an island."</p>
  } else {
    <header>
      <p>"Type over a name to use your own, such as “the apple tree”."</p>
      <button class="small" on.click={desk.reinvent_names()}>
        <Icon name={icons.dices}/>"New names"
      </button>
    </header>
  }
  <ul>
    for waiting in desk.hunt.waiting { <WaitingRow waiting={waiting}/> }

    // A row follows its place, since a new landmark can push it down the list as it's typed in.
    for i, place in desk.hunt.places key (place.kind, place.spots[0]) {
      <PlaceRow index={i} place={place}/>
    }
  </ul>
}

view WaitingRow(waiting: Waiting) {
  <li class="place waiting">
    <KindPicture kind={waiting.tag.kind}/>
    <span>{waiting.tag.name}</span>
    <small>"Not on the map just now."</small>
    <button
      class="small"
      aria-label="Forget {waiting.tag.name}"
      on.click={desk.forget_name(waiting.index)}
    >
      "Forget"
    </button>
  </li>
}

view PlaceRow(index: Int, place: Place) {
  // The name that's saved is tidied, which would get in the way of typing a space or starting over.
  var typed: Text? = none

  <li
    class="place"
    on.pointerenter={desk.spotlight_on(:place(index))}
    on.pointerleave={desk.spotlight_on(none)}
  >
    <KindPicture kind={place.kind}/>
    <input
      aria-label="Name of {place.name}"
      maxlength="30"
      value={@typed else place.name}
      on.input={
        was_blank = @typed is some(text) and unicode.trim(text).is_empty()
        @typed = value
        desk.rename(index, value, was_blank)
      }
      on.change={@typed = none}
      on.focus={desk.spotlight_on(:place(index))}
      on.blur={
        @typed = none
        desk.spotlight_on(none)
      }
    />
    if confusion(index, desk.hunt.places) is some(why) {
      <small>"Left out of the clues: {why}."</small>
    }
  </li>
}

// Why no clue can name this place, wherever the trail goes.
fn confusion(index: Int, places: [Place]) -> Text? {
  place = try places.get(index)
  if place.kind == :island { return none }
  for i, other in places {
    if i == index { continue }
    if are_lookalikes(place, other) { return "it could be mistaken for {other.name}" }
    if are_namesakes(place, other) { return "another place has this name" }
  }

  if has_double_nearby(place) { "there's one like it nearby that has no name" } else { none }
}

view KindPicture(kind: Kind) {
  <svg viewBox="-20 -20 40 36" aria-hidden="true">
    match kind {
      :stamped(stamp) => <StampPicture stamp={stamp}/>
      :island => <path
        class="ground"
        d="M-15 2L-12 -7L-5 -8L-1 -14L8 -12L9 -6L16 -2L12 7L4 6L-1 12L-10 9Z"
      />
      :keep_out => <KeepOutPicture/>
      :lake => <path class="water" d="M-14 0Q-12 -11 -2 -9T14 -3T4 8T-14 0Z"/>
      :bay => {
        <path class="ground" d="M-15 -13H15V11H-15Z"/>
        <path class="water" d="M-15 11V6H-8C-14 -12 14 -12 8 6H15V11Z"/>
      }
      :headland => {
        <path class="water" d="M-15 -13H15V11H-15Z"/>
        <path class="ground" d="M-15 11V6H-9L-4 -2L1 -9L5 1L9 6H15V11Z"/>
      }
    }
  </svg>
}
