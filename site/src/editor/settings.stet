import icons { Icon }
import ../desk
import ../rules/compass { Compass }

pub view Settings() {
  <div class="settings">
    <label>
      "Title"
      <input
        maxlength="44"
        placeholder="A Treasure Map"
        value={desk.typed_title}
        on.input={desk.retitle(value)}
      />
    </label>
    <div class="setting">
      <label>
        "Ragged coasts"
        <input
          type="range"
          min="0"
          max="10"
          value={desk.sketch.roughness}
          on.input={desk.set_roughness(value)}
        />
      </label>
      <button
        class="ghost icon small"
        aria-label="New coasts"
        data-tip="Roughen the coasts another way"
        disabled={desk.sketch.roughness == 0}
        on.click={desk.reshape_coasts()}
      >
        <Icon name={icons.dices}/>
      </button>
    </div>
    <div class="setting">
      <span>"Compass"</span>
      <div class="segmented" role="group" aria-label="Compass">
        <CompassChoice
          compass={:four_points}
          label="4 points"
          tip="Only north, east, south and west"
        />
        <CompassChoice compass={:eight_points} label="8 points" tip="North-east and the like too"/>
      </div>
    </div>
  </div>
}

view CompassChoice(compass: Compass, label: Str, tip: Str) {
  <button
    class="small"
    data-tip={tip}
    aria-pressed={desk.sketch.compass == compass}
    on.click={desk.set_compass(compass)}
  >
    {label}
  </button>
}
