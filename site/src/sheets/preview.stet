// A finished sheet on the screen.
import browser
import icons { Icon }
import extra/zoomable { Zoomable }
import ./sheets { DirectionsSheet, MapSheet }

pub view MapPreview(shows_answer: Bool) {
  <div class="preview">
    <Zoomable label={if shows_answer { "Answer map" } else { "Hunters' map" }}>
      <MapSheet shows_answer={shows_answer} serial={1}/>
    </Zoomable>
    <footer>
      <p>
        if shows_answer {
          "For you. Its numbers match the directions, and X marks the chest."
        } else {
          "For the hunters. It shows the start, but not the trail or the chest."
        }
      </p>
      <button on.click={save_map(if shows_answer { "answer-map.svg" } else { "treasure-map.svg" })}>
        <Icon name={icons.download}/>"Save as SVG"
      </button>
    </footer>
  </div>
}

// The map carries its own colors, so its markup is a whole picture.
fn save_map(file_name: Str) {
  map = document.query_selector(".preview .map") else panic("the button is under a map")
  Files.download(File([XMLSerializer().serialize_to_string(map)], file_name, type: "image/svg+xml"))
}

pub view DirectionsPreview() {
  <div class="preview"><DirectionsSheet/></div>
}
