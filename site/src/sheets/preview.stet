// A finished sheet on the screen.
import extra/zoomable { Zoomable }
import ./sheets { DirectionsSheet, MapSheet }

pub view MapPreview(shows_answer: Bool) {
  <div class="preview">
    <Zoomable label={if shows_answer { "Answer map" } else { "Hunters' map" }}>
      <MapSheet shows_answer={shows_answer} serial={1}/>
    </Zoomable>
    <footer>
      <p>
        if shows_answer {
          "This one is yours. Its numbers match the directions, and X marks the chest."
        } else {
          "This one is for the hunters. It shows where to begin, but not the trail or the chest."
        }
      </p>
    </footer>
  </div>
}

pub view DirectionsPreview() {
  <div class="preview"><DirectionsSheet/></div>
}
