import ../rules/hunt { Hunt }
import ../rules/sketch { Mark }
import ../rules/vector { Vector }
import ./ink { typeface }
import ./keep_out { KeepOuts }
import ./land { SeaAndLand }
import ./layout { Layout }
import ./lettering { Names }
import ./ornaments { Banner, CompassRose, Scale, Serpent }
import ./parchment { Aging, Border, Grid, Paper, view_box }
import ./route { DottedTrail, Start }
import ./stamps { Marks }

// The hunters' copy has neither the trail nor the chest. `serial` has to differ between any two
// maps that are on the page at once.
pub view TreasureMap(
  title: Str,
  hunt: Hunt,
  marks: [Mark],
  layout: Layout,
  shows_answer: Bool,
  serial: Int,
) {
  <svg
    class="map"
    viewBox={view_box}
    font-family={typeface}
    role="img"
    aria-label={if shows_answer { "The map, with its trail" } else { "The map, without its trail" }}
  >
    <Paper/>
    <SeaAndLand shores={hunt.shores} serial={serial}/>
    <Grid/>
    <Border/>
    <CompassRose at={layout.rose}/>
    if layout.serpent is some(at) { <Serpent at={at}/> }
    if not hunt.cordons.is_empty() {
      <KeepOuts cordons={hunt.cordons} skulls={layout.skulls} serial={serial}/>
    }
    <Marks marks={marks}/>
    <Names labels={layout.labels}/>
    if hunt.trail() is some(trail) {
      if shows_answer {
        <g class="trail"><DottedTrail trail={trail} numbers={layout.numbers}/></g>
      }
      <Start at={Vector.of(trail.start)} is_ashore={hunt.starts_ashore()}/>
    }
    <Banner title={title}/>
    <Scale
      caption={
        if shows_answer {
          "The answer: keep it from the crew"
        } else {
          "Trust your compass, and count true"
        }
      }
    />
    <Aging serial={serial}/>
  </svg>
}
