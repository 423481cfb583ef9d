import ../rules/hunt { Hunt }
import ../rules/chart { Cell }
import ../rules/vector { Vector }
import ./route { DottedTrail, Start }
import ../rules/sketch { Mark }
import ./stamps { Marks }
import ./land { SeaAndLand }
import ./parchment { Aging, Border, Grid, Paper, view_box }

pub view TreasureMap(hunt: Hunt, marks: [Mark], serial: Int) {
  <svg class="map" viewBox={view_box} role="img" aria-label="The map">
    <Paper/>
    <SeaAndLand shores={hunt.shores} serial={serial}/>
    <Grid/>
    <Marks marks={marks}/>
    if hunt.route is :plotted(trail) {
      <DottedTrail trail={trail}/>
      <Start at={Vector.of(trail.start)} is_ashore={hunt.coast.is_land(Cell.under(trail.start))}/>
    }
    <Border/>
    <Aging serial={serial}/>
  </svg>
}
