import ../rules/hunt { Hunt }
import ./land { SeaAndLand }
import ./parchment { Aging, Border, Grid, Paper, view_box }

pub view TreasureMap(hunt: Hunt, serial: Int) {
  <svg class="map" viewBox={view_box} role="img" aria-label="The map">
    <Paper/>
    <SeaAndLand shores={hunt.shores} serial={serial}/>
    <Grid/>
    <Border/>
    <Aging serial={serial}/>
  </svg>
}
