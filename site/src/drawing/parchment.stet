// The paper that a map is drawn on, and its border.
import extra/perlin
import ../rules/point { sheet_height, sheet_width, Point }
import ../rules/vector { Vector, resample, units_per_pace }
import ./ink { faded_ink, ink, line_through, paper }

// The part that can be drawn on has its top left corner at the origin.
pub const size = Vector.of(Point { x: sheet_width, y: sheet_height })

// The whole paper, with its margins.
pub const paper_corner = Vector { x: -44.0, y: -66.0 }
pub const paper_size = size + Vector { x: 88.0, y: 126.0 }
pub const view_box = "{paper_corner.x} {paper_corner.y} {paper_size.x} {paper_size.y}"

// Where the pointer is on the map, for a handler whose element the paper fills.
pub fn on_paper(event: PointerEvent) -> Vector {
  paper_corner + Vector { x: event.x, y: event.y } * (paper_size.x / event.width)
}

pub const paces_per_square = 5
pub const square = F64(paces_per_square) * units_per_pace

const torn_edge = tear_edge()

fn tear_edge() -> Text {
  from = paper_corner + 5.0
  to = paper_corner + paper_size - 5.0
  corners = [from, Vector { x: to.x, y: from.y }, to, Vector { x: from.x, y: to.y }, from]
  noise = perlin.Noise { grid_spacing: 90.0, seed: 4, octaves: 4, gain: 0.7 }
  middle = (from + to) / 2.0
  torn = resample(corners, 6.0).map(point => {
    wear = noise.sample(point.x, point.y)
    point + (middle - point).unit() * (2.0 + 7.0 * wear + 45.0 * max(wear - 0.2, 0.0).powi(2))
  })

  line_through(torn) + "Z"
}

pub view Paper() { <path d={torn_edge} fill={paper}/> }

// Stains, folds and scorched edges, to lay over all the ink. `serial` keeps this copy's ids
// apart from those of any other map on the page.
pub view Aging(serial: Int) {
  <defs>
    <filter id="stains-{serial}" x="0" y="0" width="1" height="1">
      <feTurbulence type="fractalNoise" baseFrequency="0.005 0.007" numOctaves="5" seed="11"/>
      <feColorMatrix values="0 0 0 0 0.5  0 0 0 0 0.3  0 0 0 0 0.08  0.75 0 0 0 -0.3"/>
    </filter>
    <filter id="scorch-{serial}"><feGaussianBlur stdDeviation="13"/></filter>
    <clipPath id="torn-{serial}"><path d={torn_edge}/></clipPath>
  </defs>
  <g clip-path="url(#torn-{serial})" fill="none">
    <path d={torn_edge} fill={paper} filter="url(#stains-{serial})"/>
    <path
      d={torn_edge}
      stroke="#8a5218"
      stroke-width="28"
      opacity="0.5"
      filter="url(#scorch-{serial})"
    />
    <path d={torn_edge} stroke="#4a2608" stroke-width="3" opacity="0.55"/>
    <path
      d="M331 -70L335 770M668 -70L665 770M-50 346L1050 349"
      stroke={ink}
      stroke-width="5"
      opacity="0.045"
    />
    <path d="M334 -70L338 770M671 -70L668 770M-50 349L1050 352" stroke="white" opacity="0.25"/>
  </g>
}

// Faint squares to count paces by.
pub view Grid() {
  <g class="grid" stroke={faded_ink} stroke-width="0.5" opacity="0.38">
    for i in 1..(size.x / square).to_int_clamped() { <path d="M{F64(i) * square} 0V{size.y}"/> }
    for i in 1..(size.y / square).to_int_clamped() { <path d="M0 {F64(i) * square}H{size.x}"/> }
  </g>
}

// The border is checkered in step with the grid.
pub view Border() {
  <g fill="none" stroke={ink}>
    <rect x="-3" y="-3" width={size.x + 6.0} height={size.y + 6.0} stroke={paper} stroke-width="6"/>
    <path
      d="M0 -3H{size.x}M0 {size.y + 3.0}H{size.x}M-3 0V{size.y}M{size.x + 3.0} 0V{size.y}"
      stroke-width="6"
      stroke-dasharray="{square}"
      opacity="0.8"
    />
    <rect width={size.x} height={size.y}/>
    <rect x="-6" y="-6" width={size.x + 12.0} height={size.y + 12.0}/>
    <rect x="-11" y="-11" width={size.x + 22.0} height={size.y + 22.0} stroke-width="1.8"/>
  </g>
}
