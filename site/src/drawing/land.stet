import ../rules/shores { Shore }
import ./ink { ink, line_through, ochre, paper, sea_ink, sea_wash }
import ./parchment { size }

// How wide each ripple's ring is, and how strong its ink is. The widest comes first.
const ripples = [(62.0, 0.2), (40.0, 0.3), (23.0, 0.42), (10.0, 0.55)]

pub view SeaAndLand(shores: [Shore], serial: Int) {
  live coast = shores.map(shore => line_through(shore.points) + "Z").join("")

  <defs>
    <clipPath id="sheet-{serial}"><rect width={size.x} height={size.y}/></clipPath>
    <clipPath id="land-{serial}"><path d={@coast}/></clipPath>
  </defs>
  <rect width={size.x} height={size.y} fill={sea_wash}/>
  <g fill="none" stroke-linejoin="round">
    // A ripple is a wide stroke of ink, with all but its rim painted out. Those of neighboring
    // islands then run together by themselves.
    <g clip-path="url(#sheet-{serial})">
      for i, (width, strength) in ripples key i {
        <path d={@coast} stroke={sea_ink} stroke-width={width} opacity={strength}/>
        <path d={@coast} stroke={sea_wash} stroke-width={width - 1.6}/>
        <path d={@coast} stroke={sea_ink} stroke-width={width} opacity="{0.05 * F64(i)}"/>
      }
    </g>
    <path class="land" d={@coast} fill={paper}/>
    <g clip-path="url(#land-{serial})" stroke={ochre}>
      for width in [34, 19, 8] { <path d={@coast} stroke-width={width} opacity="0.17"/> }
    </g>
    <path d={@coast} stroke={ink} stroke-width="1.7"/>
  </g>
}
