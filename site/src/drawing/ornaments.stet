import ../rules/vector { Vector }
import ./ink { ems, green, ink, moved_to, ochre, paper, red_ink, sea_ink }
import ./parchment { paces_per_square, size, square }

// How far the rose's letters go from its middle.
pub const rose_reach = 68.0

// Half the size of each of the frames that cover the rose: three for its disc, and two for its
// needles and letters.
pub const rose_parts = [
  Vector { x: 37.5, y: 20.0 },
  Vector { x: 32.0, y: 32.0 },
  Vector { x: 20.0, y: 37.5 },
  Vector { x: rose_reach, y: 8.0 },
  Vector { x: 8.0, y: rose_reach },
]

pub view CompassRose(at: Vector) {
  <g class="rose" transform={moved_to(at)} stroke={ink} stroke-width="0.9" stroke-linejoin="round">
    <circle r="37" fill={paper} fill-opacity="0.6"/>
    <circle r="34" fill="none" stroke-width="3" stroke-dasharray="0.7 5.976"/>
    <circle r="31" fill="none"/>
    for degrees in [45, 135, 225, 315] { <Needle degrees={degrees} length={36} color={ochre}/> }
    for degrees in [90, 180, 270] { <Needle degrees={degrees} length={49} color={ink}/> }
    <Needle degrees={0} length={49} color={red_ink}/>
    <circle r="3" fill={paper}/>
    <g stroke="none" fill={ink} font-size="16" font-weight="bold" text-anchor="middle">
      <text y="-53" fill={red_ink}>"N"</text>
      <text x="58" y="5.5">"E"</text>
      <text y="64">"S"</text>
      <text x="-59" y="5.5">"W"</text>
    </g>
  </g>
}

view Needle(degrees: Int, length: Int, color: Literal) {
  <g transform="rotate({degrees})">
    <path d="M0 0L-7 -7L0 {-length}Z" fill={paper}/>
    <path d="M0 0L7 -7L0 {-length}Z" fill={color}/>
  </g>
}

pub view Serpent(at: Vector) {
  <g
    transform={moved_to(at)}
    fill={green}
    stroke={ink}
    stroke-width="1.1"
    stroke-linejoin="round"
    stroke-linecap="round"
    opacity="0.85"
  >
    <path d="M-27 -25l7 -5l-1 8l7 0l-4 6l6 3l-6 3M-2 0l1 -8l5 4l4 -7l3 7l6 -4l0 9" fill={red_ink}/>
    <path d="M-34 16C-37 2 -24 -4 -28 -12C-31 -15 -36 -11 -45 -10L-38 -15L-50 -17C-44 -21 -40 -28 -30 -26C-12 -22 -16 -4 -22 6Q-24 11 -22 16"/>
    <path d="M-8 16C-8 -12 24 -12 24 16H15C15 1 1 1 1 16Z"/>
    <path d="M33 16Q33 4 42 -2L38 -12L46 -7L53 -13L48 0Q41 7 42 16"/>
    <circle cx="-35" cy="-20" r="1" fill={ink}/>
    <path
      d="M-47 17q4 -4 8 0t8 0t8 0t8 0t8 0t8 0t8 0t8 0t8 0t8 0t8 0t8 0M-22 24q4 -3 8 0t8 0t8 0t8 0t8 0t8 0"
      fill="none"
      stroke={sea_ink}
    />
  </g>
}

// A scroll across the top of the border, which grows with its title.
pub view Banner(title: Str) {
  live font_size = min(28.0, 800.0 / ems(title))
  live half = max(@font_size * ems(title) / 2.0 + 34.0, 120.0)

  <g
    transform="translate({size.x / 2.0} -27)"
    stroke={ink}
    stroke-width="1.4"
    stroke-linejoin="round"
  >
    for side in [1, -1] {
      <g transform="scale({side} 1) translate({@half} 0)">
        <path d="M-20 -8H46L32 9L46 26H-20Z" fill={ochre}/>
        <path d="M-20 26L0 19H-20Z" fill={ink}/>
      </g>
    }
    <path d="M{-@half} -19Q0 -31 {@half} -19V19Q0 12 {-@half} 19Z" fill={paper}/>
    <text
      class="title"
      y="5"
      stroke="none"
      fill={ink}
      font-size={@font_size}
      font-style="italic"
      font-weight="bold"
      text-anchor="middle"
    >
      {title}
    </text>
  </g>
}

// The scale goes in the bottom margin, in line with the grid.
pub view Scale(caption: Str) {
  <g transform="translate(0 {size.y + 20.0})" fill={ink} font-size="13">
    for i in 0..4 {
      <rect
        x={F64(i) * square}
        width={square}
        height="5"
        fill={if i % 2 == 0 { ink } else { paper }}
        stroke={ink}
      />
    }
    for i in 0..=4 {
      <text class="scale" x={F64(i) * square} y="19" text-anchor="middle">
        "{i * paces_per_square}"
      </text>
    }
    <text x={4.0 * square + 14.0} y="11" font-size="15" font-style="italic">
      "paces, at {paces_per_square} to a square"
    </text>
    <text x={size.x} y="11" font-size="15" font-style="italic" text-anchor="end">{caption}</text>
  </g>
}
