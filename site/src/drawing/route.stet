// The trail, as the answer map shows it.
import ../rules/trail { Trail }
import ../rules/vector { Vector }
import ./ink { ink, line_through, moved_to, paper, red_ink, sea_ink, timber }
import ./room { Frame }

pub const number_radius = 8.5

pub view DottedTrail(trail: Trail, numbers: [Vector]) {
  for i, leg in trail.legs key i {
    color = if leg.way == :walk { red_ink } else { sea_ink }
    line = line_through([Vector.of(leg.from), Vector.of(leg.to())])
    <g stroke-linecap="round">
      <path d={line} stroke={paper} stroke-width="8" opacity="0.55"/>
      // There's a dot, or a dash at sea, for each pace.
      <path
        class="leg {leg.way.name}"
        d={line}
        stroke={color}
        stroke-width={if leg.way == :walk { 4.6 } else { 2.6 }}
        stroke-dasharray={if leg.way == :walk { "0 10" } else { "5 5" }}
      />
      <circle
        transform={moved_to(Vector.of(leg.from))}
        r="3.6"
        fill={paper}
        stroke={color}
        stroke-width="1.8"
      />
    </g>
  }
  for i, leg in trail.legs key i {
    <g class="leg-number" transform={moved_to(numbers[i])}>
      <circle r={number_radius} fill={if leg.way == :walk { red_ink } else { sea_ink }}/>
      <text y="4" fill={paper} font-size="11.5" font-weight="bold" text-anchor="middle">
        "{i + 1}"
      </text>
    </g>
  }
  <g class="chest" transform={moved_to(Vector.of(trail.chest))} fill="none" stroke-linecap="round">
    <path d={cross} stroke={paper} stroke-width="10" opacity="0.8"/>
    <path d={cross} stroke={red_ink} stroke-width="6"/>
  </g>
}

// How far the X's red ink goes from its middle.
pub const cross_reach = 16.0

const cross = "M-12 -13Q-2 -3 13 12M12 -13Q1 -2 -12 13"

// Every copy of the map shows where to begin: at a flag, or aboard a ship.
pub view Start(at: Vector, is_ashore: Bool) {
  <g class="start" transform={moved_to(at)} stroke={ink} stroke-width="1.4" stroke-linejoin="round">
    if is_ashore {
      <path
        class="flag"
        d="M0 0V-32Q6 -35 12 -31T25 -30L20 -24L25 -17Q18 -14 12 -18T0 -18"
        fill={red_ink}
      />
    } else {
      <g class="ship">
        <path d="M0 -4V-44l11 3l-11 3" fill={red_ink}/>
        <path d="M-12 -35H11Q17 -24 12 -12H-13Q-7 -24 -12 -35Z" fill={paper}/>
        <path d="M-24 -12H-14L-12 -7H15L29 -13L16 5H-17Z" fill={timber}/>
      </g>
    }
    <circle r="3.6" fill={red_ink} stroke={paper}/>
  </g>
}

// The frames that cover the flag or the ship.
pub fn start_frames(at: Vector, is_ashore: Bool) -> List<Frame> {
  parts: List<(F64, F64, F64, F64)> = if is_ashore {
    [(-1.0, -35.0, 26.0, -14.0), (-4.5, -14.0, 4.5, 4.5)]
  } else {
    [(-1.0, -45.0, 12.0, -35.0), (-16.0, -36.0, 15.0, -12.0), (-25.0, -14.0, 30.0, 6.0)]
  }

  parts.map(((left, top, right, bottom)) => Frame.reaching(at, left, top, right, bottom))
}
