// Where the hunter has been, drawn on a clear sheet over the map.
import ../drawing/ink { ink, line_through, moved_to, paper, red_ink, timber }
import ../drawing/parchment { view_box }
import ../rules/hunter { Hunter }
import ../rules/vector { Vector }

const gold: Literal = "#f5c431"

pub view Tracks(hunter: Hunter, is_won: Bool) {
  <svg
    class="tracks"
    viewBox={view_box}
    aria-hidden="true"
    stroke-linecap="round"
    stroke-linejoin="round"
  >
    for i, hole in hunter.holes key i {
      <ellipse
        class="hole"
        transform={moved_to(Vector.of(hole))}
        rx="10"
        ry="6.5"
        fill={ink}
        stroke={timber}
        stroke-width="4"
      />
    }
    <path
      d={line_through(hunter.corners().map(Vector.of))}
      fill="none"
      stroke={ink}
      stroke-width="4"
      stroke-dasharray="0 10"
    />
    <g
      class="hunter"
      transform={moved_to(Vector.of(hunter.position()))}
      stroke={ink}
      stroke-width="1.4"
    >
      if is_won { <Chest/> } else { <Pirate/> }
    </g>
  </svg>
}

view Pirate() {
  <path d="M0 0L-9 -17H9Z" fill={ink}/>
  <circle cy="-24" r="12" fill={paper}/>
  <path d="M-12 -26A12 12 0 0 1 12 -26L20 -30L18 -21L12 -26Z" fill={red_ink}/>
  <path d="M-4 -17Q0 -14 4 -17M-11 -20L6 -26" fill="none"/>
  <circle cx="-4" cy="-22" r="2.4" fill={ink}/>
  <circle cx="5" cy="-22" r="0.8" fill={ink}/>
}

view Chest() {
  <g class="treasure">
    for ray in 0..12 {
      <path
        transform="translate(0 -8) rotate({ray * 30})"
        d="M0 -36V{-48 - ray % 2 * 10}"
        stroke={gold}
        stroke-width="5"
      />
    }
    <path d="M-20 -8L-23 -26Q0 -36 23 -26L20 -8Z" fill={ink}/>
    <path d="M-19 -6Q-14 -18 -7 -14Q0 -24 7 -15Q15 -18 19 -6Z" fill={gold}/>
    <path d="M-22 -7H22L20 14H-20Z" fill={timber}/>
    <path d="M-15 -7V14H-11V-7ZM11 -7V14H15V-7ZM-4 -7H4V3H-4Z" fill={gold} stroke-width="0.9"/>
  </g>
}
