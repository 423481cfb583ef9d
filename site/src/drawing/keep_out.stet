// Keep out patches, which are hatched and have a skull.
import ../rules/cordon { Cordon }
import ../rules/vector { Vector }
import ./ink { ink, line_through, moved_to, paper }

// The hatching reaches this far past an outline, so that a fence has some. With its rim, that's
// still short of the half pace that a trail keeps.
const spread = 3.0
const rim = 1.4

// Nothing is painted between the lines, so the coast still shows. They go both ways, since a fence
// could otherwise lie along them.
pub view KeepOuts(cordons: [Cordon], skulls: [Vector], serial: Int) {
  live outlines = cordons.map(cordon => line_through(cordon.dots.map(Vector.of)) + "Z")

  <g class="keep-out" stroke-linejoin="round" stroke-linecap="round">
    <defs>
      <pattern id="hatch-{serial}" width="9" height="9" patternUnits="userSpaceOnUse">
        <path d="M0 0L9 9M9 0L0 9" stroke={ink} stroke-width="0.7"/>
      </pattern>
      // This rubs out the rim wherever it's inside another loop, so that a patch has just one.
      <mask
        id="outside-{serial}"
        maskUnits="userSpaceOnUse"
        x="-10"
        y="-10"
        width="110%"
        height="110%"
      >
        <rect x="-10" y="-10" width="110%" height="110%" fill="white"/>
        <g fill="black" stroke="black" stroke-width={2.0 * spread}>
          for i, outline in @outlines key i { <path d={outline}/> }
        </g>
      </mask>
    </defs>
    <g
      class="hatching"
      fill="url(#hatch-{serial})"
      stroke="url(#hatch-{serial})"
      stroke-width={2.0 * spread}
    >
      for i, outline in @outlines key i { <path d={outline}/> }
    </g>
    <path
      d={@outlines.join("")}
      fill="none"
      stroke={ink}
      stroke-width={2.0 * (spread + rim)}
      mask="url(#outside-{serial})"
    />
    for i, at in skulls key i { <g class="skull" transform={moved_to(at)}><Skull/></g> }
  </g>
}

// A small patch, for a button or a list. It's drawn around the origin.
pub view KeepOutPicture() {
  <path
    d="M-17 -16H17V12H-17ZM-17 -7L-8 -16M-17 2L1 -16M-17 11L10 -16M-9 12L17 -14M0 12L17 -5M9 12L17 4"
    fill="none"
    stroke={ink}
  />
  <g transform="translate(0 -2)"><Skull/></g>
}

// How far a skull goes from its middle, with its pale rim.
pub const skull_reach = 13.0

view Skull() {
  <g fill={paper} stroke={ink} stroke-width="1.15" stroke-linecap="round" stroke-linejoin="round">
    // The pale rim lifts it off the hatching.
    <path d={crossbones} stroke={paper} stroke-width="7.5"/>
    <path d={head} stroke={paper} stroke-width="4.5"/>
    <path d={crossbones} stroke-width="4"/>
    <path d={crossbones} stroke={paper} stroke-width="1.8"/>
    <path d={head}/>
    <path d="M-3 -3h0.1M3 -3h0.1" stroke-width="3.8"/>
    <path d="M-0.7 1.4L0 0L0.7 1.4ZM-1.4 4V6.5M1.4 4V6.5" stroke-width="0.9"/>
  </g>
}

const head = "M-4 6.5V2.5C-11 -2 -7 -10 0 -10S11 -2 4 2.5V6.5Z"
const crossbones = "M-9.5 -6L9.5 8M9.5 -6L-9.5 8"
