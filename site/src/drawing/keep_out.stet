// Keep out patches, which are hatched and have a skull.
import ./ink { ink, paper }

// A small patch, for a button or a list. It's drawn around the origin.
pub view KeepOutPicture() {
  <path
    d="M-17 -16H17V12H-17ZM-17 -7L-8 -16M-17 2L1 -16M-17 11L10 -16M-9 12L17 -14M0 12L17 -5M9 12L17 4"
    fill="none"
    stroke={ink}
  />
  <g transform="translate(0 -2)"><Skull/></g>
}

view Skull() {
  <g fill={paper} stroke={ink} stroke-width="1.15" stroke-linecap="round" stroke-linejoin="round">
    // The pale rim lifts it off the hatching.
    <path d={crossbones} stroke={paper} stroke-width="7.5"/>
    <path d={head} stroke={paper} stroke-width="4.5"/>
    <path d={crossbones} stroke-width="4"/>
    <path d={crossbones} stroke={paper} stroke-width="1.8"/>
    <path d={head}/>
    <path d="M-3 -3h0.1M3 -3h0.1" stroke-width="3.8"/>
    <path d="M-0.7 1.4L0 0L0.7 1.4ZM-1.4 4V6.5M1.4 4V6.5" stroke-width="0.9"/>
  </g>
}

const head = "M-4 6.5V2.5C-11 -2 -7 -10 0 -10S11 -2 4 2.5V6.5Z"
const crossbones = "M-9.5 -6L9.5 8M9.5 -6L-9.5 8"
