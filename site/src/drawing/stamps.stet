// The little pictures of landmarks. Each is drawn around the origin.
import ../rules/sketch { Mark, Stamp }
import ../rules/vector { Vector }
import ./ink { green, ink, moved_to, ochre, paper, red_ink, stone, timber }
import ./room { Frame }

pub view Marks(marks: [Mark]) {
  // Those further south are nearer to the eye, so they go on top.
  for i, mark in marks.sorted_by(mark => mark.at.y) key i {
    <g
      class="mark {mark.stamp.name}"
      transform="{moved_to(Vector.of(mark.at))} scale({size_of(mark)})"
    >
      <StampPicture stamp={mark.stamp}/>
    </g>
  }
}

// Trees, rocks and hills vary a little with where they stand.
fn size_of(mark: Mark) -> F64 {
  if mark.stamp.spreads { 0.9 + F64((mark.at.x / 700 + mark.at.y / 300) % 7) / 20.0 } else { 1.15 }
}

pub fn frame_of(mark: Mark) -> Frame {
  (side, top, bottom) = extent(mark.stamp)
  scale = size_of(mark)
  Frame.reaching(Vector.of(mark.at), -side * scale, -top * scale, side * scale, bottom * scale)
}

// How far a picture's ink goes to either side, up and down.
table extent(stamp: Stamp) -> (F64, F64, F64) {
  :woods => (16.5, 16.5, 13.0)
  :rocks => (15.0, 12.0, 10.0)
  :hills => (20.0, 14.5, 10.0)
  :palm  => (16.0, 18.5, 12.0)
  :hut   => (15.0, 15.0, 11.0)
  :tower => (12.0, 17.0, 12.0)
  :well  => (12.0, 15.0, 12.0)
  :cave  => (17.0, 14.0, 11.0)
  :wreck => (19.0, 18.0, 12.5)
}

pub view StampPicture(stamp: Stamp) {
  <g fill="none" stroke={ink} stroke-width="1.15" stroke-linecap="round" stroke-linejoin="round">
    match stamp {
      :woods => {
        <Tree x={-8} y={1}/>
        <Tree x={8} y={3}/>
        <Tree x={-1} y={11}/>
      }
      :rocks => {
        <path d="M-8 5L-6 -6L0 -11L7 -6L9 5Z" fill={stone}/>
        <path d="M-14 8L-12 1L-6 -1L-2 8ZM4 9L6 3L11 2L14 9Z" fill={stone}/>
        <path d="M0 -11L2 -4L1 2M4 -3L6 0M-6 -1L-7 5" stroke-width="0.7"/>
      }
      :hills => {
        <path d="M-19 9Q-10 1 -6 -9Q-2 -17 2 -10Q8 2 19 9" fill="#e0c180"/>
        <path d="M-1 -11Q-3 -2 1 7M2 -4L4 6M6 0L8 7M11 5L12 8" stroke-width="0.7"/>
      }
      :palm => {
        <path d="M-4 11Q-4 0 1 -9L2 -8Q-1 1 0 11Z" fill={ochre}/>
        <path
          d="M1 -9Q-8 -14 -14 -4Q-7 -9 1 -9Q-3 -19 -10 -16Q-4 -14 1 -9Q4 -20 11 -17Q5 -14 1 -9Q11 -14 15 -4Q8 -9 1 -9Q8 -6 7 1Q5 -5 1 -9Q-7 -6 -7 1Q-4 -5 1 -9"
          fill={green}
        />
        <path d="M-9 11H6"/>
      }
      :hut => {
        <path d="M-9 -1V10H9V-1Z" fill={paper}/>
        <path d="M-14 0L0 -14L14 0Z" fill={ochre}/>
        <path d="M-2 10V3H2V10Z" fill={ink}/>
        <path d="M-1 -9L-7 0M0 -8V0M1 -9L7 0" stroke-width="0.6"/>
      }
      :tower => {
        <path d="M-7 11L-5 -8L-8 -10V-16H-4V-13H-2V-16H2V-13H4V-16H8V-10L5 -8L7 11Z" fill={stone}/>
        <path d="M-2 11V6Q0 3 2 6V11ZM0 -5V-1" fill={ink}/>
        <path d="M-5 -8H5M-11 11H11"/>
      }
      :well => {
        <path d="M-7 3V-8M7 3V-8M0 -7V-1"/>
        <path d="M-11 -7L-6 -14H6L11 -7Z" fill={red_ink}/>
        <path d="M-9 2V9Q0 13 9 9V2Q0 -1 -9 2Z" fill={stone}/>
        <path d="M-9 2Q0 6 9 2M-4 4V10M4 4V10" stroke-width="0.7"/>
      }
      :cave => {
        <path d="M-16 10L-12 -3L-5 -12L5 -13L12 -5L16 10Z" fill={stone}/>
        <path d="M-7 10Q-7 1 0 1T7 10Z" fill={ink}/>
        <path d="M-5 -5h0.1M5 -5h0.1" stroke-width="4.6"/>
      }
      :wreck => {
        <path d="M1 3L9 -17M1 -14L13 -9"/>
        <path d="M2 -13L12 -9L10 -2L7 -6L5 -3L3 -7L0 -6Z" fill={paper}/>
        <path d="M-17 -7L-9 -2L12 6L9 9H-9Q-14 3 -17 -7Z" fill={timber}/>
        <path d="M-17 10q3 -3 6 0t6 0t6 0t6 0t6 0t5 0"/>
      }
    }
  </g>
}

view Tree(x: Int, y: Int) {
  <g transform="translate({x} {y})">
    <path
      d="M-4 -4C-10 -5 -8 -12 -4 -12C-4 -18 4 -18 4 -12C8 -12 10 -5 4 -4Q0 -2 -4 -4Z"
      fill={green}
    />
    <path d="M0 1V-7"/>
  </g>
}
