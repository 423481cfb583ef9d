import ./ink { ink, moved_to, paper, sea_ink, sea_wash }
import ./labels { Label, font_size, line_height }

pub view Names(labels: [Label]) {
  // The pale outline lifts a name off the lines beneath it.
  <g
    text-anchor="middle"
    paint-order="stroke"
    stroke-width="3.5"
    stroke-linejoin="round"
    stroke-opacity="0.7"
  >
    for i, label in labels key i {
      is_island = label.kind == :island
      is_water = label.kind is :bay | :lake
      <text
        class="name"
        class.island={is_island}
        transform={moved_to(label.frame.center)}
        font-size={font_size(label.kind)}
        font-style={if is_island { "normal" } else { "italic" }}
        font-weight={if is_island { "bold" } else { "normal" }}
        letter-spacing={if is_island { "2" } else { "0" }}
        style.text-transform={if is_island { "uppercase" } else { "none" }}
        fill={if is_water { sea_ink } else { ink }}
        stroke={if label.is_ashore { paper } else { sea_wash }}
      >
        for row, line in label.lines key row {
          <tspan x="0" y={5.0 + line_height * (F64(row) - F64(label.lines.size - 1) / 2.0)}>
            "{line} "
          </tspan>
        }
      </text>
    }
  </g>
}
