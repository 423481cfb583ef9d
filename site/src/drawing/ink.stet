// The map's colors. They're attributes and not styles, so that a saved picture keeps them.
import ../rules/vector { Vector }

pub const ink: Literal = "#43290f"
pub const faded_ink: Literal = "#6f5430"
pub const red_ink: Literal = "#a32817"
pub const sea_ink: Literal = "#2b4d4b"
pub const paper: Literal = "#f3e2b6"
pub const sea_wash: Literal = "#c9d0b0"
pub const ochre: Literal = "#cf9f52"
pub const green: Literal = "#93a35c"
pub const stone: Literal = "#c4b494"
pub const timber: Literal = "#96642f"

pub const typeface: Literal = "'Iowan Old Style', 'Palatino Linotype', Palatino, Georgia, serif"

pub fn pair(point: Vector) -> Text { "{point.x.to_fixed(1)} {point.y.to_fixed(1)}" }

pub fn line_through(points: [Vector]) -> Text {
  if points.is_empty() { "" } else { "M" + points.map(pair).join("L") }
}

pub fn moved_to(point: Vector) -> Text { "translate({pair(point)})" }

// About how wide some writing is, as a multiple of its font size. It's a generous guess, since the
// typeface depends on the device.
pub fn ems(text: Str) -> F64 {
  var width = 0.0
  for letter in text.chars {
    width += match letter {
      ' ' | 'i' | 'l' | 't' | 'f' | 'j' | '\'' | '.' | ',' => 0.32
      'm' | 'w' | 'A'..='L' | 'N'..='V' | 'X'..='Z' => 0.74
      '!'..='L' | 'a'..='z' | 'À'..='џ' => 0.54
      else => 1.0
    }
  }

  width
}

expect ems("little") < ems("normal") < ems("NORMAL") < ems("宝の地図です")
