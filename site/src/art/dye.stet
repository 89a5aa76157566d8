import colors { Color }

// A color as a color field gives it and an SVG file takes it, such as "#c9975b".
pub type Dye = Text
  where it.size == 7 and it[0] == '#' and it.bytes[1..].all(byte => byte.to_digit(16) is not none)

pub const ink: Dye = "#2e2428"
pub const cream: Dye = "#fbf5e9"

pub fn color_of(dye: Dye) -> Color { colors.parse(dye) else panic("a dye is six hex digits") }

// The dye for a line that has to show on this background.
pub fn line_color(background: Dye) -> Dye {
  (lightness, _, _) = color_of(background).to_oklab()
  if lightness < 0.47 { cream } else { ink }
}

expect line_color("#000000") == cream and line_color("#0000ff") == cream
expect line_color("#c9975b") == ink and line_color("#00ff00") == ink
expect Dye.of("url(#x)") is none and Dye.of("#12345g") is none
