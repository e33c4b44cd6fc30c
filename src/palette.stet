// The colors and marks that all of the screens share.
import extra/tui { Color, Run, Style }
import ./parts { Motion, Part }

pub const plain = Style {}
pub const strong = Style { bold: true }
pub const faint = Style { color: :numbered(243) }
pub const danger = Style { color: :numbered(196), bold: true }
pub const good = Style { color: :numbered(40), bold: true }
pub const hook_style = Style { color: :numbered(44) }
pub const star_style = Style { color: :numbered(220) }
pub const inventor_style = Style { color: :numbered(213), bold: true }

pub fn run(text: Str, style: Style) -> Run { Run { text, style } }

// Each motion has a shape as well as a color, so that the game can be played without colors.
table motion_glyph(motion: Motion) -> Str {
  :roll => "●"
  :push => "■"
  :pull => "§"
  :heat => "▲"
}

pub table motion_color(motion: Motion) -> Color {
  :roll => :numbered(39)
  :push => :numbered(178)
  :pull => :numbered(170)
  :heat => :numbered(202)
}

pub fn mark(motion: Motion) -> Run {
  Run { text: motion_glyph(motion), style: Style { color: motion_color(motion) } }
}

// A part's name between the motion that it accepts and the one that it delivers.
pub fn tag(part: Part, style: Style = plain) -> List<Run> {
  [mark(part.accepts), Run { text: part.name, style }, mark(part.delivers)]
}
