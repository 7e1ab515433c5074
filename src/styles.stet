// The styles and colors that the screens share.
import extra/tui { Color, Style }
import ./gates { Gate }

pub const muted = Style { dim: true }
pub const alarm = Style { color: :red, bold: true }
pub const warning = Style { color: :yellow }
pub const good = Style { color: :green, bold: true }

pub const tractor_color: Color = :numbered(220)
pub const danger: Color = :numbered(196)

pub table gate_color(gate: Gate) -> Color {
  :a => :numbered(45)
  :b => :numbered(213)
  :c => :numbered(83)
  :d => :numbered(208)
}

pub fn badge_style(gate: Gate) -> Style {
  Style { color: :numbered(16), background: gate_color(gate), bold: true }
}
