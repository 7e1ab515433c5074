// The picture of the yard, from above.
import extra/tui { Color, Frame, Style }
import ./dots { Dots }
import ./gates { Gate }
import ./shift { Shift }
import ./train { Train, body, pitch }

const asphalt: Color = :numbered(233)
const tractor_color: Color = :numbered(220)

const steel: Color = :numbered(250)

pub table gate_color(gate: Gate) -> Color {
  :a => :numbered(45)
  :b => :numbered(213)
  :c => :numbered(83)
  :d => :numbered(208)
}

pub fn badge_style(gate: Gate) -> Style {
  Style { color: :numbered(16), background: gate_color(gate), bold: true }
}

pub fn draw(edit frame: Frame, shift: Shift) {
  var dots = Dots.new(frame.columns, frame.rows, 3.0)
  draw_train(edit dots, shift.train)
  frame.put_frame(0, 0, dots.to_frame(asphalt))
}

fn draw_train(edit dots: Dots, train: Train) {
  for cart in train.carts {
    dots.line(cart.pose.at(pitch / 2.0), cart.pose.at(pitch), steel)
  }

  for cart in train.carts {
    dots.fill(body(cart.pose), gate_color(cart.gate))
    dots.label(body(cart.pose).center, cart.gate.letter, badge_style(cart.gate))
  }

  // The tractor has a narrow nose, to show which way it faces.
  dots.fill(train.tractor.rectangle(0.0, 1.9, 1.9), tractor_color)
  dots.fill(train.tractor.rectangle(1.9, 3.0, 1.1), tractor_color)
}
