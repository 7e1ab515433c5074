// The picture of the yard, from above.
import extra/tui { Color, Frame, Style }
import ./dots { Dots, Ink }
import ./gates { Gate, route }
import ./geometry { Point, Pose }
import ./marks { marks_for }
import ./pickup { bags_in_reach }
import ./scenery { asphalt, idle_paint, wall_columns, wall_rows }
import ./shift { Shift }
import ./styles { badge_style, danger, gate_color, tractor_color }
import ./traffic { Truck }
import ./train { Cart, Fold, Train, body, pitch }
import ./yard

const ready: Color = :numbered(231)
const ghost_ink = Ink { color: :numbered(103), kind: :faint }
const truck_color: Color = :numbered(252)

const belt_meters_per_tick = 0.12

// How far the dashed lines run out from a belt, and from a waiting cart's eye.
const lead_in_meters = 22
const approach_meters = 12

// The apron is twice as wide as it's deep, so it takes four columns for each row.
const columns_per_row = 4

fn blank_apron(rows: Size) -> Dots {
  Dots.new(rows * columns_per_row, rows, F64(rows * 4) / yard.height)
}

// Draws the yard as large as the frame allows, in the middle of it.
pub fn draw(edit frame: Frame, shift: Shift, ghost: Shift?) {
  rows = min(frame.rows - 2 * wall_rows, (frame.columns - 2 * wall_columns) / columns_per_row)
  if rows < 1 { return }

  var dots = blank_apron(rows), red_marks = blank_apron(rows)
  for gate in Gate.all { scenery.draw_bay(edit dots, gate, bay_color(shift, gate)) }
  scenery.draw_stacks(edit dots)
  draw_delivery(edit dots, shift)
  for cart in shift.waiting { draw_waiting(edit dots, cart, shift.train.can_reach(cart)) }
  for truck in shift.traffic.trucks { dots.fill(truck.body(), truck_color) }
  draw_train(edit dots, shift.train)
  draw_spills(edit dots, shift)

  // What's faint goes around what's solid. The marks are last, so the ghost can't hide their
  // colors.
  if not shift.is_over() {
    if shift.cart_to_deliver() is some(last) {
      scenery.draw_lead_in(edit dots, yard.belt(last.gate), lead_in_meters)
    }

    for cart in shift.waiting { draw_approach(edit dots, cart) }
    if ghost is some(other) and not other.is_over() { draw_ghost(edit dots, other.train) }
    for mark in marks_for(shift) {
      mark.draw(edit dots)
      mark.draw_warning(edit red_marks)
    }
  }

  // A truck's name can be wider than the truck, and the ghost's letters mustn't break into it.
  for truck in shift.traffic.trucks { label_truck(edit dots, truck) }

  // Nothing hides a white bag, and only a white bag can hide all the warning of a spill.
  if not shift.is_over() {
    for bag in bags_in_reach(shift.train.tractor, shift.loads) {
      draw_bag(edit dots, bag.place, ready)
      red_marks.erase_near(bag.place)
    }

    dots.bring_out(red_marks, asphalt)
  }

  picture = scenery.with_building(dots)
  frame.put_frame((frame.columns - picture.columns) / 2, (frame.rows - picture.rows) / 2, picture)
}

// Only the bay that the last cart needs is lit. It turns white when the cart is lined up in it, and
// otherwise flashes red during the last call.
fn bay_color(shift: Shift, gate: Gate) -> Color {
  if shift.is_over() or shift.cart_to_deliver()?.gate != gate { return idle_paint }
  if shift.is_lined_up() { return ready }
  if shift.is_last_call(gate) and shift.ticks % 20 < 10 { danger } else { gate_color(gate) }
}

// A cart that has just been unhooked is drawn up its belt, into the building.
fn draw_delivery(edit dots: Dots, shift: Shift) {
  if shift.last_event is some((tick, :delivered(cart))) {
    travel =
      yard.belt(cart.gate).heading.forward() * (F64(shift.ticks - tick) * belt_meters_per_tick)
    dots.fill(
      body(Pose { ..cart.pose, position: cart.pose.position - travel }),
      gate_color(cart.gate),
    )
  }
}

fn draw_waiting(edit dots: Dots, cart: Cart, is_in_hitching_reach: Bool) {
  color = if is_in_hitching_reach { ready } else { gate_color(cart.gate) }
  dots.line(cart.pose.at(pitch / 2.0), cart.eye(), Ink { color })
  dots.fill(body(cart.pose), color)
  dots.label(cart.eye(), "○", Style { color, background: asphalt, bold: true })
  dots.label(body(cart.pose).center, cart.gate.letter, Style {
    ..badge_style(cart.gate),
    background: color,
  })
}

fn draw_approach(edit dots: Dots, cart: Cart) {
  scenery.draw_lead_in(edit dots, Pose { ..cart.pose, position: cart.eye() }, approach_meters)
}

fn draw_ghost(edit dots: Dots, train: Train) {
  for shape in train.bodies() { dots.shade(shape, ghost_ink) }
  label_ghost(edit dots, train.tractor, "G")
  for cart in train.carts {
    label_ghost(edit dots, cart.pose, cart.gate.letter.lower_ascii())
  }
}

fn label_ghost(edit dots: Dots, vehicle: Pose, letter: Str) {
  place = body(vehicle).center
  if dots.ink_near(place).kind is :faint {
    dots.label(place, letter, Style { color: ghost_ink.color, background: asphalt })
  }
}

// A truck honks while it waits for the way to clear.
fn label_truck(edit dots: Dots, truck: Truck) {
  is_honking = truck.ticks_waited % 14 >= 7
  text: Text = if is_honking { "HONK" } else { truck.service.name }
  background = if is_honking { hitch_color(:tight) } else { truck_color }
  dots.label(truck.pose.position, text, Style { color: :numbered(16), background })
}

fn draw_spills(edit dots: Dots, shift: Shift) {
  for gate in route(shift.duty) {
    for place in shift.load_for(gate).spilled {
      if dots.ink_near(place).kind is not :solid { draw_bag(edit dots, place, gate_color(gate)) }
    }
  }
}

// One that fell inside the wall is drawn at the edge of the apron.
fn draw_bag(edit dots: Dots, place: Point, color: Color) {
  dots.label_near(place, '▪', Style { color, background: asphalt })
}

table hitch_color(fold: Fold) -> Color {
  :easy  => :numbered(250)
  :tight => :numbered(226)
  :sharp => danger
}

fn draw_train(edit dots: Dots, train: Train) {
  for i, cart in train.carts {
    dots.line(cart.pose.at(pitch / 2.0), cart.pose.at(pitch), Ink {
      color: hitch_color(train.fold(i)),
    })
  }

  for i, cart in train.carts {
    color = if train.fold(i) is :sharp { danger } else { gate_color(cart.gate) }
    dots.fill(body(cart.pose), color)
    dots.label(body(cart.pose).center, cart.gate.letter, badge_style(cart.gate))
  }

  // The tractor has a narrow nose, to show which way it faces.
  dots.fill(train.tractor.rectangle(0.0, 1.9, 1.9), tractor_color)
  dots.fill(train.tractor.rectangle(1.9, 3.0, 1.1), tractor_color)
}
