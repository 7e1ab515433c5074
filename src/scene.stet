// The picture of the yard, from above.
import extra/tui { Color, Frame, Style }
import ./controls { ticks_per_second }
import ./dots { Dots, Ink }
import ./gates { Gate, route }
import ./geometry { Point, Pose, Rectangle }
import ./marks { marks_for }
import ./pickup { Bag, bags_in_reach }
import ./scenery { asphalt, idle_paint, wall_columns, wall_rows }
import ./shift { Shift }
import ./styles { badge_style, danger, gate_color, tractor_color }
import ./traffic { Truck }
import ./train { Cart, Fold, Train, body, pitch }
import ./yard

const ready: Color = :numbered(231)
const ghost_ink = Ink { color: :numbered(103), kind: :faint }
const ghost_style = Style { color: ghost_ink.color, background: asphalt }
const truck_color: Color = :numbered(252)
const honk_color: Color = :numbered(226)

const last_call_blink_ticks = ticks_per_second / 2
const honk_blink_ticks = 7

const belt_meters_per_tick = 0.12

// How far the dashed lines run out from a belt, and from a waiting cart's eye.
const lead_in_meters = 22
const approach_meters = 12

// The apron is twice as wide as it's deep, so it takes four columns for each row.
const columns_per_row = 4

fn blank_apron(rows: Size) -> Dots {
  Dots.new(rows * columns_per_row, rows, F64(rows * 4) / yard.height)
}

// Draws the yard as large as the frame allows, in the middle of it.
pub fn draw(edit frame: Frame, shift: Shift, ghost: Shift?) {
  rows = min(frame.rows - 2 * wall_rows, (frame.columns - 2 * wall_columns) / columns_per_row)
  if rows < 1 { return }

  picture = scenery.with_building(layers(rows, shift, ghost))
  frame.put_frame((frame.columns - picture.columns) / 2, (frame.rows - picture.rows) / 2, picture)
}

// Draws the apron's layers, from the bottom up. All that decides what hides what is here.
fn layers(rows: Size, shift: Shift, ghost: Shift?) -> Dots {
  // Once the shift is over, there's no dashed line, no mark, no ghost and no white bag.
  is_on = not shift.is_over()
  marks = marks_for(shift)
  ghost_parts = if is_on and ghost is some(other) { ghost_vehicles(other) } else { [] }
  white_bags = if is_on { bags_in_reach(shift.train.tractor, shift.loads) } else { [] }
  var dots = blank_apron(rows)

  // 1. Faint dots. Those in one cell add up, and all take the color of the last.
  if is_on { draw_lead_ins(edit dots, shift) }
  for (shape, _) in ghost_parts { dots.shade(shape, ghost_ink) }
  for mark in marks { mark.draw(edit dots) }

  // 2. Paint, and then solid dots. They add up likewise, but wipe the faint dots from their cells.
  for gate in Gate.all { scenery.draw_bay(edit dots, gate, bay_color(shift, gate)) }
  scenery.draw_stacks(edit dots)
  draw_delivery(edit dots, shift)
  draw_waiting(edit dots, shift)
  for truck in shift.traffic.trucks { dots.fill(truck.body(), truck_color) }
  draw_train(edit dots, shift.train)

  // 3. Text, which takes its cells from all that's before it. But a bag that isn't white stays
  // under solid dots, and a ghost's letter stays under paint too.
  label_carts(edit dots, shift)
  for bag in spilled_bags(shift) {
    if not white_bags.has(bag) and dots.ink_near(bag.place).kind is not :solid {
      draw_bag(edit dots, bag.place, gate_color(bag.gate))
    }
  }

  for (shape, letter) in ghost_parts {
    if dots.ink_near(shape.center).kind is :faint { dots.label(shape.center, letter, ghost_style) }
  }

  for truck in shift.traffic.trucks { label_truck(edit dots, truck) }
  for bag in white_bags { draw_bag(edit dots, bag.place, ready) }

  // 4. The marks' red, but only if all of it is hidden by now. It goes over the dots, or if it lies
  // wholly under text, over one cell of that. It never covers a white bag.
  if marks.any(mark => mark.warning_from is not none) {
    var red = blank_apron(rows)
    for mark in marks { mark.draw_warning(edit red) }
    for bag in white_bags { red.erase_near(bag.place) }
    dots.bring_out(red, asphalt)
  }

  dots
}

// Dashed lines run out from the belt that the last cart needs, and from each waiting cart's eye.
fn draw_lead_ins(edit dots: Dots, shift: Shift) {
  if shift.cart_to_deliver() is some(last) {
    scenery.draw_lead_in(edit dots, yard.belt(last.gate), lead_in_meters)
  }

  for cart in shift.waiting {
    scenery.draw_lead_in(edit dots, Pose { ..cart.pose, position: cart.eye() }, approach_meters)
  }
}

// The body and the letter of each vehicle in the ghost's string, while its shift lasts.
fn ghost_vehicles(ghost: Shift) -> List<(Rectangle, Text)> {
  if ghost.is_over() { return [] }
  tractor: (Rectangle, Text) = (body(ghost.train.tractor), "G")
  [tractor] + ghost.train.carts.map(cart => (body(cart.pose), cart.gate.letter.lower_ascii()))
}

// Something that blinks has two looks, and shows each for `ticks_each` in turn.
fn is_first_look(ticks: Size, ticks_each: Int) -> Bool { ticks % (2 * ticks_each) < ticks_each }

// Only the bay that the last cart needs is lit. It turns white when the cart is lined up in it, and
// otherwise flashes red during the last call.
fn bay_color(shift: Shift, gate: Gate) -> Color {
  if shift.is_over() or shift.cart_to_deliver()?.gate != gate { return idle_paint }
  if shift.is_lined_up() { return ready }
  is_flashing = shift.is_last_call(gate) and is_first_look(shift.ticks, last_call_blink_ticks)
  if is_flashing { danger } else { gate_color(gate) }
}

// A cart that has just been unhooked is drawn up its belt, into the building, until the next event.
fn draw_delivery(edit dots: Dots, shift: Shift) {
  if shift.last_event is some((tick, :delivered(cart))) {
    travel =
      yard.belt(cart.gate).heading.forward() * (F64(shift.ticks - tick) * belt_meters_per_tick)
    dots.fill(
      body(Pose { ..cart.pose, position: cart.pose.position - travel }),
      gate_color(cart.gate),
    )
  }
}

fn waiting_color(shift: Shift, cart: Cart) -> Color {
  if shift.train.can_reach(cart) { ready } else { gate_color(cart.gate) }
}

fn draw_waiting(edit dots: Dots, shift: Shift) {
  for cart in shift.waiting {
    color = waiting_color(shift, cart)
    dots.line(cart.pose.at(pitch / 2.0), cart.eye(), Ink { color })
    dots.fill(body(cart.pose), color)
  }
}

table hitch_color(fold: Fold) -> Color {
  :easy  => :numbered(250)
  :tight => :numbered(226)
  :sharp => danger
}

fn draw_train(edit dots: Dots, train: Train) {
  for i, cart in train.carts {
    dots.line(cart.pose.at(pitch / 2.0), cart.pose.at(pitch), Ink {
      color: hitch_color(train.fold(i)),
    })
  }

  for i, cart in train.carts {
    dots.fill(body(cart.pose), if train.fold(i) is :sharp { danger } else { gate_color(cart.gate) })
  }

  // The tractor has a narrow nose, to show which way it faces.
  dots.fill(train.tractor.rectangle(0.0, 1.9, 1.9), tractor_color)
  dots.fill(train.tractor.rectangle(1.9, 3.0, 1.1), tractor_color)
}

// Each cart has its letter, and a waiting one has its eye too.
fn label_carts(edit dots: Dots, shift: Shift) {
  for cart in shift.waiting {
    color = waiting_color(shift, cart)
    dots.label(cart.eye(), "○", Style { color, background: asphalt, bold: true })
    dots.label(body(cart.pose).center, cart.gate.letter, Style {
      ..badge_style(cart.gate),
      background: color,
    })
  }

  for cart in shift.train.carts {
    dots.label(body(cart.pose).center, cart.gate.letter, badge_style(cart.gate))
  }
}

// Returns every bag that's on the ground, in the order of their flights.
fn spilled_bags(shift: Shift) -> List<Bag> {
  var bags = List<Bag>()
  for gate in route(shift.duty) {
    for index, place in shift.loads[Int(gate)].spilled { bags.push(Bag { gate, index, place }) }
  }

  bags
}

// One that fell inside the wall is drawn at the edge of the apron.
fn draw_bag(edit dots: Dots, place: Point, color: Color) {
  dots.label_near(place, '▪', Style { color, background: asphalt })
}

// A truck honks while it waits for the way to clear. Its name can be wider than it is.
fn label_truck(edit dots: Dots, truck: Truck) {
  is_honking = not is_first_look(truck.ticks_waited, honk_blink_ticks)
  text: Text = if is_honking { "HONK" } else { truck.service.name }
  background = if is_honking { honk_color } else { truck_color }
  dots.label(truck.pose.position, text, Style { color: :numbered(16), background })
}
