import random
import ./gates { Duty, duty_with }
import ./geometry { east, point }
import ./ghost { Ghost }
import ./shift { stopped_dead, with_bag_at, with_tractor_at }
import ./testing/driver {
  drive_red_eye, drive_shift, drive_to_jackknife, plan_bacd, plan_badc, plan_cabd, swerve,
}
import ./testing/game { Game, up }
import ./testing/legs { Leg, after, after_legs, random_leg }
import ./testing/picture {
  Picture, Spot, cell_showing, drawn_in, red, red_eye_rows, spot_for, usual_rows, white,
}

// Drives whole shifts at random. After each leg, `check` gets the shift, a ghost, and how many rows
// the apron is to have, which at 80 by 24 is 18 or 19. The ghost is the same drive a leg behind, so
// its letters are often in the way.
fn after_random_legs(games: Int, check: fn(Shift, Shift, Size)) {
  var rng = random.new(5)
  for game in 0..games {
    var shift = if game % 10 == 9 {
      drive_red_eye(plan_badc[..1 + game / 10 % 5]).shift
    } else {
      Shift.new(duty_with(1 + game % 4))
    }

    while not shift.is_over() {
      ghost = shift
      shift = after_legs(shift, [random_leg(edit rng)])
      if rng.below(2) == 0 { shift = after(shift, [:brake], 11) }
      check(shift, ghost, if rng.below(2) == 0 { 18 + rng.below(2) } else { 1 + rng.below(40) })
    }
  }
}

fn lit_bays(shift: Shift) -> List<Gate> {
  Gate.all.filter(gate => bay_color(shift, gate) != idle_paint)
}

test "no bay is lit until all are hitched, and then it's the last cart's, even in another's last call" {
  expect lit_bays(drive_red_eye(plan_badc[..each(0..4)]).shift) == []
  expect lit_bays(drive_red_eye(plan_badc[..4]).shift) == [:c]

  buried = drive_red_eye(plan_cabd).shift
  last_call = after(buried, [], 3400 - buried.ticks)
  expect lit_bays(last_call) == [:b] and bay_color(last_call, :b) == gate_color(:b)
}

test "the bay is white just while the cart is inside it and lined up" {
  var ghost = Ghost.new(swerve()), fits = List<yard.Fit>()
  while not ghost.shift.is_over() {
    fit = yard.fit(ghost.shift.train.carts[0])
    fits.push_unique(fit)
    expect (bay_color(ghost.shift, :a) == :numbered(231)) == (fit is :parked)
    ghost.advance()
  }

  expect fits == [:outside, :crooked, :parked]
}

test "in the last call, the bay's lines are red for the first half of each second" {
  var game = Game.new("1{up} ")
  for now in 0..900 {
    game.wait_until(now)
    picture = game.picture()
    color = if now >= 600 and now % 20 < 10 { red } else { gate_color(:a) }
    for x in [26.01, 30.0] {
      // The top line and the building are above the apron, and the building is to its left.
      (column, row) = spot_for(point(x, 4.0), usual_rows)
      expect picture.at((column + 2, row + 2))?.style.color == color
    }
  }
}

test "g doesn't take a delivered cart off its belt" {
  var game = Game.driven_by(drive_shift(:day_shift).until_delivered(:b))
  before = game.screen()
  after = game.play("g")
  expect before.contains("Cart B is on the Bogota belt!") and after.contains("No bag to pick up.")
  expect after.lines()[..22] == before.lines()[..22]
}

test "a waiting cart shows its letter, its eye and a line to back along" {
  shift = Shift.new(:red_eye)
  cart = shift.waiting[each(0..4)]
  badge = cell_showing(body(cart.pose).center, shift, red_eye_rows)
  expect "{badge.glyph}" == cart.gate.letter and badge.style == badge_style(cart.gate)
  expect cell_showing(cart.eye(), shift, red_eye_rows).glyph == '○'
  expect cell_showing(cart.pose.at(pitch + 1.5), shift, red_eye_rows).style.color == idle_paint
}

test "a waiting cart is white just while it's in reach, even if the tractor is rolling" {
  var ghost = Ghost.new(drive_red_eye(plan_badc[..1]).recording), was_white_rolling = false
  while ghost.shift.train.carts.is_empty() {
    for cart in ghost.shift.waiting {
      badge = cell_showing(body(cart.pose).center, ghost.shift, red_eye_rows)
      is_white = badge.style.background == ready
      expect is_white == ghost.shift.train.can_reach(cart)
      if is_white and ghost.shift.speed != 0 { was_white_rolling = true }
    }

    ghost.advance()
  }

  expect was_white_rolling and drawn_in(ghost.shift, ready) == ""
}

test "trucks and spilled bags are drawn" {
  start = Shift.new(:learner)
  expect drawn_in(start, truck_color) == "" and not drawn_in(start, gate_color(:a)).contains("▪")

  later = after_legs(start, [Leg(:reverse, -6, 80), Leg(:forward, -6, 20)])
  expect drawn_in(later, truck_color) != "" and drawn_in(later, gate_color(:a)).contains("▪")
}

test "a truck that's stopped by a waiting cart shows HONK and its name in turn" {
  var game = Game.new("5{up} ")
  for (tenths, is_honking) in [
    (71, false),
    (75, true),
    (78, false),
    (82, true),
    (85, false),
    (88, true),
    (92, false),
  ] {
    game.wait_until(2 * tenths)
    screen = game.screen()
    expect screen.contains("HONK") == is_honking and screen.contains("fuel") == not is_honking
  }
}

// Returns the letters on the ghost, in alphabetical order.
fn ghost_letters(shift: Shift, ghost: Shift) -> Text {
  drawn = drawn_in(shift, ghost_ink.color, ghost)
  ["G", "a", "b", "c", "d"].filter(letter => drawn.contains(letter)).join("")
}

test "the ghost's carts have lower-case letters, over the marks but not under anything solid" {
  start = Shift.new(:tonight)
  expect ghost_letters(start, start) == ""

  // The ghost is two carts further back, so its last two are on the marks.
  expect ghost_letters(start, after(start, [:gear_down, :gear_down], 47)) == "cd"

  // The player drives off, and then the first truck crosses the ghost's cart C.
  expect ghost_letters(after(start, [:gear_up], 130), start) == "Gabd"
  expect ghost_letters(after(start, [:gear_up], 170), start) == "Gabcd"
}

test "the ghost's carts are drawn only while they're hitched" {
  (errands, letters) = each((0, "G"), (1, "Gb"), (2, "Gab"), (3, "Gabc"))
  ghost = drive_red_eye(plan_bacd[..errands]).shift

  // The player has cleared the stands, so no cart hides the ghost's.
  expect ghost_letters(drive_red_eye(plan_cabd[..4]).shift, ghost) == letters
}

test "a ghost's letter doesn't break into the name of a truck beside it" {
  var frame = Frame.new((80, 20))
  draw(edit frame, drive_red_eye(plan_cabd).shift, drive_red_eye(plan_bacd[..3]).shift)
  expect frame.text().contains("fuel")
}

test "a bag in reach is white, even while the string rolls, until it's picked up or the shift ends" {
  stopped = drive_to_jackknife(:learner, 6).shift
  expect drawn_in(stopped, ready) == "▪" and drawn_in(after(stopped, [:gear_up], 5), ready) == "▪"
  expect drawn_in(after(stopped, [:pick_up], 0), ready) == ""
  expect drawn_in(after(stopped, [], 900), ready) == ""
}

test "bags that are out of reach keep their cart's color" {
  shift = drive_to_jackknife(:learner, -6).shift
  expect drawn_in(shift, ready) == "" and drawn_in(shift, gate_color(:a)).contains("▪")
}

fn Game.bags_in(edit self, color: tui.Color) -> Int { @picture().bags().in_color(color).cells.size }

test "a bag in reach is white beside the tractor, and a farther one has its cart's color" {
  var game = Game.driven_by(drive_to_jackknife(:learner, 4))
  expect game.shift().bags().spilled == 2
  expect game.bags_in(white) == 1 and game.bags_in(gate_color(:a)) == 1

  _ = game.play("g")
  expect game.bags_in(white) == 0 and game.bags_in(gate_color(:a)) == 1
}

test "bags in reach are white by a drawbar or under a cart, until g has taken them" {
  (duty, wheel) = each((Duty.day_shift, -2), (Duty.evening_rush, -1), (Duty.tonight, 2))
  var game = Game.driven_by(drive_to_jackknife(duty, wheel))
  expect game.screen().contains("Jackknifed!") and game.shift().bags().spilled == 3
  for count in [2, 1, 0] {
    expect game.bags_in(white) == count
    _ = game.play("g")
  }
}

test "a bag shows on a bay's line, and at the apron's edge if it fell inside the wall" {
  (fallen, drawn) =
    each((point(20.0, 22.0), point(20.0, 22.0)), (point(12.0, -0.5), point(12.0, 0.0)))
  (shift, rows) = (with_bag_at(Shift.new(:learner), :a, fallen), each(usual_rows, red_eye_rows))
  for (meters, color) in [(10.0, gate_color(:a)), (3.1, gate_color(:a)), (2.5, ready)] {
    middle = fallen + point(0.0, if fallen.y < 0.0 { meters } else { -meters })
    tractor = Pose { position: middle - point(1.6, 0.0), heading: east }
    cell = cell_showing(drawn, with_tractor_at(shift, tractor), rows)
    expect cell.glyph == '▪' and cell.style.color == color
  }
}

// Where the bags lie that g takes, if the string stops dead and g is pressed over and over.
fn pickups(shift: Shift) -> List<Point> {
  var stopped = stopped_dead(shift)
  while stopped.pick_up() is :back_on(_) {}
  shift.loads
    .flat_map(load => load.spilled)
    .filter(place => not stopped.loads.any(load => load.spilled.has(place)))
}

// The cells that have some of a vehicle, a truck's name, a drawbar or a stack.
fn covered_cells(shift: Shift, rows: Size) -> Set<Spot> {
  var dots = blank_apron(rows)
  scenery.draw_stacks(edit dots)
  draw_delivery(edit dots, shift)
  draw_train(edit dots, shift.train)
  draw_waiting(edit dots, shift)
  label_carts(edit dots, shift)
  for truck in shift.traffic.trucks {
    dots.fill(truck.body(), truck_color)
    label_truck(edit dots, truck)
  }

  Picture.of(dots.to_frame(asphalt)).spots()
}

test "at any size, the white bags are just those that g would take if the string stopped" {
  set_time_limit(120s)
  var seen = 0
  after_random_legs(100, (shift, ghost, rows) => {
    shown = Picture.of_apron(shift, rows, ghost).bags().in_color(ready).spots()
    expect shown == Set.of(pickups(shift).map(place => spot_for(place, rows)))
    seen += shown.size
  })

  expect seen > 500
}

test "at any size, every bag shows unless a vehicle, a drawbar or a stack is in its cell" {
  set_time_limit(120s)
  var in_walls = 0
  after_random_legs(60, (shift, _, rows) => {
    (shown, covered) = (Picture.of_apron(shift, rows).bags().spots(), covered_cells(shift, rows))
    down = shift.loads.flat_map(load => load.spilled)
    cells = down.map(place => spot_for(place, rows))

    // On a tiny apron, a bag may have to give its cell to the only red of a warning.
    expect cells.all(
      cell => shown.has(cell)
        or covered.has(cell)
        or (rows < 18 and red_mark_cells(shift, rows, none) == [cell])
    )
    expect shown.all(cell => cells.has(cell))
    in_walls += down.count(place => not (0.0 <= place.x < 52.0 and 0.0 <= place.y < 26.0))
  })

  expect in_walls > 100
}

// A sharp fold and a last call are red too, so what they'd draw alone doesn't count, unless the
// mark has the very same dots there.
fn red_mark_cells(shift: Shift, rows: Size, ghost: Shift?) -> List<Spot> {
  var unmarked = blank_apron(rows), red_marks = blank_apron(rows)
  for gate in Gate.all {
    scenery.draw_bay(edit unmarked, gate, bay_color(shift, gate))
  }

  draw_train(edit unmarked, shift.train)
  label_carts(edit unmarked, shift)
  for mark in marks_for(shift) { mark.draw_warning(edit red_marks) }

  other = Picture.of(unmarked.to_frame(asphalt)).in_color(danger)
  own = Picture.of(red_marks.to_frame(asphalt)).in_color(danger)
  Picture.of_apron(shift, rows, ghost)
    .in_color(danger).cells
    .filter(
      cell => other.at(cell.spot)?.glyph != cell.glyph or own.at(cell.spot)?.glyph == cell.glyph
    )
    .map(cell => cell.spot)
}

// Where each cart that's going to spill or fold sharply has its corners at the end of the marks.
fn warned_corners(shift: Shift) -> List<Point> {
  forecast = shift.forecast()
  var corners = List<Point>()
  for i, cart in shift.train.carts {
    spilled = shift.load_for(cart.gate).spilled.size
    if forecast.any(
      later => later.load_for(cart.gate).spilled.size > spilled or later.train.fold(i) is :sharp
    ) {
      corners.extend(body(forecast[forecast.size - 1].train.carts[i].pose).corners())
    }
  }

  corners
}

test "at any size, some red mark shows just when a spill lies ahead, unless white bags cover it" {
  set_time_limit(120s)
  var warnings = 0
  after_random_legs(100, (shift, ghost, rows) => {
    corners = warned_corners(shift)
    white_bags = Picture.of_apron(shift, rows, ghost).bags().in_color(ready).spots()
    if corners.is_empty() {
      expect red_mark_cells(shift, rows, ghost) == []
    } else if corners.any(corner => not white_bags.has(spot_for(corner, rows))) {
      expect red_mark_cells(shift, rows, ghost) != []
      warnings += 1
    }
  })

  expect warnings > 500
}
