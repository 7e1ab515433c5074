import ./controls { Command, Controls, Gear, Wheel }
import ./driver { keys_for, swerve }
import ./gates { Duty }
import ./ghost { Ghost }

// Returns all that's drawn in one color.
fn drawn_in(shift: Shift, color: Color, ghost: Shift? = none) -> Text {
  var frame = Frame.new((160, 48)), text = ""
  draw(edit frame, shift, ghost)
  for row in frame.runs() {
    for run in row {
      if run.style.color == color { text.add(run.text.trim()) }
    }
  }

  text
}

fn Shift.after(take self, commands: [Command], ticks: Int) -> Shift {
  for command in commands { @apply(command) }
  for _ in 0..ticks { @advance() }
  self
}

test "every cart has its marks, which are red only if it's heading for a spill" {
  straight = Shift.new(:tonight)
  expect Gate.all.all(gate => drawn_in(straight, mark_color(gate)) != "")
  expect drawn_in(straight, danger) == ""

  // In reverse it's the first hitch that will fold, and on a forward circle it's the second.
  folding = each(
    straight.after(List.filled(6, Command.left), 0),
    straight.after(List.filled(6, Command.left) + [:gear_up], 80),
  )
  expect not folding.train.has_fold(:sharp) and drawn_in(folding, danger) != ""
}

test "the marks warn of a spill that's beyond a passing truck" {
  at_stack = Shift.new(:day_shift).after([:gear_up], 140)
  backing = at_stack.after(List.filled(4, Command.left) + [:gear_down], 0)

  // Sixty ticks take it little more than five meters.
  expect backing.bags().spilled == 0 and backing.after([], 60).bags().spilled > 0
  expect drawn_in(backing, danger) != ""
}

test "the marks warn of a spill that comes of a slight kink growing" {
  backing =
    Shift.new(:learner).after([:right, :right, :gear_up], 60).after([:center, :gear_down], 0)

  // Seventy-nine ticks take it seven meters.
  expect backing.bags().spilled == 0 and backing.after([], 79).bags().spilled > 0
  expect drawn_in(backing, danger) != ""
}

test "the marks warn of the spill from backing hard into a stack, but a soft bump is no spill" {
  (taps, spills) = each((1, 0), (2, 1))
  backing = Shift.new(:learner).after(List.filled(taps, Command.gear_down), 0).after([], 80 / taps)
  expect backing.bags().spilled == 0 and backing.after([], 70).bags().spilled == spills
  expect (drawn_in(backing, danger) != "") == (spills > 0)
}

// The marks are drawn alone here, so that nothing solid hides them.
test "whatever is pressed, the marks are red just when a spill or a sharp fold lies ahead" (
  duty: Duty,
  legs: List<(Gear, Wheel, u8)>,
) {
  var shift = Shift.new(duty)
  for (gear, wheel, ticks) in legs {
    shift = shift.after(keys_for(Controls { gear, wheel }), Int(ticks) / 4)
    var dots = Dots.new(104, 26, 4.0)
    draw_marks(edit dots, shift)
    is_red = dots.to_frame(asphalt).runs().any(row => row.any(run => run.style.color == danger))
    forecast = shift.forecast()
    expect is_red == forecast.any(
      later => later.bags().spilled > shift.bags().spilled or later.train.has_fold(:sharp)
    )
  }
}

test "trucks and spilled bags are drawn" {
  start = Shift.new(:learner)
  expect drawn_in(start, truck_color) == "" and not drawn_in(start, gate_color(:a)).contains("▪")

  later = start.after(List.filled(6, Command.left) + [:gear_down], 80).after([:gear_up], 20)
  expect drawn_in(later, truck_color) != "" and drawn_in(later, gate_color(:a)).contains("▪")
}

test "the bay is white just while the cart is inside it and lined up" {
  var ghost = Ghost.new(swerve()), fits = List<yard.Fit>()
  while not ghost.shift.is_over() {
    fit = yard.fit(ghost.shift.train.carts[0])
    fits.push_unique(fit)
    expect (bay_color(ghost.shift, :a) == :numbered(231)) == (fit is :parked)
    ghost.advance()
  }

  expect fits == [:outside, :crooked, :parked]
}

// Returns the letters on the ghost, in alphabetical order.
fn ghost_letters(shift: Shift, ghost: Shift) -> Text {
  drawn = drawn_in(shift, ghost_ink.color, ghost)
  ["G", "a", "b", "c", "d"].filter(letter => drawn.contains(letter)).join("")
}

test "the ghost's carts have lower-case letters, over the marks but not under anything solid" {
  start = Shift.new(:tonight)
  expect ghost_letters(start, start) == ""

  // The ghost is two carts further back, so its last two are on the marks.
  expect ghost_letters(start, start.after([:gear_down, :gear_down], 47)) == "cd"

  // The player drives off, and then the first truck crosses the ghost's cart C.
  expect ghost_letters(start.after([:gear_up], 130), start) == "Gabd"
  expect ghost_letters(start.after([:gear_up], 170), start) == "Gabcd"
}
