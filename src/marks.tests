import ./controls { Command }
import ./gates { Duty }
import ./scenery { asphalt }
import ./testing/driver { drive_red_eye, plan_badc }
import ./testing/game { Game, up }
import ./testing/legs { Leg, after, keys_for }
import ./testing/picture { Picture, cell_showing, drawn_in, red, red_eye_rows }

test "every cart has its marks, which are red only if it's heading for a spill" {
  straight = Shift.new(:tonight)
  expect Gate.all.all(gate => drawn_in(straight, mark_color(gate)) != "")
  expect drawn_in(straight, danger) == ""

  // In reverse it's the first hitch that will fold, and on a forward circle it's the second.
  folding = each(
    after(straight, List.filled(6, Command.left), 0),
    after(straight, List.filled(6, Command.left) + [:gear_up], 80),
  )
  expect not folding.train.has_fold(:sharp) and drawn_in(folding, danger) != ""
}

test "the tractor has marks along its own path, just while it's bare" {
  bare = after(Shift.new(:red_eye), [:left, :left, :gear_down], 0)
  later = after(bare, [], each(30, 50, 78)).train.tractor.position
  expect cell_showing(later, bare, red_eye_rows).style.color == tractor_mark_color

  towing = drive_red_eye(plan_badc[..1]).shift
  expect drawn_in(towing, tractor_mark_color) == "" and drawn_in(towing, mark_color(:b)) != ""
}

test "the marks warn of a spill that's beyond a passing truck" {
  at_stack = after(Shift.new(:day_shift), [:gear_up], 140)
  backing = after(at_stack, List.filled(4, Command.left) + [:gear_down], 0)

  // Sixty ticks take it little more than five meters.
  expect backing.bags().spilled == 0 and after(backing, [], 60).bags().spilled > 0
  expect drawn_in(backing, danger) != ""
}

test "the marks warn of a spill that comes of a slight kink growing" {
  kinked = after(Shift.new(:learner), [:right, :right, :gear_up], 60)
  backing = after(kinked, [:center, :gear_down], 0)

  // Seventy-nine ticks take it seven meters.
  expect backing.bags().spilled == 0 and after(backing, [], 79).bags().spilled > 0
  expect drawn_in(backing, danger) != ""
}

test "the marks warn of the spill from backing hard into a stack, but a soft bump is no spill" {
  (taps, spills) = each((1, 0), (2, 1))
  backing = after(Shift.new(:learner), List.filled(taps, Command.gear_down), 80 / taps)
  expect backing.bags().spilled == 0 and after(backing, [], 70).bags().spilled == spills
  expect (drawn_in(backing, danger) != "") == (spills > 0)
}

test "driving into the wall has a red mark in every frame, just if it's fast enough to spill" {
  (keys, spills) = each((up, 0), (up + up, 1))
  var game = Game.new("2{keys}")
  while game.shift().last_event is none {
    expect (game.picture().in_color(red).text() != "") == (spills > 0)
    game.app.advance()
  }

  expect game.shift().last_event is some((at, :bumped(:wall))) and (spills == 0 or at == 14)
  expect game.shift().loads.map(load => load.spilled.size) == [0, spills]
}

// The marks are drawn alone here, so that nothing solid hides them.
test "whatever is pressed, the marks are red just when a spill or a sharp fold lies ahead" (
  duty: Duty,
  legs: List<Leg>,
) {
  var shift = Shift.new(duty)
  for leg in legs {
    shift = after(shift, keys_for(leg.controls), leg.ticks / 4)
    var dots = Dots.new(104, 26, 4.0)
    for mark in marks_for(shift) { mark.draw(edit dots) }
    is_red = Picture.of(dots.to_frame(asphalt)).in_color(danger).text() != ""
    forecast = shift.forecast()
    expect is_red == forecast.any(
      later => later.bags().spilled > shift.bags().spilled or later.train.has_fold(:sharp)
    )
  }
}
