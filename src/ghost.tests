import random
import ./gates { duty_with }
import ./testing/legs { keys_for, random_leg }

// Replays a minute of random driving. Returns where the last cart ends, in millimeters, and what
// each cart has spilled.
fn end_of_random_run(seed: u8) -> (Int, Int, List<Int>) {
  var rng = random.new(seed), recording = Recording { duty: duty_with(1 + seed % 4) }, tick = 0
  while tick < 1200 {
    leg = random_leg(edit rng)
    for command in keys_for(leg.controls) { recording.presses.push(Press { tick, command }) }
    tick += leg.ticks
  }

  shift = recording.replay()
  tail = shift.train.carts[shift.train.carts.size - 1].pose.position
  (millimeters(tail.x), millimeters(tail.y), shift.loads.map(load => load.spilled.size))
}

fn millimeters(meters: F64) -> Int {
  (meters * 1000.0).round().to_int() else panic("the string is on the apron")
}

// An earlier version gave these answers, so if this fails, the change alters how players' saved
// ghosts drive. The runs use every gear and notch, and they skid, drag, bump and spill.
test end_of_random_run {
  14 => (13464, 16348, [12, 0, 12])
  15 => (17255, 15869, [11, 9, 3, 6])
  16 => (36254, 7872, [12])
  17 => (7676, 16720, [12, 10])
  18 => (12844, 8596, [12, 3, 5])
  19 => (49008, 15821, [8, 0, 7, 3])
  20 => (10183, 11138, [6])
  21 => (10528, 747, [1, 2])
  22 => (9606, 11443, [12, 7, 12])
  23 => (14931, 14773, [12, 12, 12, 12])
  24 => (17745, 10503, [12])
  25 => (15189, 4530, [12, 6])
  26 => (34793, 14583, [7, 0, 12])
  27 => (44110, 7908, [9, 0, 0, 5])
  28 => (35626, 10290, [12])
  29 => (15122, 15199, [12, 10])
  30 => (7999, 9475, [2, 0, 5])
  31 => (34571, 22210, [12, 0, 0, 3])
}
