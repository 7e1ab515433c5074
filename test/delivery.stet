// Makes a delivery in the built program, and checks that the next game has it as its ghost.
//
// A script can't time its keys to a tick. So it only steers while the string is stopped, and lets a
// bump end each leg. src/view.tests has the same legs, and shows how late the keys may be.
import ./player { Player, program }

// The keys that start each leg, and the gear that they select.
const legs = [
  ("\x1b[A", "FWD 1"),
  ("\x1b[D".repeat(5) + "\x1b[B", "REV 1"),
  ("c\x1b[D\x1b[A", "FWD 1"),
  ("c\x1b[C\x1b[C\x1b[B", "REV 1"),
]

fn main() {
  var player = Player("{program()} ghosts.json")
  _ = player.wait_for("Learner")
  player.press("1")
  for (keys, gear) in legs {
    _ = player.wait_for("STOP")
    player.press(keys)
    _ = player.wait_for(gear)
  }

  _ = player.wait_for("Every cart made its flight.")
  report = player.wait_for("This run is now the ghost to race.")
  cells = report.lines().flat_map(line => line.split_text("│").map(cell => cell.words().list()))
  row = cells.first_where(words => words.size == 7 and words[1] == "Athens") else []
  ["A", "Athens", time, "-", delivered, spilled, "0"] =
    row else panic("the report is wrong: {report}")
  if (delivered.to_int() else 0) + (spilled.to_int() else 0) != 12 or delivered == "0" {
    panic("the bags don't add up: {report}")
  }

  player.quit()

  var next = Player("{program()} ghosts.json")
  _ = next.wait_for("1 cart, {delivered} bags in {time}")
  next.quit()
}
