// Types into the built program, PROGRAM, on a terminal of its own, and checks what it draws.
//
// Keep this to starting, a key or two and quitting. Test whole screens with a ui.Session.
import ./player { Player, program }

fn main() {
  var player = Player(program())
  _ = player.wait_for("Tonight")
  player.press("4")
  _ = player.wait_for("STOP")
  player.press("\x1b[B")
  _ = player.wait_for("REV 1")
  player.press("\x1b\x1b[C")
  _ = player.wait_for("L──────●──────R  Paused.")
  player.press("\x1b\x1b[C")
  _ = player.wait_for("REV 1 L──────┼●─────R")
  player.press("m")
  _ = player.wait_for("Red-eye")
  player.press("5")
  _ = player.wait_for("4 carts still waiting")
  player.press("m1" + "\x1b[C".repeat(6) + "\x1b[B")
  _ = player.wait_for("Jackknifed!")
  player.press("g")
  _ = player.wait_for("A bag is back on cart A.")
  _ = player.wait_for("g bag  p pause  r redo  m menu  q quit")
  player.quit()
}
