// These tests run the real main on a fake terminal. Time is simulated, so waiting takes no time.
import sockets { FakeSignals }
import system { FakeDisk, FakeEnv, FakeLog, FakeStdin, FakeStdout }
import tasks
import unix { FakeTerminal }
import extra/tui
import ./records { Tally }

with Env = FakeEnv.new(),
  Fs, Disk, FileInfo, FileControl = FakeDisk.new(),
  Log = FakeLog.new(),
  Signals = FakeSignals.new(),
  Stdin = FakeStdin { input: [], stays_open: true },
  Stdout, Console = FakeStdout.new(),
  Terminal = FakeTerminal.new()

test "q quits, and the terminal is put back" {
  // If the q were lost, the program would rightly keep running.
  run_as_written()
  Stdin.after(1s, "\r")
  Stdin.after(2s, "q")
  expect main() == 0 and Terminal.mode is :normal
  expect Stdout.out.contains("steer")
}

test "Ctrl-C isn't a success" {
  run_as_written()
  Stdin.after(1s, "\x03")
  expect main() == 130
}

test "the terminal is put back after SIGTERM" {
  run_as_written()  // If the signal were lost, the program would rightly keep running.
  Signals.after(1s, :term)
  _ = main()
  expect Terminal.mode is :normal and Signals.exit_signal == :term
}

test "it says so if there's no terminal" {
  Terminal.attached = false
  expect main() == 1 and Log.lines.any(line => line.contains("can't use the terminal"))
}

// Starts the first shift, and lets its flight close.
fn miss_a_flight() {
  run_as_written()
  Stdin.after(1s, "1\x1b[A ")
}

test "without a file, nothing is saved" {
  miss_a_flight()
  Stdin.after(50s, "q")
  expect main() == 0 and Stdout.out.contains("End of shift") and Fs.files.is_empty()
}

test "a ghost is saved when its shift ends, and is there in the next game" {
  Env.arguments = ["ghosts.json"]
  miss_a_flight()
  Signals.after(50s, :term)
  _ = main()
  expect not Stdout.out.contains("no deliveries")

  Stdin.after(1s, "q")
  expect main() == 0 and Stdout.out.contains("no deliveries")
}

test "a save that fails is reported, on the screen and at the end" {
  Env.arguments = ["ghosts.json"]
  Fs.free_bytes = 0
  miss_a_flight()
  Stdin.after(50s, "q")
  expect main() == 1 and Stdout.out.contains("couldn't be saved")
  expect Log.lines.any(line => line.contains("can't save the ghosts"))
}

test "a save that failed for a missing folder is made on the way out, if the folder is back" {
  Env.arguments = ["saves/ghosts.json"]
  io.make_folders("saves")
  miss_a_flight()
  Stdin.after(55s, "q")
  (code, _) = tasks.all(main, () => {
    _ = tasks.sleep(2s)
    io.remove("saves")
    _ = tasks.sleep(50s)
    expect Stdout.out.contains("The ghosts couldn't be saved.")
    io.make_folders("saves")
  })

  expect code == 0 and Log.lines.is_empty()
  expect storage.load("saves/ghosts.json").best(:learner)?.result
    == [Tally { delivery_tick: none, delivered: 0, spilled: 0, aboard: 12 }]
}

test "a missing folder stops the game before it starts, and once it's made the ghosts go there" {
  Env.arguments = ["saves/ghosts.json"]
  miss_a_flight()
  Stdin.after(50s, "q")
  expect main() == 1 and Stdout.out.is_empty()
  expect Log.lines.any(line => line.contains(`"saves/ghosts.json": no such file or folder`))
  expect Fs.files.is_empty() and not Fs.is_folder("saves")

  io.make_folders("saves")
  expect main() == 0 and storage.load("saves/ghosts.json").best(:learner) is not none
}

test "a damaged file stops the game before it starts" {
  run_as_written()
  Env.arguments = ["ghosts.json"]
  contents: Text = each(
    "shopping list",
    `{"ghosts":[{"cart_count":1,"result":[`
      + `{"delivery_tick":156,"delivered":12,"spilled":1,"aboard":0}]}]}`,
    `{"ghosts":[{"cart_count":2,"result":[`
      + `{"delivery_tick":156,"delivered":12,"spilled":0,"aboard":0},`
      + `{"delivered":0,"spilled":0,"aboard":12}]}]}`,
  )
  Fs.files["ghosts.json"] = copy contents.bytes
  expect main() == 1 and Log.lines.any(line => line.contains("can't read the ghosts"))
  expect Fs.files["ghosts.json"] == contents
}

// Types each of these at its time in milliseconds, and then Ctrl-C. Returns the exit code and the
// last screen.
fn played(typing: [(Int, Text)]) -> (u8, Text) {
  run_as_written()
  (Stdout.out, Stdin.scheduled) = ([], [])
  for (at, keys) in typing { Stdin.after(Duration.from_ms(at), keys) }
  Stdin.after(Duration.from_ms(typing[typing.size - 1].0 + 300), "\x03")
  code = main()

  var screen = tui.Pane.new(80, 24, 0)
  _ = screen.push(Stdout.out.cut_bytes("\x1b[?1049l").0)
  (code, screen.frame(0).text())
}

test "Esc pauses and goes on, even with an arrow right behind it, and an arrow alone doesn't" {
  start: List<(Int, Text)> = [(100, "1\x1b[B")]
  expect played(start + [(300, "\x1b[C")]).1.contains("REV 1 L──────┼●─────R  Back cart A")

  paused = start + [(300, "\x1b\x1b[C")]
  expect played(paused).1.contains("REV 1 L──────●──────R  Paused. Press p to go on.")
  expect played(paused + [(600, "\x1b\x1b[C")]).1.contains("REV 1 L──────┼●─────R  Back cart A")
}

// The exit code, and the dashboard or the menu's chosen row, unless q has taken them away.
fn outcome(typing: [(Int, Text)]) -> (u8, Text) {
  (code, screen) = played(typing)
  if code == 0 { return (code, "") }
  (code, screen.lines().filter(line => line.contains("aboard") or line.contains("▶")).join(""))
}

test "Esc does just what p does, however soon any of the game's keys follows" {
  set_time_limit(120s)
  keys: List<Text> = [
    "\x1b[A", "\x1b[B", "\x1b[C", "\x1b[D", "\x1bOC", " ", "c", "g", "p", "\x1b", "r", "m", "q",
    "\r", "2",
  ]

  // It starts at the menu, rolling, or paused while rolling.
  rolling: List<(Int, Text)> = [(100, "1\x1b[D\x1b[B")]
  start: List<(Int, Text)> = each([], rolling, rolling + [(300, "p")])
  for key in keys {
    expected = outcome(start + [(400, "p"), (500, key)])
    expect outcome(start + [(400, "\x1b" + key)]) == expected
    for gap in [1, 40, 60] {
      expect outcome(start + [(400, "\x1b"), (400 + gap, key)]) == expected
    }
  }
}
