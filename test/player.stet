// Runs the built program on a terminal of its own, for a script to type into.
import exec
import settings
import tasks
import extra/tui

// `screen` is a terminal emulator, which the program's output is played on.
pub type Player { child: exec.Child, screen: tui.Pane }

pub fn program() -> exec.Command { settings.program("PROGRAM") else panic("PROGRAM isn't set") }

pub fn Player.new(command: exec.Command) -> Player {
  options = exec.Start {
    input: :terminal,
    output: :terminal,
    rows: 24,
    columns: 80,
    input_permit: exec.any_input(),
  }

  :started(child) = exec.start(command, options) else panic("it didn't start")
  Player { child, screen: tui.Pane.new(80, 24, 0) }
}

pub fn Player.press(self, keys: Str) {
  terminal = Exec.stream(@child, :input) else panic("it has no terminal")
  terminal.add(keys.bytes)
}

// Returns none once the program has closed the terminal.
fn Player.next_output(self) -> List<u8>? {
  terminal = Exec.stream(@child, :input) else panic("it has no terminal")
  tasks.limit_waits(10s, () => terminal.next())
}

// Returns the screen once it shows `text`.
pub fn Player.wait_for(edit self, text: Str) -> Text {
  loop {
    shown = @screen.frame(0).text()
    if shown.contains(text) { return shown }
    output = @next_output() catch _ { none }
    _ = @screen.push(output else panic("it didn't show {text}, but {shown}"))
  }
}

pub fn Player.quit(take self) {
  @press("q")

  // Read to the end, since it can't end while the terminal's buffer is full.
  while @next_output() is not none {}
  if not exec.wait_for_end(@child) is :exited(0) { panic("it didn't end cleanly") }
}
