// A shift is recorded as its key presses, and a ghost drives it again by the same rules.
import ./controls { Command }
import ./gates { Duty }
import ./shift { Shift }

pub data Press { tick: Size, command: Command }

pub data Recording { duty: Duty, presses: List<Press> = [] }

// A ghost has its own shift, with its own traffic, so it and the player never touch.
pub type Ghost { pub readonly shift: Shift, presses: List<Press>, pressed: Size = 0 }

pub fn Ghost.new(recording: Recording) -> Ghost {
  Ghost { shift: Shift.new(recording.duty), presses: recording.presses }
}

pub fn Ghost.advance(edit self) {
  while @presses.get(@pressed) is some(press) and press.tick <= @shift.ticks {
    @shift.apply(press.command)
    @pressed += 1
  }

  @shift.advance()
}

// Returns the shift as it ended. Every shift does end, when its flights close if not before.
pub fn Recording.replay(self) -> Shift {
  var ghost = Ghost.new(self)
  while not ghost.shift.is_over() { ghost.advance() }
  ghost.shift
}
