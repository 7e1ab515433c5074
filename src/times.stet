// How a count of ticks is written for the player.
import ./controls { ticks_per_second }

// A countdown is rounded up, so that it shows 0:00 only once the flight has closed.
pub fn countdown(ticks: Int) -> Text {
  seconds = max(ticks, 0).ceil_div(ticks_per_second)
  "{seconds / 60}:{(seconds % 60).zero_pad(2)}"
}

// A tick is a twentieth of a second, so this is exact.
pub fn stopwatch(ticks: Size) -> Text {
  hundredths = ticks * 100 / ticks_per_second
  "{hundredths / 6000}:{(hundredths / 100 % 60).zero_pad(2)}.{(hundredths % 100).zero_pad(2)}"
}

pub fn gap_text(ticks: Int) -> Text {
  "{if ticks < 0 { "-" } else { "+" }}{(F64(ticks.abs()) / F64(ticks_per_second)).to_fixed(2)}"
}

test stopwatch {
  0    => "0:00.00"
  155  => "0:07.75"
  1201 => "1:00.05"
}
