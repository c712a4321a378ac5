// Times and lengths of time, as the kitchen writes them. All of them are whole seconds.
import time

// A time on the kitchen's clock, counted from the midnight that began the banquet's day. It carries
// on past 24:00, so that a late course is still after an early one.
pub type Time = Duration

pub type Length = Duration where it > 0s

// The step by which the kitchen's clock moves.
pub const tick = 1s

// Reads a time such as 19:30 or 19:30:15.
pub fn parse_time(text: Str) -> Time? {
  (hours, minutes, seconds) = match text.split(':').list() {
    [h, m] => (h, m, "00")
    [h, m, s] => (h, m, s)
    else => return none
  }

  if hours.size > 2 { return none }
  1h * Int(try hours.parse_digits(10))
    + 1m * (try sixtieths(minutes))
    + 1s * (try sixtieths(seconds))
}

fn sixtieths(text: Str) -> Int? {
  number = try text.parse_digits(10)
  if text.size == 2 and number < 60 { Int(number) } else { none }
}

// Reads a length such as 90s or 1h15m, which has to be a positive number of whole seconds.
pub fn parse_length(text: Str) -> Length? {
  length = try time.parse_duration(text)
  if length > 0s and length == length.round_down(1s) { length } else { none }
}

pub fn show(at: Time) -> Text {
  seconds = at.seconds()
  "{(seconds / 3600).zero_pad(2)}:{(seconds / 60 % 60).zero_pad(2)}:{(seconds % 60).zero_pad(2)}"
}
