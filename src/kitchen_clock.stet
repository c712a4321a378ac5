// The time in the kitchen, which never goes backward and never stands still.
import ./times { Time }

// What the machine's two clocks said. The worker can be suspended between them, so the wall clock
// was read as much as `gap` before the steady one.
pub data Reading { wall: Moment, steady: MonotonicTime, gap: Duration = 0s }

pub fn read() -> Reading {
  before = Clock.monotonic()
  wall = Clock.now()
  steady = Clock.monotonic()
  Reading { wall, steady, gap: steady - before }
}

pub type KitchenClock {
  start: Reading,
  start_time: Time,
  latest: MonotonicTime,  // of all the readings so far
  // The steady clock stops while the machine sleeps, but food goes on getting cold. So this is the
  // total of the wall clock's jumps forward.
  skipped: Duration = 0s,
  lead: Duration = 0s,  // how far the wall clock is ahead of the steady one, or behind it
}

pub fn KitchenClock.new(start: Reading, start_time: Time) -> KitchenClock {
  KitchenClock { start, start_time, latest: start.steady }
}

// The time of a reading, which may have waited while later ones were taken.
pub fn KitchenClock.time_at(edit self, reading: Reading) -> Time {
  @exact_time_at(reading).round_down(times.tick)
}

pub fn KitchenClock.exact_time_at(edit self, reading: Reading) -> Time {
  lead = (reading.wall - @start.wall) - (reading.steady - @start.steady)
  if reading.steady < @latest {
    slept_since = max(@lead - lead, 0s)
    return @exact_time(reading) - slept_since
  }

  @latest = reading.steady
  @skipped += max(lead - @lead, 0s)
  @lead = max(@lead, lead)

  // The true lead may be more by the whole gap. Taking that for a step back would make the next
  // reading look like a sleep. Nor must the rounding of the two clocks add up.
  most_lead = lead + reading.gap
  if most_lead <= @lead - times.tick { @lead = most_lead }
  @exact_time(reading)
}

pub fn KitchenClock.until_next_tick(self, reading: Reading) -> Duration {
  exact = @exact_time(reading)
  exact.round_down(times.tick) + times.tick - exact
}

fn KitchenClock.exact_time(self, reading: Reading) -> Time {
  @start_time + (reading.steady - @start.steady) + @skipped
}
