// The time in the kitchen, which never goes backward and never stands still.
import ./times { Time }

// What the machine's two clocks said. The worker can be suspended between them, so the wall clock
// was read as much as `gap` before the steady one.
pub data Reading { wall: Moment, steady: MonotonicTime, gap: Duration = 0s }

pub fn read() -> Reading {
  before = Clock.monotonic()
  wall = Clock.now()
  steady = Clock.monotonic()
  Reading { wall, steady, gap: steady - before }
}

pub type KitchenClock {
  start: Reading,
  start_time: Time,
  latest: MonotonicTime,  // of all the readings so far
  // The steady clock stops while the machine sleeps, but food goes on getting cold. So this is the
  // total of the wall clock's jumps forward.
  slept: Duration = 0s,
  known_lead: Duration = 0s,  // the wall clock's lead, as far as its jumps have been dealt with
}

pub fn KitchenClock.new(start: Reading, start_time: Time) -> KitchenClock {
  KitchenClock { start, start_time, latest: start.steady }
}

// The time of a reading, rounded down to a tick.
pub fn KitchenClock.time_at(edit self, reading: Reading) -> Time {
  @unrounded_time_at(reading).round_down(times.tick)
}

// The time of a reading, which may have waited while later ones were taken. If it's the latest, the
// clock first learns from it of any jump of the wall clock.
pub fn KitchenClock.unrounded_time_at(edit self, reading: Reading) -> Time {
  if reading.steady < @latest { return @time_of_older_reading(reading) }

  @latest = reading.steady
  @count_any_sleep(reading)
  @ignore_any_step_back(reading)
  @steady_time_plus_sleeps(reading)
}

pub fn KitchenClock.until_next_tick(self, reading: Reading) -> Duration {
  now = @steady_time_plus_sleeps(reading)
  now.round_down(times.tick) + times.tick - now
}

// This only adds the sleeps that have been counted, and doesn't look for another.
fn KitchenClock.steady_time_plus_sleeps(self, reading: Reading) -> Time {
  @start_time + (reading.steady - @start.steady) + @slept
}

// How much further the wall clock has moved than the steady one since the start. A sleep adds to
// it, and setting the clock back takes from it.
fn KitchenClock.lead_at(self, reading: Reading) -> Duration {
  (reading.wall - @start.wall) - (reading.steady - @start.steady)
}

fn KitchenClock.time_of_older_reading(self, reading: Reading) -> Time {
  slept_since = max(@known_lead - @lead_at(reading), 0s)
  @steady_time_plus_sleeps(reading) - slept_since
}

fn KitchenClock.count_any_sleep(edit self, reading: Reading) {
  sleep = max(@lead_at(reading) - @known_lead, 0s)
  @slept += sleep
  @known_lead += sleep
}

// A step back leaves the kitchen's time alone, but the next sleep has to be measured from it.
fn KitchenClock.ignore_any_step_back(edit self, reading: Reading) {
  // The true lead may be more by the whole gap. Taking that for a step back would make the next
  // reading look like a sleep. Nor must the rounding of the two clocks add up.
  most_lead = @lead_at(reading) + reading.gap
  if most_lead <= @known_lead - times.tick { @known_lead = most_lead }
}
