// The time in the kitchen, which never goes backward and never stands still.
import ./times { Time }

// What the machine's two clocks said at one instant.
pub data Reading { wall: Moment, steady: MonotonicTime }

pub fn read() -> Reading { Reading { wall: Clock.now(), steady: Clock.monotonic() } }

pub type KitchenClock {
  start: Reading,
  start_time: Time,
  // The steady clock stops while the machine sleeps, but food goes on getting cold. So this is the
  // furthest that the wall clock has been ahead of it.
  skipped: Duration = 0s,
}

pub fn KitchenClock.new(start: Reading, start_time: Time) -> KitchenClock {
  KitchenClock { start, start_time }
}

pub fn KitchenClock.time_at(edit self, reading: Reading) -> Time {
  @skipped = max(@skipped, (reading.wall - @start.wall) - (reading.steady - @start.steady))
  @exact_time(reading).round_down(times.tick)
}

pub fn KitchenClock.until_next_tick(self, reading: Reading) -> Duration {
  exact = @exact_time(reading)
  exact.round_down(times.tick) + times.tick - exact
}

fn KitchenClock.exact_time(self, reading: Reading) -> Time {
  @start_time + (reading.steady - @start.steady) + @skipped
}
