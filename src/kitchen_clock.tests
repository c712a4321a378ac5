// The machine's two clocks, which a test moves by hand.
fn Reading.after(self, steady: Duration, wall: Duration) -> Reading {
  Reading { wall: @wall + wall, steady: @steady + steady }
}

type Event = runs(ms: u16) | sleeps(seconds: u16) | is_set_back(seconds: u16)

test "the kitchen's time is all the time that has passed, awake or asleep" (events: List<Event>) {
  var reading = read(), clock = KitchenClock.new(reading, 18h), expected = 18h
  for event in events {
    (steady, wall) = match event {
      :runs(ms) => (1ms * Int(ms), 1ms * Int(ms))
      :sleeps(seconds) => (0s, 1s * Int(seconds))
      :is_set_back(seconds) => (0s, -1s * Int(seconds))
    }

    reading = reading.after(steady, wall)
    expected += max(wall, 0s)
    expect clock.time_at(reading) == expected.round_down(1s)
    expect clock.until_next_tick(reading) == 1s - expected % 1s
  }
}

test "a reading from before a sleep keeps its time, and the sleep counts once" {
  start = read()
  var clock = KitchenClock.new(start, 18h)
  expect clock.time_at(start.after(6s, 10m + 6s)) == 18h + 10m + 6s
  expect clock.time_at(start.after(5s, 5s)) == 18h + 5s
  expect clock.time_at(start.after(7s, 10m + 7s)) == 18h + 10m + 7s
}

test "gaps between reading the two clocks don't add up" {
  start = read()
  var clock = KitchenClock.new(start, 18h)
  for second in 0..100 {
    passed = 1s * second
    expect clock.time_at(start.after(passed, passed - 50ms * (second % 2))) == 18h + passed
  }
}
