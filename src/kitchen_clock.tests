import ./upsets { Upset, UpsetClock }

// The machine's two clocks, which a test moves by hand.
fn Reading.after(self, steady: Duration, wall: Duration) -> Reading {
  Reading { wall: @wall + wall, steady: @steady + steady }
}

test "the kitchen's time is all the time that has passed, awake or asleep" (
  upsets: List<(Upset, u16)>,
) {
  var reading = read(), clock = KitchenClock.new(reading, 18h), expected = 18h
  for (upset, size) in upsets {
    // Jumps are whole seconds, since a smaller step back is taken for rounding.
    length = Int(size) * if upset is :suspend { 1ms } else { 1s }
    reading = reading.after(length * upset.steady, length * upset.wall)
    expected += max(length * upset.wall, 0s)
    expect clock.time_at(reading) == expected.round_down(1s)
    expect clock.until_next_tick(reading) == 1s - expected % 1s
  }
}

test "a reading from before a sleep keeps its time, and the sleep counts once" {
  start = read()
  var clock = KitchenClock.new(start, 18h)
  expect clock.time_at(start.after(6s, 10m + 6s)) == 18h + 10m + 6s
  expect clock.time_at(start.after(5s, 5s)) == 18h + 5s
  expect clock.time_at(start.after(7s, 10m + 7s)) == 18h + 10m + 7s
}

test "gaps between reading the two clocks don't add up" {
  start = read()
  var clock = KitchenClock.new(start, 18h)
  for second in 0..100 {
    passed = 1s * second
    expect clock.time_at(start.after(passed, passed - 50ms * (second % 2))) == 18h + passed
  }
}

type Millis = Int where 0 <= it <= 5000

test "whatever comes between the reads of the clocks, the kitchen's is never ahead" (
  upsets: List<(Upset, Millis)?>,
  is_ever_set_back: Bool,
) with Clock = UpsetClock {} {
  var clock = KitchenClock.new(read(), 0s), last = 0s
  for reads_later, drawn in upsets {
    if drawn is some((upset, ms)) and (is_ever_set_back or upset is not :set_back) {
      next_read = Clock.reads
      Clock.upsets[next_read + reads_later] = (upset, 1ms * ms)
    }
  }

  for _ in 0..=upsets.size {
    before = Clock.passed
    now = clock.unrounded_time_at(read())
    expect last <= now <= Clock.passed
    last = now

    // Nor is it behind, unless setting the clock back has hidden a sleep.
    expect is_ever_set_back or now >= before
  }
}
