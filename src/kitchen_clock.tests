import ./fixtures { Upset, UpsetClock }

// The machine's two clocks, which a test moves by hand.
fn Reading.after(self, steady: Duration, wall: Duration) -> Reading {
  Reading { wall: @wall + wall, steady: @steady + steady }
}

type Event = runs(ms: u16) | sleeps(seconds: u16) | is_set_back(seconds: u16)

test "the kitchen's time is all the time that has passed, awake or asleep" (events: List<Event>) {
  var reading = read(), clock = KitchenClock.new(reading, 18h), expected = 18h
  for event in events {
    (steady, wall) = match event {
      :runs(ms) => (1ms * Int(ms), 1ms * Int(ms))
      :sleeps(seconds) => (0s, 1s * Int(seconds))
      :is_set_back(seconds) => (0s, -1s * Int(seconds))
    }

    reading = reading.after(steady, wall)
    expected += max(wall, 0s)
    expect clock.time_at(reading) == expected.round_down(1s)
    expect clock.until_next_tick(reading) == 1s - expected % 1s
  }
}

test "a reading from before a sleep keeps its time, and the sleep counts once" {
  start = read()
  var clock = KitchenClock.new(start, 18h)
  expect clock.time_at(start.after(6s, 10m + 6s)) == 18h + 10m + 6s
  expect clock.time_at(start.after(5s, 5s)) == 18h + 5s
  expect clock.time_at(start.after(7s, 10m + 7s)) == 18h + 10m + 7s
}

test "gaps between reading the two clocks don't add up" {
  start = read()
  var clock = KitchenClock.new(start, 18h)
  for second in 0..100 {
    passed = 1s * second
    expect clock.time_at(start.after(passed, passed - 50ms * (second % 2))) == 18h + passed
  }
}

type Millis = Int where 0 <= it <= 5000
type Interruption = nothing | suspend(Millis) | sleep(Millis) | set_back(Millis)

fn Interruption.upset(self) -> Upset {
  match self {
    :nothing => :suspend(0s)
    :suspend(ms) => :suspend(1ms * ms)
    :sleep(ms) => :sleep(1ms * ms)
    :set_back(ms) => :set_back(1ms * ms)
  }
}

test "whatever comes between the reads of the clocks, the kitchen's is never ahead" (
  interruptions: List<Interruption>,
  is_ever_set_back: Bool,
) with Clock = UpsetClock {} {
  var clock = KitchenClock.new(read(), 0s), last = 0s
  for each_one in interruptions.filter(
    each_one => is_ever_set_back or each_one is not :set_back(_)
  ) {
    next_read = Clock.reads + Clock.upsets.size
    Clock.upsets[next_read] = each_one.upset()
  }

  for _ in 0..=interruptions.size {
    before = Clock.passed
    now = clock.exact_time_at(read())
    expect last <= now <= Clock.passed
    last = now

    // Nor is it behind, unless setting the clock back has hidden a sleep.
    expect is_ever_set_back or now >= before
  }
}
