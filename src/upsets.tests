// What can happen to the worker, or to its machine's clocks.

// Each clock moves by the upset's length, times the number in its column.
pub table Upset | wall: Int | steady: Int {
  suspend       | 1         | 1
  sleep         | 1         | 0
  set_back      | -1        | 0
}

// The machine's two clocks, where time only passes by an upset or by a wait.
pub shared type UpsetClock {
  pub upsets: Map<Int, (Upset, Duration)> = Map(),  // by the number of reads that come before each
  pub reads: Int = 0,
  pub passed: Duration = 0s,  // in all the upsets so far
  pub wall_shift: Duration = 0s,
  pub steady_shift: Duration = 0s,
}

fn UpsetClock.start_read(edit self) {
  if @upsets.get(@reads) is some((upset, length)) {
    @passed += max(length * upset.wall, 0s)
    @wall_shift += length * upset.wall
    @steady_shift += length * upset.steady
  }

  @reads += 1
}

pub UpsetClock is Clock {
  fn now(edit self) -> Moment {
    @start_read()
    Clock.now() + @wall_shift
  }

  fn monotonic(edit self) -> MonotonicTime {
    @start_read()
    Clock.monotonic() + @steady_shift
  }

  fn monotonic_micros(edit self) -> Int {
    @start_read()
    Clock.monotonic_micros() + @steady_shift.micros()
  }
}
