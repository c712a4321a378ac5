// Standard input, and how long what's read from it may have been waiting there. Nothing says when a
// line was sent, so this keeps track of when the input was last found empty.
import io
import tasks
import ./caller { max_wait }
import ./kitchen_clock { KitchenClock }
import ./times { Time }

// How long a read waits before the input counts as empty.
const quiet_time = 50ms

// After the worker has been away, this is long enough to end one read and then make a whole one.
pub const time_to_catch_up = quiet_time * 2

pub type Input {
  stopwatch: KitchenClock,  // It counts the time that the machine sleeps.
  empty_at: Time = 0s,      // All that's still to be read was sent after this.
}

pub fn Input.new() -> Input {
  Input { stopwatch: KitchenClock.new(kitchen_clock.read(), 0s) }
}

// The longest that the latest chunk can have waited until now. It takes a reading of its own, since
// a suspend in the middle of one can hide a sleep until the next.
pub fn Input.longest_wait(edit self) -> Duration {
  @stopwatch.unrounded_time_at(kitchen_clock.read()) - @empty_at
}

// Returns none at the end of the input.
pub fn Input.next_chunk(edit self) -> List<u8>? {
  var is_first_try = true
  loop {
    now = @stopwatch.unrounded_time_at(kitchen_clock.read())

    // A busy input may only ever be empty for an instant. But that isn't enough after a long wait,
    // when a sender that was stuck behind a full pipe may be about to write the rest.
    patience = if is_first_try and now - @empty_at <= max_wait { 0s } else { quiet_time }
    return read_within(patience) catch e {
      if e.reason is not :canceled or tasks.is_canceled() { fail e }

      // That's from before the read, since the process may have been suspended during it.
      @empty_at = now
      is_first_try = false
      continue
    }
  }
}

// Fails with :canceled if nothing comes. Unlike a time limit of 0s, this always looks.
fn read_within(patience: Duration) -> List<u8>? {
  tasks.cancel_when(() => io.read_stdin_chunk(), () => { _ = tasks.sleep(patience) })
}
