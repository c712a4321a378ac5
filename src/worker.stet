// Runs the caller against the clock and the standard streams. One task listens and another calls,
// so a reply is timed as it arrives, even while the calls are stuck behind a slow reader.
import io
import queue
import streams
import system
import tasks
import ./caller { Caller, max_wait }
import ./error_log { ErrorLog }
import ./input { Input }
import ./kitchen_clock { KitchenClock, Reading }
import ./times { Time }

// The line may have been sent as much as `waited` before the reading.
data Heard { line: List<u8>, reading: Reading, waited: Duration }

// When this many lines are waiting, the rest stay in the pipe. There's room for several replies to
// every call of one tick, or a cook who answers before reading on could wait for us as we wait for
// it.
fn inbox_size(calling: Caller) -> Size { 4096 + 8 * calling.board.menu.tasks.size }

shared port Inbox = queue.Queue<Heard> { handle }

fn inbox(take request: queue.Request<Heard>) -> queue.Response<Heard> { Inbox.handle(request) }

// Returns when every course has been served, the input has ended, or the task is canceled. In the
// last two cases it says what's still cooking. Fails if the calls can't be written.
pub fn run(edit calling: Caller, edit clock: KitchenClock) {
  // These stop every task while their reader is stuck, so a reply would be timed late.
  claim never uses Log except [error_log.log_without_stream]
  claim never uses Stderr
  claim never uses Console except [io.write_stdout]

  var errors = ErrorLog.open(), read_error: io.Error? = none
  with Inbox = queue.Queue<Heard>.new(inbox_size(calling)) {
    tasks.cancel_when_with(
      edit read_error,
      () => call(edit calling, edit clock, edit errors),
      (edit failure) => {
        failure = listen()
        queue.close(inbox)
        _ = tasks.sleep(forever)  // The other task still has the last lines to deal with.
      },
    )
  }

  if read_error is some(cause) { errors.add("can't read replies: {cause}") }
  errors.flush()
}

const byte_order_mark = "\u{feff}"

// Returns when no more lines will be heard, with the error if the input couldn't be read.
fn listen() -> io.Error? {
  var replies = Input.new(), lines = streams.LineReader.new(system.no_limit)
  loop {
    has_line = lines.next(() => replies.next_chunk()) catch e {
      return if e is io.Error(cause) and not tasks.is_canceled() { cause } else { none }
    }

    if not has_line { return none }

    var line = lines.line()
    if lines.number == 1 { line = line.strip_prefix(byte_order_mark) else line }
    reading = kitchen_clock.read()
    if not queue.put(inbox, Heard { line, reading, waited: replies.longest_wait() }) { return none }
  }
}

fn call(edit calling: Caller, edit clock: KitchenClock, edit errors: ErrorLog) {
  var last_look = clock.time_at(kitchen_clock.read())
  while let_listener_catch_up(edit clock, edit last_look) is some(now) {
    for heard in queue.drain(inbox) { hear(edit calling, edit clock, edit errors, heard) }
    say(calling.advance(now))
    if calling.is_finished() { return }

    errors.flush()
    pause = clock.until_next_tick(kitchen_clock.read())
    match tasks.limit_waits(pause, () => queue.pop_many(inbox, inbox_size(calling))) {
      :ok(lines) => for heard in lines { hear(edit calling, edit clock, edit errors, heard) }
      :not_yet => {}
      :done => break
    }
  }

  for heard in queue.drain(inbox) { hear(edit calling, edit clock, edit errors, heard) }
  say(calling.handover(clock.time_at(kitchen_clock.read())))
}

// Long enough for the listener to read what's waiting, and too short for a cook to notice.
const listening_time = 10ms

// Returns the time, once the lines that were sent before it are in the inbox, or none at a stop.
// They may still be unread when the process has been suspended, and one of them may be a delay.
fn let_listener_catch_up(edit clock: KitchenClock, edit last_look: Time) -> Time? {
  loop {
    now = clock.time_at(kitchen_clock.read())

    // After a long wait the input has to be found empty, or answers to new calls would be refused.
    extra = if now - replace(edit last_look, now) >= max_wait { input.time_to_catch_up } else { 0s }
    if tasks.sleep(listening_time + extra) is not :woke { return none }

    // The process can be suspended during this sleep too.
    if clock.time_at(kitchen_clock.read()) == now { return now }
  }
}

fn hear(edit calling: Caller, edit clock: KitchenClock, edit errors: ErrorLog, heard: Heard) {
  line = heard.line.utf8_lossy()
  calling.hear(line, clock.time_at(heard.reading), heard.waited) catch refusal {
    errors.add("ignored {line}: {refusal.message}")
  }
}

// A stop doesn't cut this short, since the board already counts these calls as made.
fn say(lines: [Text]) {
  if lines.is_empty() { return }
  tasks.uncanceled(forever, () => io.write_stdout(lines.join("\n") + "\n"))
}
