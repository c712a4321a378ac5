// Standard error, for a worker that mustn't wait for it. A line that finds no room is sent later.
import exec { Exec }
import net { Net }

// Any more are dropped, so a log that nobody reads can't fill the memory.
const max_unsent_lines = 1000

pub type ErrorLog {
  stream: net.ConnId?,  // This is none if the system wouldn't open it.
  unsent: Deque<List<u8>> = Deque(),
}

// Call this only once, since each call opens a descriptor.
pub fn ErrorLog.open() -> ErrorLog {
  ErrorLog { stream: if Exec.standard_stream(:error) is :ok(stream) { stream } else { none } }
}

pub fn ErrorLog.add(edit self, line: LogLine) {
  if @stream is none { return log_without_stream(line) }

  if @unsent.size < max_unsent_lines { @unsent.push_back(concat(["{line}\n"])) }
  @flush()
}

// Sends as much as there's room for.
pub fn ErrorLog.flush(edit self) {
  stream = @stream else return
  while not @unsent.is_empty() {
    :sent(size) = Net.write_some(stream, @unsent[0]) else return
    @unsent[0].remove_range(0, size)
    if not @unsent[0].is_empty() { return }
    _ = @unsent.pop_front()
  }
}

// This can wait for a stuck reader, which is better than never saying that a line was ignored.
pub fn log_without_stream(line: LogLine) { Log.line(line) }
