// These tests run the worker's two tasks behind a reader that's slow to take the calls.
import exec { Exec, FakeExec }
import fake_net
import sim
import system { FakeLog, FakeStdin }
import ./fixtures { tea_json }
import ./menu_file
import ./upsets { UpsetClock }

// Takes 15 seconds over the call that fires the toast, which is made 10 seconds into the run.
shared type SlowReader { lines: List<Text> = [] }

SlowReader is Stdout {
  fn write_unbuffered(edit self, data: [u8], _more_ms: Int) -> Stdout.write_unbuffered {
    text = data.utf8_lossy()
    if text.contains("fire brown#1") { Sim.delay(15_000) }
    for line in text.lines() { @lines.push(line) }
    :done
  }

  fn write(edit self, _data: [u8]) { panic("a buffered write would block the listener") }
  fn flush(edit self) -> Stdout.flush { :done }
}

with Stdout = SlowReader {}, Stdin = FakeStdin { input: [], stays_open: true }, Log = FakeLog.new()
with Exec = FakeExec(), fake_net

// Runs the tea from 15:59:40, and cancels the worker as a signal would.
fn run_tea(stop_after: Duration) {
  var calling = Caller.new(menu_file.parse(tea_json), 30s)
  var clock = KitchenClock.new(kitchen_clock.read(), 16h - 20s)
  tasks.cancel_when(() => run(edit calling, edit clock), () => { _ = tasks.sleep(stop_after) })
}

test "a reply that waits behind a slow reader is timed from when it arrived" {
  Stdin.after(18.5s, "done brown#1\ndone brew#1\n")
  run_tea(25.5s)

  // The toast was done at 15:59:58, and keeps for 5 seconds.
  expect Stdout.lines.has("16:00:05 chef: remake toast#2")
  expect not Stdout.lines.any(line => line.contains("serve"))
}

test "a delay that waits behind a slow reader is heard before the course is served" {
  Stdin.after(21.5s, "done brown#1\ndone brew#1\n")
  Stdin.after(24.5s, "delay tea 16:00:06\n")
  run_tea(1m)
  expect Stdout.lines[3..]
    == ["16:00:05 captain: plan tea 16:00:06", "16:00:06 captain: serve tea pot#1 toast#1"]
}

test "a stop's report has the replies that were still in the inbox" {
  Stdin.after(11.5s, "ack brew#1\n")
  Stdin.after(21.5s, "done brown#1\n")
  run_tea(22s)
  expect Stdout.lines[2..] == [
    "15:59:50 grill: fire brown#1 due 16:00:00",
    "16:00:05 chef: stopped before tea",
    "16:00:05 chef: cooking brew#1 at urn due 16:00:00",
    "16:00:05 chef: finished brown#1 at grill",
    "16:00:05 chef: holding toast#1 until 16:00:06",
  ]
}

type Tenths = Int where 0 <= it <= 140

// The reader is stuck until 16:00:05, and the brew's pot holds for a minute.
test "a done behind a full inbox is refused if it waited more than 5 seconds" (early: Tenths) {
  waited = 50ms + 100ms * early
  Stdin.after(25s - waited, "ack brew#1\n".repeat(each(5000, 10_000)) + "done brew#1\n")
  run_tea(25.9s)
  if waited > 5s {
    expect Stdout.lines.has("16:00:05 chef: cooking brew#1 at urn due 16:00:00")
  } else if waited < 4.8s {
    expect Stdout.lines.has("16:00:05 chef: holding pot#1 until 16:01:05")
  }
}

test "a stop's report has a batch as spoiled if its scrap was still in the inbox" {
  Stdin.after(21.5s, "scrap toast#1\n")
  run_tea(22s)
  expect Stdout.lines[3..] == [
    "16:00:05 chef: stopped before tea",
    "16:00:05 chef: unanswered brew#1 at urn",
    "16:00:05 chef: unanswered brown#1 at grill",
    "16:00:05 chef: spoiled toast#1",
  ]
}

test "a suspend counts once, whichever read of the clocks it comes before"
    with Clock = UpsetClock {} {
  Clock.upsets[each(2..90)] = (:suspend, 4s)
  for tenths in 1..10 { Stdin.after(100ms * tenths, "\n") }
  run_tea(2.5s)
  expect Stdout.lines.has("15:59:46 chef: stopped before tea")
}

// The line is sent just as the machine goes to sleep, at 15:59:41. The brew's pot holds for a
// minute.
test "a suspend while a done is being timed doesn't hide a sleep that it waited through"
    with Clock = UpsetClock {} {
  reads_later = each(1..30)
  Stdin.after(1035ms, "done brew#1\n")
  _ = tasks.all(
    () => run_tea(2.5s),
    () => {
      _ = tasks.sleep(1005ms)
      next_read = Clock.reads
      Clock.upsets[next_read] = (:sleep, 4s)
      Clock.upsets[next_read + reads_later] = (:suspend, 4s)
    },
  )

  if Stdout.lines.join("\n").cut_text("holding pot#1 until ").1 is some(limit) {
    expect limit <= "16:00:46"
  } else {
    expect Stdout.lines.has("16:00:05 chef: unanswered brew#1 at urn")
  }
}
