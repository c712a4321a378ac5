// These tests run the real main on a simulated machine, whose clock starts at about 09:00.
import tasks
import time
import server/scenarios { CommandResult, HostProcess, move_clock, run_command, start_command, wait }
import ./banquet { clock_text }
import ./fixtures {
  WrittenCourse, WrittenDish, WrittenTask, menu_json, one_course_json, one_task_dish, tea_json,
  toast_json, wedding_json,
}
import ./kitchen { Kitchen, ignored, too_old }
import ./model { patience }
import ./upsets { Upset }

fn in_kitchen(scene: fn()) {
  files = [
    ("wedding", wedding_json),
    ("tea", tea_json.bytes),
    ("toast", toast_json.bytes),
    ("empty", `{"courses": []}`.bytes),
  ]
  scenarios.run(main, autostart: false, files: files, scene)
}

// Returns half a second after 15:59:50, when both of the tea's tasks are under way.
fn start_tea() -> HostProcess {
  process = start_command("tea --clock 15:59:40")
  wait(10.5s)
  process.type_text("ack brew#1\nack brown#1\n")
  process
}

fn calls_after_start(process: HostProcess) -> List<Text> {
  process.stdout().lines()[3..].map(line => copy line)
}

test "a course is called and served, and then the worker exits" with scenarios {
  in_kitchen(() => {
    process = start_tea()
    wait(10s)
    process.type_text("done brew#1\r\ndone brown#1\n")
    expect process.wait_for_exit(1s) == 0 and process.stderr() == ""
    expect process.stdout().lines() == [
      "15:59:40 captain: plan tea 16:00:00",
      "15:59:40 urn: fire brew#1 due 16:00:00",
      "15:59:50 grill: fire brown#1 due 16:00:00",
      "16:00:00 captain: serve tea pot#1 toast#1",
    ]
  })
}

const readme: [u8] = embed "../README.md"
const breakfast_json: [u8] = embed "../menus/breakfast.json"

test "README.md's example prints what it shows, even if the cooks are a second out" with scenarios {
  first_sleep = each(1s, 2s, 3s)
  scenarios.run(main, autostart: false, files: [("breakfast", breakfast_json)], () => {
    process = start_command("breakfast --clock 07:59:52")
    wait(first_sleep)
    process.type_text("ack fry#1\ndone brown#1\n")
    wait(4s)
    process.type_text("done fry#1\ndone butter#1\n")
    expect process.wait_for_exit(4s) == 0 and process.stderr() == ""

    shown = process.stdout().lines().map(line => "    {line}\n").join("")
    expect readme.contains("\n\n{shown}\n")
  })
}

test "a line that makes no sense is logged, and the work goes on" with scenarios {
  in_kitchen(() => {
    process = start_tea()
    wait(10s)
    process.type_bytes([0xff, '\n'])
    process.type_text("done cake#1\ndone brew#1\ndone brown#1")
    process.close_input()
    expect process.wait_for_exit(1s) == 0 and process.stderr().lines().size == 2
    expect process.stderr().contains(`ignored "done cake#1": no such ticket has been fired`)
  })
}

test "a line can come in pieces, and the first can have a byte-order mark" with scenarios {
  in_kitchen(() => {
    process = start_command("toast --clock 15:59:58")
    process.type_text("\u{feff}done bro")
    wait(10s)
    process.type_text("wn#1\n")
    expect process.wait_for_exit(1s) == 0 and process.stderr() == ""
  })
}

test "time that the machine slept through counts against a dish" with scenarios {
  in_kitchen(() => {
    process = start_tea()
    process.type_text("done brown#1\n")
    wait(100ms)
    move_clock(10m)
    wait(1s)
    expect process.stdout().contains("16:09:51 chef: remake toast#2")
  })
}

test "a sleep counts against a dish even after the machine's clock was set back" with scenarios {
  in_kitchen(() => {
    process = start_tea()
    move_clock(-1h)
    process.type_text("done brown#1\n")
    wait(100ms)
    move_clock(10m)
    wait(1s)
    expect process.stdout().contains("16:09:51 chef: remake toast#2")
  })
}

test "setting the machine's clock back changes nothing" with scenarios {
  in_kitchen(() => {
    process = start_tea()
    move_clock(-1h)
    wait(10s)
    process.type_text("done brew#1\ndone brown#1\n")
    expect process.wait_for_exit(1s) == 0
    expect calls_after_start(process) == ["16:00:00 captain: serve tea pot#1 toast#1"]
  })
}

test "without --clock, the kitchen keeps the local time" with scenarios {
  in_kitchen(() => {
    result = run_command("wedding")
    expect result.exit_code == 1 and result.stdout.starts_with("09:00:")
  })
}

fn refusal(message: Str) -> CommandResult {
  CommandResult { exit_code: 2, stderr: "course-caller: {message}\n" }
}

test "nothing is called if the menu or the time is wrong" with scenarios {
  in_kitchen(() => {
    expect run_command("lost") == refusal(`"lost": no such file or folder`)
    expect run_command("empty") == refusal("empty: there are no courses")
    expect run_command("tea --clock 16:01") == refusal("tea was due at 16:00:00, and it's 16:01:00")
    expect run_command("tea --clock soon").exit_code == 2
  })
}

test "the worker stops if nobody can hear it" with scenarios {
  in_kitchen(() => {
    process = start_command("tea --clock 15:59:30")
    process.close_output()
    expect process.wait_for_exit(1m) == 3
  })
}

test "--repeat sets how soon a call is repeated" with scenarios {
  in_kitchen(() => {
    process = start_command("tea --clock 15:59:40 --repeat 2s")
    wait(2.5s)
    expect process.stdout().lines()[2] == "15:59:42 urn: repeat brew#1 due 16:00:02"
  })
}

test "nothing is called if --repeat is less than a second" with scenarios {
  in_kitchen(() => {
    result = supper("19:00", "--clock 18:00 --repeat 0s")
    expect result.exit_code == 2 and result.stdout == ""
    expect result.stderr.contains("must be at least 1s")
  })
}

test "without --repeat, a call is repeated after 30 seconds" with scenarios {
  in_kitchen(() => {
    process = start_command("tea --clock 15:59:40")
    wait(30.5s)
    expect calls_after_start(process)
      == ["16:00:10 urn: repeat brew#1 due 16:00:30", "16:00:10 chef: risk toast#1 until 16:00:15"]
  })
}

test "a worker that starts just as the first course is due plans it later" with scenarios {
  in_kitchen(() => {
    expect run_command("tea --clock 16:00").stdout
      .starts_with("16:00:00 captain: plan tea 16:00:20\n")
  })
}

table Stop     | exit_code: Int {
  end_of_input | 1
  ctrl_c       | 130
  sigterm      | 143
  hangup       | 129
}

fn Stop.send(self, process: HostProcess) {
  match self {
    :end_of_input => process.close_input()
    :ctrl_c => process.signal(:int)
    :sigterm => process.signal(:term)
    :hangup => process.signal(:hup)
  }
}

test "a stop reports what's still cooking" with scenarios {
  stop = each(Stop.all)
  in_kitchen(() => {
    process = start_tea()
    process.type_text("done brown#1\n")
    wait(100ms)
    stop.send(process)
    expect process.wait_for_exit(1s) == stop.exit_code and process.stderr() == ""
    expect calls_after_start(process).filter(line => line.contains("chef:")) == [
      "15:59:50 chef: risk toast#1 until 15:59:55",
      "15:59:50 chef: stopped before tea",
      "15:59:50 chef: cooking brew#1 at urn due 16:00:00",
      "15:59:50 chef: finished brown#1 at grill",
      "15:59:50 chef: holding toast#1 until 15:59:55",
    ]
  })
}

// Plays one station until the worker exits, and returns the tickets that it cooked. It misses each
// first call, and says everything twice.
fn play_station(process: HostProcess, station: Str, takes: Duration) -> List<Text> {
  var cooked = List<Text>(), lines_read = 0
  while process.exit_code() is none {
    output = process.stdout()
    lines = output.lines()
    for line in lines[lines_read..] {
      [_, to, "repeat", ticket, ..] = line.words().list() else continue
      if to != "{station}:" or cooked.has(ticket) { continue }
      cooked.push(ticket)
      process.type_text("ack {ticket}\n".repeat(2))
      _ = tasks.sleep(takes)
      process.type_text("done {ticket}\n".repeat(2))
    }

    lines_read = lines.size
    _ = tasks.sleep(300ms)
  }

  cooked
}

fn play_captain(process: HostProcess) {
  _ = tasks.sleep(19s)
  process.type_text("delay tea 16:00:30\n")
}

test "two stations and the captain talk at once" with scenarios {
  in_kitchen(() => {
    process = start_command("tea --clock 15:59:40 --repeat 2s")
    (urn, grill, _) = simulate(
      only: [],
      () => tasks.all(
        () => play_station(process, "urn", 20s),
        () => play_station(process, "grill", 10s),
        () => play_captain(process),
      ),
    )

    expect urn == ["brew#1"] and grill == ["brown#1", "brown#2"]
    expect process.exit_code() == 0 and process.stderr() == ""
    expect process.stdout().count("remake") == 1
    expect process.stdout().ends_with("captain: serve tea pot#1 toast#2\n")
  })
}

// The lines that the worker has written since the last look.
fn new_calls(process: HostProcess, edit bytes_read: Size) -> List<Text> {
  output = process.stdout()
  output[replace(edit bytes_read, output.size)..].lines().map(line => copy line)
}

// Types what the cooks, the chef and the captain have to say now, and returns whether there was
// anything.
fn send_replies(process: HostProcess, edit staff: Kitchen, away_for: Int = 0) -> Bool {
  while staff.now > 200 and staff.rng.below(10) == 0 { staff.slip_up() }
  var replies = staff.deliver_replies(away_for)
  while staff.now > 200 and staff.rng.below(40) == 0 { replies.push(staff.scrap()) }
  if staff.now > 200 and staff.rng.below(100) == 0 { replies.push(staff.delay()) }
  for reply in replies { process.type_text("{reply}\n") }
  not replies.is_empty()
}

// Hears the calls of one tick, and then those that follow from the kitchen's replies.
fn play_second(process: HostProcess, edit staff: Kitchen, edit bytes_read: Size) {
  wait(250ms)
  staff.hear_calls(new_calls(process, edit bytes_read))
  if staff.is_finished() { return }

  has_replied = send_replies(process, edit staff)
  wait(250ms)
  if has_replied { staff.hear_calls(new_calls(process, edit bytes_read)) }
}

// Freezes the worker until just after a later tick. Its next calls must allow for all that was said
// meanwhile.
fn suspend(process: HostProcess, edit staff: Kitchen) {
  seconds = 1 + staff.rng.below(10)
  scenarios.main_host().pause(1s * seconds - 400ms)
  wait(1s * seconds - 500ms)
  staff.now += seconds
  staff.referee.resumed_at = staff.now
  _ = send_replies(process, edit staff, away_for: seconds)
}

test "the command runs a random banquet until it's served or stopped" (seed: u32, stop: Stop)
    with scenarios {
  var staff = Kitchen.new(seed, chaos_until: 700), bytes_read: Size = 0
  stop_at = 250 + staff.rng.below(450)
  menu_json = staff.referee.banquet.json()
  scenarios.run(main, autostart: false, files: [("menu", menu_json.bytes)], () => {
    process = start_command("menu --clock 00:00 --repeat {patience}s")
    loop {
      play_second(process, edit staff, edit bytes_read)
      if staff.is_finished() or staff.now >= stop_at { break }
      if staff.rng.below(30) == 0 {
        suspend(process, edit staff)
      } else {
        wait(500ms)
        staff.now += 1
      }
    }

    if staff.is_finished() {
      staff.referee.see_end()
      expect process.wait_for_exit(1s) == 0 and new_calls(process, edit bytes_read).is_empty()
    } else {
      stop.send(process)
      expect process.wait_for_exit(1s) == stop.exit_code
      expect new_calls(process, edit bytes_read).sorted() == staff.model.handover(staff.now)
    }

    expect process.stderr() == staff.refused.join("")
  })
}

test "a delay that came while the worker was suspended is heard before it serves" with scenarios {
  in_kitchen(() => {
    process = start_tea()
    wait(8s)
    process.type_text("done brew#1\ndone brown#1\n")
    wait(100ms)
    scenarios.main_host().pause(3s)
    wait(1s)
    process.type_text("delay tea 16:00:03\n")
    wait(2.2s)
    expect calls_after_start(process) == ["16:00:01 captain: plan tea 16:00:03"]
  })
}

test "a done that waited through a suspend is refused, and the station gives the time"
    with scenarios {
  in_kitchen(() => {
    process = start_command("toast --clock 15:59:58 --repeat 2s")
    wait(500ms)
    process.type_text("ack brown#1\n")
    wait(500ms)
    scenarios.main_host().pause(9s)
    wait(1s)
    process.type_text("done brown#1\n")
    wait(8.5s)
    expect process.stdout().lines()[2..] == ["16:00:08 grill: check brown#1"]
    expect process.stderr() == too_old("done brown#1")

    process.type_text("done brown#1 16:00:00\n")
    wait(100ms)
    expect process.stdout().lines()[3] == "16:00:08 chef: remake toast#2"
  })
}

type Millis = Int where 0 <= it <= 6000

// Suspends the worker, or else puts its machine to sleep, and sends it these lines on the way.
// Returns once it has heard them.
fn keep_away(process: HostProcess, upset: Upset, before: Duration, lines: Str, after: Duration) {
  if upset is :suspend {
    scenarios.main_host().pause(before + after)
    wait(before)
    process.type_text(lines)
    wait(after)
  } else {
    move_clock(before + after)
    process.type_text(lines)
  }

  wait(200ms)
}

test "however a done waits, its dish never seems more than 5 seconds fresher" (
  upset: Upset,
  phase: Millis,
  before: Millis,
  after: Millis,
  lines_ahead: u8,
) with scenarios {
  in_kitchen(() => {
    process = start_tea()

    // Setting the clock back keeps nobody away, but it could hide the sleep that follows.
    if upset is :set_back { move_clock(-1h) }
    wait(1s + 1ms * phase)
    lines = "ack brew#1\n".repeat(Int(lines_ahead)) + "done brew#1\n"
    keep_away(process, upset, 1ms * before, lines, 1ms * after)
    process.close_input()
    expect process.wait_for_exit(1s) == 1

    // The pot holds for a minute.
    sent = 16h - 8.5s + 1ms * (phase + before)
    if process.stdout().cut_text("holding pot#1 until ").1 is some(limit) {
      expect limit.trim() <= clock_text((sent + 5s + 1m).seconds())
      expect after <= 5000 and process.stderr() == ""
    } else {
      expect before + after > 4800 and process.stderr() == too_old("done brew#1")
    }
  })
}

test "a done that didn't wait is taken, whether the input was quiet or busy" with scenarios {
  line = each("", "ack brew#1\n")
  in_kitchen(() => {
    process = start_tea()
    for _ in 0..1000 {
      process.type_text(line)
      wait(10ms)
    }

    process.type_text("done brew#1\ndone brown#1\n")
    expect process.wait_for_exit(1s) == 0 and process.stderr() == ""
  })
}

test "a prompt answer to the first calls after a suspend is taken" with scenarios {
  in_kitchen(() => {
    process = start_tea()
    scenarios.main_host().pause(1m)
    wait(1m)
    while not process.stdout().contains("check") { wait(1ms) }
    process.type_text("done brew#1\ndone brown#1\n")
    expect process.wait_for_exit(1s) == 0 and process.stderr() == ""
  })
}

const pie = one_task_dish("pie", holds: "10m", "bake", "oven", takes: "25m")

fn write_supper(serve_at: Str) {
  scenarios.write_file("supper", one_course_json("supper", serve_at, [pie]))
}

// Runs the supper with no input.
fn supper(serve_at: Str, options: Str) -> CommandResult {
  write_supper(serve_at)
  run_command("supper {options}")
}

fn stopped_with(calls: [Str]) -> CommandResult {
  CommandResult { exit_code: 1, stdout: calls.join("\n") + "\n" }
}

test "a start after midnight is in the same night as a course at 24:00 or later" with scenarios {
  in_kitchen(() => {
    expect supper("24:30", "--clock 00:05") == stopped_with([
      "24:05:00 captain: plan supper 24:30:00",
      "24:05:00 oven: fire bake#1 due 24:30:00",
      "24:05:00 chef: stopped before supper",
      "24:05:00 chef: unanswered bake#1 at oven",
    ])
    expect supper("24:30", "--clock 00:40")
      == refusal("supper was due at 24:30:00, and it's 24:40:00")
    expect supper("30:30", "--clock 05:59") == stopped_with([
      "29:59:00 captain: plan supper 30:30:00",
      "29:59:00 chef: stopped before supper",
    ])
  })
}

test "a start from 06:00 on, or for a course before 24:00, keeps its time" with scenarios {
  in_kitchen(() => {
    expect supper("24:30", "--clock 06:00") == stopped_with([
      "06:00:00 captain: plan supper 24:30:00",
      "06:00:00 chef: stopped before supper",
    ])
    expect supper("00:30", "--clock 00:05") == stopped_with([
      "00:05:00 captain: plan supper 00:30:00",
      "00:05:00 oven: fire bake#1 due 00:30:00",
      "00:05:00 chef: stopped before supper",
      "00:05:00 chef: unanswered bake#1 at oven",
    ])
  })
}

// A kitchen's day runs from 06:00 until 06:00 the next morning. These are seconds on its clock.
type DuringDay = Int where 6 * 3600 <= it < 30 * 3600
type AfterMidnight = Int where 24 * 3600 <= it < 36 * 3600

test "at any time of its day, a worker knows how far off a course after midnight is" (
  start: DuringDay,
  serve_at: AfterMidnight,
  uses_local_time: Bool,
) with scenarios {
  in_kitchen(() => {
    on_wall = start % (24 * 3600)
    if uses_local_time {
      move_clock(1s * on_wall - 1ms * time.time_of_day(Clock.now()).ms_since_midnight())
    }

    options = if uses_local_time { "" } else { "--clock {clock_text(on_wall)}" }
    result = supper(clock_text(serve_at), options)
    if start > serve_at {
      expect result
        == refusal("supper was due at {clock_text(serve_at)}, and it's {clock_text(start)}")
    } else {
      ready_at = max(serve_at, start + 25 * 60)
      expect result.stdout.starts_with(
        "{clock_text(start)} captain: plan supper {clock_text(ready_at)}"
      )
      expect result.stdout.contains("fire bake#1") == (serve_at - start <= 25 * 60)
    }
  })
}

test "the clock starts a day on only before 06:00:00, and for a first course from 24:00"
    with scenarios {
  in_kitchen(() => {
    expect supper("31:00", "--clock 05:59:59").stdout.starts_with("29:59:59 ")
    expect supper("24:00", "--clock 00:00").stdout.starts_with("24:00:00 ")
    expect supper("23:59:59", "--clock 00:00").stdout.starts_with("00:00:00 ")
    expect supper("24:30", "--clock 24:05").stdout.starts_with("24:05:00 ")
  })
}

test "after a start past midnight, the replies' times are 24 hours on too" with scenarios {
  in_kitchen(() => {
    write_supper("24:30")
    process = start_command("supper --clock 00:05")
    wait(500ms)
    process.type_text("ack bake#1\ndelay supper 24:31\n")
    wait(25m)
    process.type_text("done bake#1 24:29\n")
    expect process.wait_for_exit(1m) == 0 and process.stderr() == ""
    expect process.stdout().ends_with("24:31:00 captain: serve supper pie#1\n")
  })
}

// Sends these lines at 18:00, long before the pie is fired, and returns what's said of them.
fn refusals_before_supper(lines: [Str]) -> Text {
  write_supper("19:00")
  result = run_command("supper --clock 18:00", input: lines.join("\n") + "\n")
  expect result.exit_code == 1
  expect result.stdout.lines()
    == ["18:00:00 captain: plan supper 19:00:00", "18:00:00 chef: stopped before supper"]
  result.stderr
}

test "a due is refused if its ticket hasn't been fired" with scenarios {
  in_kitchen(() => {
    lines = ["due bake#1 19:10", "due bake#1 2h"]
    expect refusals_before_supper(lines)
      == lines.map(line => ignored(line, "no such ticket has been fired")).join("")
  })
}

test "a scrap is refused unless it names a batch that has been started" with scenarios {
  in_kitchen(() => {
    expect refusals_before_supper(["scrap pie#1"])
      == ignored("scrap pie#1", "no task of that batch has been fired")

    lines = [
      "scrap tart#1", "scrap bake#1", "scrap pie#2", "scrap pie#0", "scrap pie", "due bake#1",
    ]
    expect refusals_before_supper(lines).count("ignored") == lines.size
  })
}

test "an undo is refused unless it names just a ticket that has been fired" with scenarios {
  in_kitchen(() => {
    lines = ["undo bake#1", "undo pie#1", "undo bake#2", "undo bake#0"]
    expect refusals_before_supper(lines)
      == lines.map(line => ignored(line, "no such ticket has been fired")).join("")
    expect refusals_before_supper(["undo", "undo bake#1 18:00"]).count(": expected ") == 2
  })
}

test "an undo for a task that isn't done changes nothing" with scenarios {
  in_kitchen(() => {
    write_supper("19:00")
    process = start_command("supper --clock 18:50")
    wait(500ms)
    process.type_text("undo bake#1\n")
    process.close_input()
    expect process.wait_for_exit(1s) == 1 and process.stderr() == ""
    expect process.stdout().lines() == [
      "18:50:00 captain: plan supper 19:15:00",
      "18:50:00 oven: fire bake#1 due 19:15:00",
      "18:50:00 chef: stopped before supper",
      "18:50:00 chef: unanswered bake#1 at oven",
    ]
  })
}

test "a start that's too late for the menu brings no warning, however briefly its dishes hold"
    with scenarios {
  in_kitchen(() => {
    scenarios.write_file("supper", one_course_json("supper", "19:00", [
      one_task_dish("pie", holds: "1s", "bake", "oven", takes: "25m"),
      one_task_dish("peas", holds: "1s", "boil", "stove", takes: "5m"),
    ]))
    expect run_command("supper --clock 18:50") == stopped_with([
      "18:50:00 captain: plan supper 19:15:00",
      "18:50:00 oven: fire bake#1 due 19:15:00",
      "18:50:00 chef: stopped before supper",
      "18:50:00 chef: unanswered bake#1 at oven",
    ])
  })
}

// Sends these lines at 18:50, which is too late for the pie to be ready by 19:00.
fn late_supper(input: Str) -> CommandResult {
  write_supper("19:00")
  run_command("supper --clock 18:50", input: input)
}

test "a further length doesn't count the wait for a kitchen that's behind" with scenarios {
  in_kitchen(() => {
    expect late_supper("delay supper 19:05\ndelay supper 2m\n") == stopped_with([
      "18:50:00 captain: plan supper 19:15:00",
      "18:50:00 oven: fire bake#1 due 19:15:00",
      "18:50:00 chef: stopped before supper",
      "18:50:00 chef: unanswered bake#1 at oven",
    ])
  })
}

test "a length counts from the plan if the room was to be ready on time" with scenarios {
  (input, planned) = each(
    ("delay supper 5m\ndelay supper 2m\n", "19:22:00"),
    ("delay supper 19:05\ndelay supper 19:00\ndelay supper 2m\n", "19:17:00"),
  )
  in_kitchen(() => {
    expect late_supper(input) == stopped_with([
      "18:50:00 captain: plan supper {planned}",
      "18:50:00 chef: stopped before supper",
    ])
  })
}

test "a further length counts from the gap after the course before, if that's later"
    with scenarios {
  in_kitchen(() => {
    pudding = one_task_dish("pudding", holds: "10m", "steam", "stove", takes: "2h20m")
    scenarios.write_file("supper", menu_json([
      WrittenCourse { name: "supper", serve_at: "19:00", dishes: [pie] },
      WrittenCourse { name: "sweet", serve_at: "19:40", dishes: [pudding] },
    ]))
    input = "delay sweet 19:45\ndelay supper 19:30\ndelay sweet 15m\n"
    expect run_command("supper --clock 18:00", input: input) == stopped_with([
      "18:00:00 captain: plan supper 19:30:00",
      "18:00:00 captain: plan sweet 20:25:00",
      "18:00:00 chef: stopped before supper sweet",
    ])
  })
}

test "a late start fires the prep at once, and moves every course" with scenarios {
  in_kitchen(() => {
    expect run_command("wedding --clock 18:30") == stopped_with([
      "18:30:00 captain: plan starter 19:15:00",
      "18:30:00 captain: plan main 19:55:00",
      "18:30:00 stove: fire stock#1 due 19:00:00",
      "18:30:00 chef: stopped before starter main",
      "18:30:00 chef: unanswered stock#1 at stove",
    ])
  })
}

test "a delay to before the course's time on the menu is refused" with scenarios {
  in_kitchen(() => {
    expect run_command("wedding --clock 18:00", input: "delay main 19:39\n") == CommandResult {
      ..stopped_with([
        "18:00:00 captain: plan starter 19:00:00",
        "18:00:00 captain: plan main 19:40:00",
        "18:00:00 chef: stopped before starter main",
      ]),
      stderr: ignored("delay main 19:39", "that's before the course's time on the menu"),
    }
  })
}

test "a repeated length counts twice, with a byte-order mark, CR LF and a blank line"
    with scenarios {
  in_kitchen(() => {
    input = "\u{feff}delay starter 10m\r\n\r\ndelay starter 10m\r\n"
    expect run_command("wedding --clock 18:00", input: input) == stopped_with([
      "18:00:00 captain: plan starter 19:20:00",
      "18:00:00 captain: plan main 20:00:00",
      "18:00:00 chef: stopped before starter main",
    ])
  })
}

// Its menu gives the carving first, though that comes after the roast.
fn write_beef(roast_after: [Text]) {
  beef = WrittenDish {
    name: "beef",
    holds: "10m",
    tasks: [
      WrittenTask { name: "carve", station: "pass", takes: "5m", after: ["roast"] },
      WrittenTask { name: "roast", station: "oven", takes: "25m", after: roast_after },
    ],
  }

  scenarios.write_file("beef", one_course_json("main", "19:00", [beef]))
}

test "a task can be written before the one that it needs" with scenarios {
  in_kitchen(() => {
    write_beef(roast_after: [])
    expect run_command("beef --clock 18:30") == stopped_with([
      "18:30:00 captain: plan main 19:00:00",
      "18:30:00 oven: fire roast#1 due 18:55:00",
      "18:30:00 chef: stopped before main",
      "18:30:00 chef: unanswered roast#1 at oven",
    ])
  })
}

test "nothing is called if two tasks wait for each other" with scenarios {
  in_kitchen(() => {
    write_beef(roast_after: ["carve"])
    expect run_command("beef --clock 18:00")
      == refusal("beef: these tasks wait for each other: carve, roast")
  })
}

test "nothing is called if a task comes after part of another dish" with scenarios {
  in_kitchen(() => {
    boil = WrittenTask { name: "boil", station: "stove", takes: "5m", after: ["bake"] }
    peas = WrittenDish { name: "peas", holds: "5m", tasks: [boil] }
    scenarios.write_file("supper", one_course_json("supper", "19:00", [pie, peas]))
    expect run_command("supper --clock 18:00")
      == refusal("supper: boil comes after bake, which isn't in its dish or in the prep so far")
  })
}
