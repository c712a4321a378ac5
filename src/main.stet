// course-caller MENU [--clock TIME] [--repeat LENGTH]
//
// Calls a banquet's tasks on standard output, and hears the replies on standard input.
import cli
import io
import sockets
import system
import zone
import ./caller { Caller }
import ./kitchen_clock { KitchenClock, Reading }
import ./menu { Course, Menu }
import ./menu_file
import ./times { Time }
import ./worker

// Times a banquet kitchen's tasks so that each course finishes together.
data Options {
  menu: cli.File,          // the menu, in JSON
  clock: ClockTime?,       // start the kitchen's clock at this time, such as 18:15, for a rehearsal
  repeat: Patience = 30s,  // how long to wait for a reply before calling again
}

Options is cli.Cli {
  menu as "MENU", clock as "--clock TIME", repeat as "--repeat LENGTH"
}

type ClockTime = Text where times.parse_time(it) is not none, "must be a time such as 18:15"
type Patience = Duration where it >= times.tick, "must be at least 1s"

// How long a stop may wait for someone to read its report.
const grace = 5s

data CannotStart { message: Text }

fn starting_time(options: Options, start: Reading) -> Time {
  if options.clock is some(text) {
    return times.parse_time(text) else panic("ClockTime tests it")
  }

  local = zone.local(system.time_zone()) catch e { fail CannotStart { message: "{e}" } }
  1ms * local.to_local(start.wall).time.ms_since_midnight()
}

fn load_menu(file: cli.File) -> Menu {
  source = io.read(file.path()) catch e { fail CannotStart { message: "{e}" } }
  menu_file.parse(source) catch e { fail CannotStart { message: "{file}: {e.message}" } }
}

// Until this time of day, a menu that begins at 24:00 or later is for the night that's under way.
const end_of_night = 6h

// The time to start the kitchen's clock at. Fails if the first course has passed.
fn kitchen_time(time_of_day: Time, first: Course) -> Time {
  is_same_night = time_of_day < end_of_night and first.serve_at >= 24h
  now = if is_same_night { time_of_day + 24h } else { time_of_day }

  // This is likelier to be a mistyped time or a second run than a banquet to be cooked at once.
  if first.serve_at < now {
    fail CannotStart {
      message: "{first.name} was due at {times.show(first.serve_at)}, and it's {times.show(now)}",
    }
  }

  now
}

fn run(options: Options) -> u8 {
  start = kitchen_clock.read()
  time_of_day = starting_time(options, start)
  loaded = load_menu(options.menu)
  start_time = kitchen_time(time_of_day, loaded.courses[0])
  var calling = Caller.new(loaded, options.repeat)
  var clock = KitchenClock.new(start, start_time)
  worker.run(edit calling, edit clock) catch e {
    return io.report(3, "course-caller: the calls can't be sent: {e}")
  }

  if calling.is_finished() { 0 } else { 1 }
}

fn main() -> u8 {
  options = cli.read<Options>("course-caller") catch e { return cli.report(e) }
  (exit_code, received) = sockets.until_signal([:int, :term, :hup], grace, () => {
    run(options) catch e {
      io.report(2, "course-caller: {system.unquoted_line(e.message)}")
    }
  })

  if received is some(signal) { Signals.exit_with_signal(signal) }
  exit_code
}
