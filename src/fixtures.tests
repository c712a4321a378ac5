// The sample menu, which most of the tests use, and some short ones.
import ./menu { Menu }
import ./menu_file

pub const wedding_json: [u8] = embed "../menus/wedding.json"

pub const tea_json = """
  \{"courses": [\{"name": "tea", "serve_at": "16:00", "dishes": [
    \{"name": "pot", "holds": "1m", "tasks": [\{"name": "brew", "station": "urn", "takes": "20s"}]},
    \{"name": "toast", "holds": "5s", "tasks": [\{"name": "brown", "station": "grill", "takes": "10s"}]}
  ]}]}
  """

pub const toast_json = """
  \{"courses": [\{"name": "tea", "serve_at": "16:00", "dishes": [
    \{"name": "toast", "holds": "3s", "tasks": [\{"name": "brown", "station": "grill", "takes": "2s"}]}
  ]}]}
  """

pub const fish_and_chips_json = """
  \{"courses": [\{"name": "main", "serve_at": "19:00", "dishes": [
    \{"name": "fish", "holds": "3m", "tasks": [\{"name": "bake", "station": "oven", "takes": "15m"}]},
    \{"name": "chips", "holds": "3m", "tasks": [\{"name": "fry", "station": "fryer", "takes": "15m"}]}
  ]}]}
  """

pub fn wedding() -> Menu {
  menu_file.parse(wedding_json) catch e { panic("{e.message}") }
}

pub fn task(name: Str) -> Size {
  wedding().find_task(name) else panic("no task is named {name}")
}

// What happens to the worker, or to its machine, just before a clock is read.
pub type Upset = suspend(Duration) | sleep(Duration) | set_back(Duration)

// The machine's two clocks, where time only passes by an upset or by a wait.
pub shared type UpsetClock {
  pub upsets: Map<Int, Upset> = Map(),  // by the number of reads that come before each
  pub reads: Int = 0,
  pub passed: Duration = 0s,  // in all the upsets so far
  pub wall_shift: Duration = 0s,
  pub steady_shift: Duration = 0s,
}

fn UpsetClock.start_read(edit self) {
  (wall, steady) = match @upsets.get(@reads) {
    some(:suspend(length)) => (length, length)
    some(:sleep(length)) => (length, 0s)
    some(:set_back(length)) => (-length, 0s)
    none => (0s, 0s)
  }

  @reads += 1
  @passed += max(wall, 0s)
  @wall_shift += wall
  @steady_shift += steady
}

pub UpsetClock is Clock {
  fn now(edit self) -> Moment {
    @start_read()
    Clock.now() + @wall_shift
  }

  fn monotonic(edit self) -> MonotonicTime {
    @start_read()
    Clock.monotonic() + @steady_shift
  }

  fn monotonic_micros(edit self) -> Int {
    @start_read()
    Clock.monotonic_micros() + @steady_shift.micros()
  }
}
