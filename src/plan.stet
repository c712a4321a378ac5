// Works out when each course can be served, and from that, when each task should start. A plan is
// made afresh from the board whenever it's needed, so there's no old one to patch up.
import ./board { Board, reminders_to_stall }
import ./menu { Dish, Menu }
import ./times { Time }

pub data Plan {
  serve_at: List<Time>,  // for each course
  start_at: List<Time>,  // for each task, though it only matters for those that are waiting
}

pub fn make(board: Board, now: Time) -> Plan {
  serve_at = serving_times(board, earliest_finishes(board, now), now)
  var start_at = latest_starts(board.menu, serve_at)
  for task in held_back(board) { start_at[task] = max(start_at[task], now + times.tick) }
  Plan { serve_at, start_at }
}

// When each task would be done if nothing were held back. One that's overdue may end at any moment.
fn earliest_finishes(board: Board, now: Time) -> List<Time> {
  var finishes = List<Time>()
  for id, task in board.menu.tasks {
    finishes.push(match board.stages[id] {
      :done(at) => at
      :fired(work) => max(work.due, now)
      :waiting => {
        var start = now
        for need in task.needs { start = max(start, finishes[need]) }
        start + task.takes
      }
    })
  }

  finishes
}

fn serving_times(board: Board, finishes: [Time], now: Time) -> List<Time> {
  courses = board.menu.courses
  var ready = board.room_ready.map(at => max(at, now))
  for id, task in board.menu.tasks { ready[task.course] = max(ready[task.course], finishes[id]) }

  remakes = possible_remakes(board, finishes)
  var serve_at = copy board.served
  for course in board.served.size..courses.size {
    var at = ready[course]
    if serve_at.last() is some(previous) {
      // The guests get as long over the previous course as the menu gave them.
      at = max(at, previous + (courses[course].serve_at - courses[course - 1].serve_at))
    }

    // Waiting for one remake can spoil another dish, so they're taken in the order that they spoil.
    for remake in remakes[course] {
      if remake.ordered_at <= at { at = max(at, remake.ready_at) }
    }

    serve_at.push(at)
  }

  serve_at
}

data Remake { ordered_at: Time, ready_at: Time }

// For each course, what will happen to each dish that can't be held back any more, unless it's
// served first. A plan that waited for these to happen would cook the other dishes too soon, and
// two dishes could then spoil in turn forever, each while the other was being remade.
fn possible_remakes(board: Board, finishes: [Time]) -> List<List<Remake>> {
  var remakes = List.filled(board.menu.courses.size, List<Remake>())
  for dish in board.menu.dishes {
    if board.stages[dish.first..dish.end].has(:waiting) { continue }
    cooked_at = finishes[dish.first..dish.end].max() else panic("a dish has tasks")
    ordered_at = cooked_at + dish.holds + times.tick
    remakes[dish.course].push(Remake {
      ordered_at,
      ready_at: ordered_at + remake_time(board.menu, dish),
    })
  }

  for edit of_course in remakes { of_course.sort_by(remake => remake.ordered_at) }
  remakes
}

// The length of the dish's longest chain of tasks. The prep that it needs is done already.
fn remake_time(menu: Menu, dish: Dish) -> Duration {
  var chains = List<Duration>()
  for task in menu.tasks[dish.first..dish.end] {
    var before = 0s
    for need in task.needs {
      if need >= dish.first { before = max(before, chains[need - dish.first]) }
    }

    chains.push(before + task.takes)
  }

  chains.max() else panic("a dish has tasks")
}

// Works backward, so that each task ends just as the next one or its course needs it.
fn latest_starts(menu: Menu, serve_at: [Time]) -> List<Time> {
  var starts = menu.tasks.map(task => serve_at[task.course] - task.takes)
  for id, task in reverse menu.tasks {
    for need in task.needs {
      starts[need] = min(starts[need], starts[id] - menu.tasks[need].takes)
    }
  }

  starts
}

// While a task is stalled, its course and the later ones have no time that can be trusted. So the
// tasks that would finish their dishes wait, or those would spoil and be remade again and again.
fn held_back(board: Board) -> List<Size> {
  tasks = board.menu.tasks
  stalled = board.stages.find_where(stage => {
    stage is :fired(work) and work.reminders >= reminders_to_stall
  }) else return []

  var is_needed = List.filled(tasks.size, false)
  for task in tasks {
    for need in task.needs { is_needed[need] = true }
  }

  var held = List<Size>()
  for id, task in tasks {
    if task.course >= tasks[stalled].course and task.dish is not none and not is_needed[id] {
      held.push(id)
    }
  }

  held
}
