// Works out when each course can be served, and from that, when each task should start. A plan is
// made afresh from the board whenever it's needed, so there's no old one to patch up.
import ./board { Board, Stage, reminders_to_stall }
import ./menu { Course, Dish, Menu }
import ./times { Time }

pub data Plan {
  serve_at: List<Time>,  // for each course
  start_at: List<Time>,  // for each task, though it only matters for those that are waiting
  limits: List<Time?>,  // for each dish, how long it will keep, once all its tasks have been fired
  cooked_at: List<Time>,  // for each course, the soonest that all its tasks could be done
}

pub fn make(board: Board, now: Time) -> Plan {
  // A stall holds back just the tasks that it should, and the rest keep their times.
  claim every id, start in latest_starts(board, result.serve_at) {
    result.start_at[id] == if is_held(board, id) { max(start, now + times.tick) } else { start }
  }

  // No course is planned for the past, for before the room is ready, or for while it's cooking.
  claim result.serve_at.size == board.menu.courses.size
  claim every course in board.served.size..board.menu.courses.size {
    result.serve_at[course] >= max(now, board.room_ready[course])
  }

  claim every id, task in board.menu.tasks {
    if task.course >= board.served.size and board.stages[id] is :fired(work) {
      work.due <= result.serve_at[task.course]
    }
  }

  // A dish's last task doesn't start so soon that it would be done before its course.
  claim result.start_at.size == board.menu.tasks.size and every id, task in board.menu.tasks {
    if is_last(board.menu, id) {
      result.start_at[id] >= result.serve_at[task.course] - board.lengths[id]
    }
  }

  claim are_expected_limits(result.limits, board, now)

  // The guests are never hurried from one course to the next.
  claim leaves_gaps(result.serve_at, board)

  finishes = earliest_finishes(board, now)
  limits = expected_limits(board, finishes)
  cooked_at = course_finishes(board, finishes, now)
  serve_at = serving_times(board, cooked_at, limits)
  var start_at = latest_starts(board, serve_at)
  spec latest = start_at
  held = held_back(board)
  for done, task in held {
    invariant start_at.size == latest.size and every id, start in latest {
      start_at[id] == if held[..done].has(id) { max(start, now + times.tick) } else { start }
    }

    start_at[task] = max(start_at[task], now + times.tick)
  }

  Plan { serve_at, start_at, limits, cooked_at }
}

// The time that a `delay` with a length counts from. Once the room is late, the plan may be waiting
// for a remake that the lateness caused, and the captain isn't asking for more time after that.
pub fn start_of_delay(board: Board, course: Size, now: Time) -> Time {
  courses = board.menu.courses
  serve_at = make(board, now).serve_at
  if board.room_ready[course] <= courses[course].serve_at { return serve_at[course] }
  after_gap(courses, serve_at, course, max(board.room_ready[course], now))
}

spec fn leaves_gaps(serve_at: [Time], board: Board) -> Bool {
  courses = board.menu.courses
  board.served.is_prefix_of(serve_at) and every course in max(board.served.size, 1)..serve_at.size {
    serve_at[course]
      >= serve_at[course - 1] + (courses[course].serve_at - courses[course - 1].serve_at)
  }
}

// When fired work ends, as far as anyone knows.
pub spec fn expected_end(stage: Stage, now: Time) -> Time {
  match stage {
    :done(done) => done.at
    :fired(work) => max(work.due, now)
    :waiting => now
  }
}

// All the dish's tasks have been fired, and it won't keep until that time.
pub spec fn spoils_before(at: Time, dish: Dish, stages: [Stage], now: Time) -> Bool {
  every task in dish.first..dish.end {
    stages[task] is not :waiting and expected_end(stages[task], now) + dish.holds < at
  }
}

pub spec fn keeps_until(at: Time, dish: Dish, stages: [Stage], now: Time) -> Bool {
  any task in dish.first..dish.end { at <= expected_end(stages[task], now) + dish.holds }
}

pub spec fn are_expected_limits(limits: [Time?], board: Board, now: Time) -> Bool {
  limits.size == board.menu.dishes.size and every id, dish in board.menu.dishes {
    if limits[id] is some(limit) {
      keeps_until(limit, dish, board.stages, now) and every task in dish.first..dish.end {
        board.stages[task] is not :waiting
          and expected_end(board.stages[task], now) + dish.holds <= limit
      }
    } else {
      any task in dish.first..dish.end { board.stages[task] is :waiting }
    }
  }
}

// When each task would be done if nothing were held back. One that's overdue may end at any moment.
fn earliest_finishes(board: Board, now: Time) -> List<Time> {
  claim result.size == board.menu.tasks.size
  claim every id, stage in board.stages {
    stage is :waiting or result[id] == expected_end(stage, now)
  }

  var finishes = List<Time>()
  for id, task in board.menu.tasks {
    finishes.push(match board.stages[id] {
      :done(done) => done.at
      :fired(work) => max(work.due, now)
      :waiting => {
        var start = now
        for need in task.needs { start = max(start, finishes[need]) }
        start + board.lengths[id]
      }
    })
  }

  finishes
}

fn expected_limits(board: Board, finishes: [Time]) -> List<Time?> {
  board.menu.dishes.map(dish => {
    if board.stages[dish.first..dish.end].has(:waiting) { return none }
    cooked_at = finishes[dish.first..dish.end].max() else panic("a dish has tasks")
    some(cooked_at + dish.holds)
  })
}

// For each course, when the last of its tasks would be done, or now if that's later.
fn course_finishes(board: Board, finishes: [Time], now: Time) -> List<Time> {
  require finishes.size == board.menu.tasks.size
  claim result.size == board.menu.courses.size and every at in result { at >= now }
  claim every id, task in board.menu.tasks { finishes[id] <= result[task.course] }

  var cooked_at = List.filled(board.menu.courses.size, now)
  for id, task in board.menu.tasks {
    cooked_at[task.course] = max(cooked_at[task.course], finishes[id])
  }

  cooked_at
}

// Puts off that time until the guests have had as long over the previous course as the menu gave.
fn after_gap(courses: [Course], serve_at: [Time], course: Size, at: Time) -> Time {
  if course == 0 { return at }
  max(at, serve_at[course - 1] + (courses[course].serve_at - courses[course - 1].serve_at))
}

fn serving_times(board: Board, cooked_at: [Time], limits: [Time?]) -> List<Time> {
  require cooked_at.size == board.menu.courses.size
  claim result.size == board.menu.courses.size and leaves_gaps(result, board)
  claim every course in board.served.size..board.menu.courses.size {
    result[course] >= max(cooked_at[course], board.room_ready[course])
  }

  courses = board.menu.courses
  remakes = possible_remakes(board, limits)
  var serve_at = copy board.served
  for course in board.served.size..courses.size {
    var at = after_gap(courses, serve_at, course, max(cooked_at[course], board.room_ready[course]))

    // Waiting for one remake can spoil another dish, so they're taken in the order that they spoil.
    for remake in remakes[course] {
      if remake.ordered_at <= at { at = max(at, remake.ready_at) }
    }

    serve_at.push(at)
  }

  serve_at
}

data Remake { ordered_at: Time, ready_at: Time }

// For each course, what will happen to each dish that can't be held back any more, unless it's
// served first. A plan that waited for these to happen would cook the other dishes too soon, and
// two dishes could then spoil in turn forever, each while the other was being remade.
fn possible_remakes(board: Board, limits: [Time?]) -> List<List<Remake>> {
  var remakes = List.filled(board.menu.courses.size, List<Remake>())
  for id, dish in board.menu.dishes {
    limit = limits[id] else continue
    ordered_at = limit + times.tick
    remakes[dish.course].push(Remake {
      ordered_at,
      ready_at: ordered_at + time_to_cook_next_batch(board, dish),
    })
  }

  for edit of_course in remakes { of_course.sort_by(remake => remake.ordered_at) }
  remakes
}

// How long a remake of the dish would take from its order. Its prep is done already.
fn time_to_cook_next_batch(board: Board, dish: Dish) -> Duration {
  chains = longest_chains(board.menu, dish.first, dish.end, task => board.next_length(task))
  chains.max() else panic("a dish has tasks")
}

// For each course, how long it would take to cook the tasks that it needs and that haven't been
// fired, with their prep.
pub fn times_to_cook_unfired(board: Board) -> List<Duration> {
  chains = longest_chains(board.menu, 0, board.menu.tasks.size, task => {
    if board.stages[task] is :waiting { board.lengths[task] } else { 0s }
  })

  var longest = List.filled(board.menu.courses.size, 0s)
  for id, task in board.menu.tasks { longest[task.course] = max(longest[task.course], chains[id]) }
  longest
}

// For each task in first..end, the length of the longest chain of those tasks that ends with it.
fn longest_chains(
  menu: Menu,
  first: Size,
  end: Size,
  length: fn(Size) -> Duration,
) -> List<Duration> {
  var chains = List<Duration>()
  for task in first..end {
    var before = 0s
    for need in menu.tasks[task].needs {
      if need >= first { before = max(before, chains[need - first]) }
    }

    chains.push(before + length(task))
  }

  chains
}

// Works backward, so that each task ends just as the next one or its course needs it.
fn latest_starts(board: Board, serve_at: [Time]) -> List<Time> {
  claim result.size == board.menu.tasks.size

  // Each task has time to finish before its course, and before whatever needs it.
  claim every id, task in board.menu.tasks {
    result[id] <= serve_at[task.course] - board.lengths[id]
      and leaves_time_for_needs(board, result, id)
  }

  // The last tasks of a course all end together, just as it's served.
  claim every id, task in board.menu.tasks {
    if is_last(board.menu, id) { result[id] == serve_at[task.course] - board.lengths[id] }
  }

  tasks = board.menu.tasks
  var starts = List.filled_by(tasks.size, id => serve_at[tasks[id].course] - board.lengths[id])
  for id, task in reverse tasks {
    for done, need in task.needs {
      invariant starts.size == tasks.size and every other in 0..tasks.size {
        starts[other] <= serve_at[tasks[other].course] - board.lengths[other]
      }

      invariant every later in id + 1..tasks.size { leaves_time_for_needs(board, starts, later) }

      invariant every seen in task.needs[..done] {
        starts[seen] <= starts[id] - board.lengths[seen]
      }

      starts[need] = min(starts[need], starts[id] - board.lengths[need])
    }
  }

  starts
}

spec fn leaves_time_for_needs(board: Board, starts: [Time], task: Int) -> Bool {
  every need in board.menu.tasks[task].needs { starts[need] <= starts[task] - board.lengths[need] }
}

// While a task is stalled, its course and the later ones have no time that can be trusted. So the
// tasks that would finish their dishes wait, or those would spoil and be remade again and again.
fn held_back(board: Board) -> List<Size> {
  claim every id in result { id < board.menu.tasks.size and is_held(board, id) }
  claim every id in 0..board.menu.tasks.size {
    if is_held(board, id) { result.has(id) }
  }

  tasks = board.menu.tasks
  stalled_course = first_stalled_course(board) else return []

  is_needed = needed_tasks(board.menu)
  var held = List<Size>()
  for id, task in tasks {
    if task.course >= stalled_course and task.dish is not none and not is_needed[id] {
      held.push(id)
    }
  }

  held
}

fn needed_tasks(menu: Menu) -> List<Bool> {
  claim result.size == menu.tasks.size
  claim every id in 0..result.size { result[id] == not is_last(menu, id) }

  var is_needed = List.filled(menu.tasks.size, false)
  for task in menu.tasks {
    for need in task.needs { is_needed[need] = true }
  }

  is_needed
}

fn first_stalled_course(board: Board) -> Size? {
  claim every id, task in board.menu.tasks {
    if is_stalled(board, id) { result is some(course) and course <= task.course }
  }

  claim if result is some(course) {
    any id, task in board.menu.tasks { is_stalled(board, id) and task.course == course }
  }

  var first: Size? = none
  for id, task in board.menu.tasks {
    if board.stages[id] is :fired(work) and work.reminders >= reminders_to_stall {
      first = min(first else task.course, task.course)
    }
  }

  first
}

// The task would finish a dish, and a task of its course or an earlier one is stalled.
spec fn is_held(board: Board, task: Int) -> Bool {
  tasks = board.menu.tasks
  tasks[task].dish is not none
    and is_last(board.menu, task)
    and any id, other in tasks { other.course <= tasks[task].course and is_stalled(board, id) }
}

spec fn is_stalled(board: Board, task: Int) -> Bool {
  board.stages[task] is :fired(work) and work.reminders >= 3
}

pub spec fn is_last(menu: Menu, task: Int) -> Bool {
  every other in menu.tasks {
    every need in other.needs { need != task }
  }
}
