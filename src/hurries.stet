// Tells the captain when shortening one course's delay would save a batch that's at risk.
//
// README.md's rule reads as if each earlier course had to be tried, but only one can ever work. A
// course's lateness is how long after its time on the menu it goes out. Guests get the menu's time
// between courses, so each inherits the lateness of the one before, and can only add to it.
// - If a course's own delay is no more than it inherits, shortening that delay changes nothing.
// - If it's more, the course stays that late however early the ones before it go, so shortening
//   their delays changes nothing for it, or for any course after it.
//
// So the unserved courses fall into holdups, each led by the only course whose delay can be all
// that holds up its members. That's why one pass over the courses finds every `hurry`.
import ./board { Board }
import ./messages { Call }
import ./plan { Plan }
import ./times { Time }
import ./warnings { limit_at_risk }

// The courses in first..end. Shortening the first one's delay leaves them all equally late, unless
// something else keeps one later.
data Holdup { first: Size, end: Size }

// If a holdup goes out this late, no batch is at risk in its courses up to the last.
data Rescue { last: Size, lateness: Duration }

// The `hurry` calls that go with these calls to the chef. Each holdup gets at most one.
pub fn calls_for(alerts: [Call], board: Board, timing: Plan) -> List<Call> {
  claim every call in result { call is :hurry(_, _, _) }

  if alerts.is_empty() { return [] }
  is_warned = warned_courses(board, alerts)
  limits = earliest_limits(board, timing)
  times_to_cook = plan.times_to_cook_unfired(board)

  var calls = List<Call>()
  for holdup in holdups(board, timing) {
    rescue = find_rescue(board, timing, holdup, is_warned, limits) else continue
    serve_by = on_menu(board, holdup.first) + rescue.lateness
    calls.push(:hurry(holdup.first, serve_by, answer_time(board, holdup, rescue, times_to_cook)))
  }

  calls
}

// For each course, whether it gets any `risk` calls.
fn warned_courses(board: Board, alerts: [Call]) -> List<Bool> {
  var is_warned = List.filled(board.menu.courses.size, false)
  for call in alerts {
    if call is :risk(batch, _) { is_warned[board.menu.dishes[batch.dish].course] = true }
  }

  is_warned
}

// For each course, the earliest limit of its batches at risk, if it has any.
fn earliest_limits(board: Board, timing: Plan) -> List<Time?> {
  var earliest = List<Time?>.filled(board.menu.courses.size, none)
  for id, dish in board.menu.dishes {
    if limit_at_risk(board, timing, id) is some(limit) {
      earliest[dish.course] = min(earliest[dish.course] else limit, limit)
    }
  }

  earliest
}

// One begins at the next course to go out, and at each whose own delay is more than it inherits.
fn holdups(board: Board, timing: Plan) -> List<Holdup> {
  course_count = board.menu.courses.size
  var found = List<Holdup>(), first = board.served.size
  for end in board.served.size + 1..=course_count {
    if end == course_count or own_delay(board, end) > inherited_lateness(board, timing, end) {
      found.push(Holdup { first, end })
      first = end
    }
  }

  found
}

// A warned course is owed a `hurry` if a delay to its limit could be met, and would leave no batch
// at risk in the courses before it either. If several are owed one, this finds the last. That has
// the earliest of each time, since it has to save the others' batches too.
fn find_rescue(
  board: Board,
  timing: Plan,
  holdup: Holdup,
  is_warned: [Bool],
  limits: [Time?],
) -> Rescue? {
  var least_possible = inherited_lateness(board, timing, holdup.first)
  var most_allowed: Duration = forever, rescue: Rescue? = none
  for course in holdup.first..holdup.end {
    // Remakes are left out, since none is needed if every batch is saved.
    least_possible = max(least_possible, timing.cooked_at[course] - on_menu(board, course))
    if course > holdup.first {
      least_possible = max(least_possible, own_delay(board, course))
    }

    limit = limits[course] else continue
    lateness = limit - on_menu(board, course)
    if is_warned[course] and least_possible <= lateness <= most_allowed {
      rescue = Rescue { last: course, lateness }
    }

    most_allowed = min(most_allowed, lateness)
  }

  rescue
}

// The earliest time at which any of the rescued courses has to have its unfired work begun.
fn answer_time(board: Board, holdup: Holdup, rescue: Rescue, times_to_cook: [Duration]) -> Time {
  var earliest: Time = forever
  for course in holdup.first..=rescue.last {
    earliest = min(earliest, on_menu(board, course) + rescue.lateness - times_to_cook[course])
  }

  earliest
}

fn on_menu(board: Board, course: Size) -> Time { board.menu.courses[course].serve_at }

fn own_delay(board: Board, course: Size) -> Duration {
  board.room_ready[course] - on_menu(board, course)
}

// It's never less than 0s, so a `hurry` is never for a time that a `delay` would be refused.
fn inherited_lateness(board: Board, timing: Plan, course: Size) -> Duration {
  if course == 0 { 0s } else { timing.serve_at[course - 1] - on_menu(board, course - 1) }
}
