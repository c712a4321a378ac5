// Warns of food that won't last until its course is served. It only reads the board, so a warning
// changes nothing in the kitchen.
import ./board { Board }
import ./messages { Batch, Call }
import ./plan { Plan }
import ./times { Time }

data Risk { batch: Batch, until: Time }

pub type Warnings {
  last_risks: List<Risk?>,  // for each dish, its last warning, unless that was `safe`
}

pub fn Warnings.new(dish_count: Size) -> Warnings {
  Warnings { last_risks: List<Risk?>.filled(dish_count, none) }
}

// The time that the chef was last given for the batch, if its last warning was a `risk`.
pub fn Warnings.time_given(self, batch: Batch) -> Time? {
  if @last_risks[batch.dish] is some(risk) and risk.batch == batch { risk.until } else { none }
}

// The limit of the dish's latest batch, if that's at risk.
fn limit_at_risk(board: Board, timing: Plan, dish: Size) -> Time? {
  limit = try timing.limits[dish]
  if limit < timing.serve_at[board.menu.dishes[dish].course] { limit } else { none }
}

// Returns the calls that bring the chef up to date with the plan.
pub fn Warnings.update(edit self, board: Board, timing: Plan) -> List<Call> {
  claim every call in result { call is :risk(_, _) | :safe(_) }

  var calls = List<Call>()
  for id, dish in board.menu.dishes {
    if dish.course < board.served.size { continue }
    batch = Batch { dish: id, number: board.batches[id] }
    given = @time_given(batch)
    if limit_at_risk(board, timing, id) is some(limit) {
      if given is some(until) and until <= limit { continue }
      @last_risks[id] = Risk { batch, until: limit }
      calls.push(:risk(batch, limit))
    } else if given is not none {
      @last_risks[id] = none
      calls.push(:safe(batch))
    }
  }

  calls
}

// For each course that the chef is now warned of, tells the captain how soon it has to go out, if
// only its own delay stands in the way.
pub fn hurry(board: Board, timing: Plan, alerts: [Call]) -> List<Call> {
  claim every call in result { call is :hurry(_, _) }

  var has_news = List.filled(board.menu.courses.size, false)
  for call in alerts {
    if call is :risk(batch, _) { has_news[board.menu.dishes[batch.dish].course] = true }
  }

  var earliest = List<Time?>.filled(board.menu.courses.size, none)
  for id, dish in board.menu.dishes {
    if has_news[dish.course] and limit_at_risk(board, timing, id) is some(limit) {
      earliest[dish.course] = min(earliest[dish.course] else limit, limit)
    }
  }

  // No dish spoils before the earliest limit, so no remake could keep the course from it.
  var calls = List<Call>()
  for course, first_limit in earliest {
    if first_limit is some(limit) and timing.undelayed[course] <= limit {
      calls.push(:hurry(course, limit))
    }
  }

  calls
}
