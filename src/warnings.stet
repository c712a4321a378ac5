// Warns of food that won't last until its course is served. It only reads the board, so a warning
// changes nothing in the kitchen.
import ./board { Board }
import ./messages { Batch, Call }
import ./plan { Plan }
import ./times { Time }

pub data Risk { batch: Batch, until: Time }

pub type Warnings {
  pub readonly last_risks: List<Risk?>,  // for each dish, its last warning, unless that was `safe`
}

pub fn Warnings.new(dish_count: Size) -> Warnings {
  claim result.last_risks.size == dish_count and every risk in result.last_risks { risk is none }

  Warnings { last_risks: List<Risk?>.filled(dish_count, none) }
}

// The time that the chef was last given for the batch, if its last warning was a `risk`.
fn Warnings.time_given(self, batch: Batch) -> Time? {
  if @last_risks[batch.dish] is some(risk) and risk.batch == batch { risk.until } else { none }
}

// The limit of the dish's latest batch, if that's at risk.
pub fn limit_at_risk(board: Board, timing: Plan, dish: Size) -> Time? {
  limit = try timing.limits[dish]
  if limit < timing.serve_at[board.menu.dishes[dish].course] { limit } else { none }
}

pub spec fn warns_of(call: Call, dish: Int) -> Bool {
  call is :risk(batch, _) | :safe(batch) and batch.dish == dish
}

// The record of warnings changes only with a call, which says just what's then on record.
pub spec fn are_told(calls: [Call], before: [Risk?], after: [Risk?]) -> Bool {
  after.size == before.size
    and (every dish, risk in after {
      calls.count(call => warns_of(call, dish)) == if risk == before[dish] { 0 } else { 1 }
    })
    and every call in calls { is_on_record(call, after) }
}

pub spec fn is_on_record(call: Call, last_risks: [Risk?]) -> Bool {
  match call {
    :risk(batch, until) =>
      last_risks.get(batch.dish) is some(some(risk)) and risk.batch == batch and risk.until == until
    :safe(batch) => last_risks.get(batch.dish) is some(none)
    else => true
  }
}

// An unserved batch has a `risk` on record just when it's at risk, for no later than its limit.
spec fn is_up_to_date(last: Risk?, board: Board, timing: Plan, dish: Size) -> Bool {
  course = board.menu.dishes[dish].course
  batch = Batch { dish, number: board.batches[dish] }
  course < board.served.size
    or if timing.limits[dish] is some(limit) and limit < timing.serve_at[course] {
      last is some(risk) and risk.batch == batch and risk.until <= limit
    } else {
      not (last is some(risk) and risk.batch == batch)
    }
}

// Returns the calls that bring the chef up to date with the plan.
pub fn Warnings.update(edit self, board: Board, timing: Plan) -> List<Call> {
  require @last_risks.size == timing.limits.size == board.menu.dishes.size
  require timing.serve_at.size == board.menu.courses.size
  claim every call in result { call is :risk(_, _) | :safe(_) }
  claim are_told(result, old @last_risks, @last_risks)
  claim every id in 0..board.menu.dishes.size { is_up_to_date(@last_risks[id], board, timing, id) }

  var calls = List<Call>()
  for id, dish in board.menu.dishes {
    if dish.course < board.served.size { continue }
    batch = Batch { dish: id, number: board.batches[id] }
    given = @time_given(batch)
    if limit_at_risk(board, timing, id) is some(limit) {
      if given is some(until) and until <= limit { continue }
      @last_risks[id] = Risk { batch, until: limit }
      calls.push(:risk(batch, limit))
    } else if given is not none {
      @last_risks[id] = none
      calls.push(:safe(batch))
    }
  }

  calls
}
