// The terms that the caller's claims use, to say how its calls agree with the board. None of this
// is built into the program.
import ./board { Board, Ticket, batch_of, has_outlasted, is_fit_to_serve, is_holding_limit }
import ./messages { Batch, Call }
import ./times { Time }

pub spec fn orders_remake(call: Call, dish: Int) -> Bool {
  call is :remake(batch) and batch.dish == dish
}

pub spec fn needs_remake(board: Board, dish: Int, now: Time) -> Bool {
  board.menu.dishes[dish].course >= board.served.size
    and has_outlasted(board.menu.dishes[dish], board.stages, now)
}

pub spec fn is_current(ticket: Ticket, board: Board) -> Bool {
  ticket.task < board.stages.size
    and ticket.batch == batch_of(board.menu, board.batches, ticket.task)
}

// The ticket is under way, and its dish holds less than 2m.
pub spec fn is_brief_work(ticket: Ticket, board: Board) -> Bool {
  is_current(ticket, board)
    and board.stages[ticket.task] is :fired(_)
    and board.menu.tasks[ticket.task].dish is some(dish)
    and board.menu.dishes[dish].holds < 2m
}

// The ticket is from an older batch. Batches only count up, so it's never current again.
pub spec fn is_dropped(ticket: Ticket, board: Board) -> Bool {
  ticket.task < board.stages.size
    and ticket.batch < batch_of(board.menu, board.batches, ticket.task)
}

spec fn is_latest(batch: Batch, board: Board) -> Bool {
  batch.dish < board.batches.size and batch.number == board.batches[batch.dish]
}

pub spec fn asks_after(call: Call, board: Board, task: Int) -> Bool {
  call is :repeat(ticket, _) | :check(ticket) and ticket.task == task and is_current(ticket, board)
}

pub spec fn fired_tickets(calls: [Call]) -> [Ticket] {
  calls.flat_map(call => if call is :fire(ticket, _) { [ticket] } else { [] })
}

pub spec fn canceled_tickets(calls: [Call]) -> [Ticket] {
  calls.flat_map(call => if call is :cancel(ticket) { [ticket] } else { [] })
}

// What has to be true of the board once the call has been made.
pub spec fn is_safe(call: Call, board: Board, now: Time) -> Bool {
  match call {
    :fire(ticket, due) | :repeat(ticket, due) => is_current(ticket, board)
      and board.stages[ticket.task] is :fired(work)
      and not work.is_acknowledged
      and work.due == due
      and every need in board.menu.tasks[ticket.task].needs { board.stages[need] is :done(_) }
    :check(ticket) | :stalled(ticket) => is_current(ticket, board)
    :cancel(ticket) => is_dropped(ticket, board)
    :remake(batch) => is_latest(batch, board)
    :serve(course, batches) => course + 1 == board.served.size
      and board.room_ready[course] <= now
      and is_fit_to_serve(board.menu, board.stages, course, now)
      and are_batches_of(batches, course, board)
    else => true
  }
}

// They're the latest batches of all the course's dishes, and of no others.
spec fn are_batches_of(batches: [Batch], course: Size, board: Board) -> Bool {
  (every batch in batches {
    is_latest(batch, board) and board.menu.dishes[batch.dish].course == course
  })
    and every id, dish in board.menu.dishes {
      dish.course != course or any batch in batches { batch.dish == id }
    }
}

// What has to be true of the board for a line of a stop's report.
pub spec fn is_accurate(call: Call, board: Board, now: Time) -> Bool {
  match call {
    :stopped(_) => true
    :finished(ticket) => is_current(ticket, board) and board.stages[ticket.task] is :done(_)
    :unanswered(ticket) => is_current(ticket, board)
      and board.stages[ticket.task] is :fired(work)
      and not work.is_acknowledged
    :cooking(ticket, due) => is_current(ticket, board)
      and board.stages[ticket.task] is :fired(work)
      and work.is_acknowledged
      and work.due == due
    :holding(batch, until) => is_latest(batch, board)
      and now <= until
      and is_holding_limit(until, board.menu.dishes[batch.dish], board.stages)
    :spoiled(batch) =>
      is_latest(batch, board) and has_outlasted(board.menu.dishes[batch.dish], board.stages, now)
    else => false
  }
}

pub spec fn reports_task(call: Call, task: Int) -> Bool {
  call is :finished(ticket) | :unanswered(ticket) | :cooking(ticket, _) and ticket.task == task
}

pub spec fn reports_dish(call: Call, dish: Int) -> Bool {
  call is :holding(batch, _) | :spoiled(batch) and batch.dish == dish
}
