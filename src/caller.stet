// Decides what to call, and when. It's told the time, and uses no ports. This file has what the
// caller keeps, and each of its three jobs is a part. The tests are in caller_tests/.
part replies, calls, stop_report

import ./board {
  Board, Stage, Ticket, batch_of, has_outlasted, is_cooked, is_relied_on, is_started, owes_reply,
  reminders_to_stall,
}
import ./call_rules {
  asks_after, canceled_tickets, fired_tickets, is_accurate, is_brief_work, is_current, is_dropped,
  is_safe, needs_remake, orders_remake, reports_dish, reports_task,
}
import ./menu { Dish, Menu }
import ./messages { Batch, Call, DoneTime, LengthOrTime, Refusal }
import ./plan { Plan, is_last, keeps_until, spoils_before }
import ./times { Time }
import ./warnings { Warnings, are_told, warns_of }

// A ticket of a scrapped batch, and how far it had come.
data Scrapped { ticket: Ticket, stage: Stage }

spec fn under_way(scrapped: [Scrapped]) -> [Ticket] {
  scrapped.flat_map(each_one => if each_one.stage is :fired(_) { [each_one.ticket] } else { [] })
}

pub type Caller {
  pub readonly board: Board,
  patience: Duration,  // how long to wait for a reply before asking again
  // For each course, the time that the captain last heard, or none if a new one is owed.
  announced: List<Time?>,
  warnings: Warnings,
  // The board drops a batch as soon as its `scrap` is heard. These last until the kitchen is told.
  is_remake_owed: List<Bool>,  // for each dish
  scrapped: List<Scrapped> = [],
}
  // A batch isn't started until the chef has been told of it, so no order has to stand for two.
  claim @is_remake_owed.size == @board.menu.dishes.size and every id, task in @board.menu.tasks {
    if task.dish is some(dish) and @is_remake_owed[dish] { @board.stages[id] is :waiting }
  }

  claim @warnings.last_risks.size == @board.menu.dishes.size
  claim every each_one in @scrapped { is_dropped(each_one.ticket, @board) }

pub fn Caller.new(take menu: Menu, patience: Duration) -> Caller {
  Caller {
    announced: List<Time?>.filled(menu.courses.size, none),
    warnings: Warnings.new(menu.dishes.size),
    is_remake_owed: List.filled(menu.dishes.size, false),
    board: Board.new(menu),
    patience,
  }
}

pub fn Caller.is_finished(self) -> Bool { @board.served.size == @board.menu.courses.size }

fn Caller.batch(self, dish: Size) -> Batch { Batch { dish, number: @board.batches[dish] } }
