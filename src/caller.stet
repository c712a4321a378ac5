// Decides what to call, and when. It's told the time, and uses no ports. This file has what the
// caller keeps, and each of its three jobs is a part. The tests are in caller_tests/.
part replies, calls, stop_report

import ./board {
  Board, Stage, Ticket, batch_of, has_outlasted, is_cooked, is_relied_on, is_started, owes_reply,
  reminders_to_stall,
}
import ./call_rules {
  asks_after, canceled_tickets, fired_tickets, is_accurate, is_brief_work, is_current, is_dropped,
  is_safe, needs_remake, orders_remake, reports_dish, reports_task,
}
import ./hurries
import ./menu { Dish, Menu }
import ./messages { Batch, Call, DoneTime, LengthOrTime, Refusal }
import ./plan { Plan, is_last, keeps_until, spoils_before }
import ./times { Time }
import ./warnings { Warnings, are_told, warns_of }

// A batch as it stood when its `scrap` was heard.
data Scrap { batch: Batch, tickets: List<ScrappedTicket> }
data ScrappedTicket { ticket: Ticket, stage: Stage }

spec fn is_scrapped(scraps: [Scrap], dish: Int) -> Bool {
  any scrap in scraps { scrap.batch.dish == dish }
}

spec fn under_way(tickets: [ScrappedTicket]) -> [Ticket] {
  tickets.flat_map(each_one => if each_one.stage is :fired(_) { [each_one.ticket] } else { [] })
}

spec fn tickets_to_cancel(scraps: [Scrap]) -> [Ticket] {
  scraps.flat_map(scrap => under_way(scrap.tickets))
}

pub type Caller {
  pub readonly board: Board,
  patience: Duration,  // how long to wait for a reply before asking again
  // For each course, the time that the captain last heard, or none if a new one is owed.
  announced: List<Time?>,
  warnings: Warnings,
  // The board drops a batch as soon as its `scrap` is heard, while the kitchen is still at work on
  // it. It's kept here, in the order heard, until the next round of calls gives its `cancel`s and
  // its `remake`. If a stop comes first, the stop's report lists it.
  untold_scraps: List<Scrap> = [],
}
  // A batch isn't started until the chef has been told of it, so no order has to stand for two.
  claim every id, task in @board.menu.tasks {
    if task.dish is some(dish) and is_scrapped(@untold_scraps, dish) {
      @board.stages[id] is :waiting
    }
  }

  claim every scrap in @untold_scraps {
    scrap.batch.dish < @board.menu.dishes.size
      and every each_one in scrap.tickets { is_dropped(each_one.ticket, @board) }
  }

  claim @warnings.last_risks.size == @board.menu.dishes.size

pub fn Caller.new(take menu: Menu, patience: Duration) -> Caller {
  Caller {
    announced: List<Time?>.filled(menu.courses.size, none),
    warnings: Warnings.new(menu.dishes.size),
    board: Board.new(menu),
    patience,
  }
}

pub fn Caller.is_finished(self) -> Bool { @board.served.size == @board.menu.courses.size }

fn Caller.batch(self, dish: Size) -> Batch { Batch { dish, number: @board.batches[dish] } }
