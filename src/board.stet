// What has happened in the kitchen so far. Other modules decide when things should happen, but they
// can only act through these methods, which refuse anything that would break a rule.
import ./menu { Menu }
import ./times { Time }

// An order to do one task once. Every call and reply about that work names the same ticket.
pub data Ticket { task: Size, batch: Int }

pub data Work { due: Time, is_acknowledged: Bool = false }
pub type Stage = waiting | fired(Work) | done(Time)

pub type Board {
  pub readonly menu: Menu,
  pub readonly stages: List<Stage>,  // for each task
  pub readonly batches: List<Int>,   // for each dish, counting from 1
  issued: ProofOnly<List<Ticket>> = proof_only([]),
}
  claim @stages.size == @menu.tasks.size and @batches.size == @menu.dishes.size

  // Nothing has been started whose prerequisites aren't finished.
  claim every id, task in @menu.tasks {
    @stages[id] is :waiting or every need in task.needs { @stages[need] is :done(_) }
  }

  // A ticket that has been issued is either from an earlier batch, or no longer waiting.
  claim every ticket in @issued {
    ticket.task < @stages.size
      and ticket.batch <= batch_of(@menu, @batches, ticket.task)
      and (ticket.batch < batch_of(@menu, @batches, ticket.task)
        or @stages[ticket.task] is not :waiting)
  }

spec fn batch_of(menu: Menu, batches: [Int], task: Size) -> Int {
  if menu.tasks[task].dish is some(dish) { batches[dish] } else { 1 }
}

pub fn Board.new(take menu: Menu) -> Board {
  Board {
    stages: List.filled(menu.tasks.size, Stage.waiting),
    batches: List.filled(menu.dishes.size, 1),
    menu,
  }
}

// The task's ticket in the batch that's being made now.
pub fn Board.ticket(self, task: Size) -> Ticket {
  Ticket { task, batch: if @menu.tasks[task].dish is some(dish) { @batches[dish] } else { 1 } }
}

// Starts the task, unless it has been started already or has to wait for another.
pub fn Board.fire(edit self, task: Size, now: Time) -> Ticket? {
  require task < @menu.tasks.size
  claim (result is not none)
    == (old @stages[task] is :waiting
      and @menu.tasks[task].needs.all(need => (old @stages)[need] is :done(_)))

  // No ticket is issued twice.
  claim if result is some(ticket) {
    ticket.task == task and not (old @issued).has(ticket) and @issued == old @issued + [ticket]
  }

  if @stages[task] is not :waiting { return none }
  if not @menu.tasks[task].needs.all(need => @stages[need] is :done(_)) { return none }

  ticket = @ticket(task)
  @stages[task] = :fired(Work { due: now + @menu.tasks[task].takes })
  @issued = proof_only(@issued + [ticket])
  ticket
}

// Whether the ticket was ever fired. A reply about any other is a mistake.
pub fn Board.was_fired(self, ticket: Ticket) -> Bool {
  current = @ticket(ticket.task).batch
  1 <= ticket.batch < current or (ticket.batch == current and @stages[ticket.task] is not :waiting)
}

// The work that's under way for this ticket, if any.
fn Board.work_for(self, ticket: Ticket) -> Work? {
  if ticket == @ticket(ticket.task) and @stages[ticket.task] is :fired(work) { work } else { none }
}

pub fn Board.acknowledge(edit self, ticket: Ticket) {
  work = @work_for(ticket) else return
  @stages[ticket.task] = :fired(Work { ..work, is_acknowledged: true })
}

// Records that the work was done, even if its acknowledgment never came.
pub fn Board.finish(edit self, ticket: Ticket, at: Time) {
  require ticket.task < @menu.tasks.size

  // A repeated report doesn't make food fresher, and one about an old batch doesn't finish the new.
  claim if old @stages[ticket.task] is :fired(_)
      and ticket.batch == batch_of(@menu, @batches, ticket.task) {
    @stages == (old @stages).with_item_at(ticket.task, :done(at))
  } else {
    @stages == old @stages
  }

  if @work_for(ticket) is not none { @stages[ticket.task] = :done(at) }
}
