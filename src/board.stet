// What has happened in the kitchen so far. Other modules decide when things should happen, but they
// can only act through these methods. Each refuses anything that would break a rule, or has its
// caller prove that it won't.
import ./menu { Dish, Menu }
import ./times { Length, Time }

// An order to do one task once. Every call and reply about that work names the same ticket.
pub data Ticket { task: Size, batch: Int }

pub data Work {
  fired_at: Time,
  called_at: Time,  // when it was last fired or repeated
  due: Time,
  is_acknowledged: Bool = false,
  quiet_since: Time,   // when the wait for the next reply began
  reminders: Int = 0,  // how often that reply has been asked for again
}

// After this many reminders, nobody can say when the work will be done.
pub const reminders_to_stall = 3

// Finished work, as it stood at its first report. A report can be late, so `at` is the earliest
// time that any has given.
pub data Done { work: Work, at: Time }

// A dish's later batches go by how long its tasks really took, or a wrong length on the menu could
// have its course's dishes spoil in turn forever.
const batches_timed_by_menu = 2

pub type Stage = waiting | fired(Work) | done(Done)

pub type Board {
  pub readonly menu: Menu,
  pub readonly stages: List<Stage>,      // for each task
  pub readonly lengths: List<Length>,    // for each task, the time that it's given in this batch
  pub readonly batches: List<Int>,       // for each dish, counting from 1
  pub readonly room_ready: List<Time>,   // for each course, when the dining room can take it
  pub readonly served: List<Time> = [],  // for each course that has gone out, when it did
  needed_by: List<List<Size>>,           // for each task, those that need it
  // The tickets whose batch was scrapped before they were fired. They're kept for the whole run,
  // since a reply can name an older batch at any time, and one about these has to be refused.
  never_fired: Set<Ticket> = Set(),
  pub readonly issued: ProofOnly<List<Ticket>> = proof_only([]),
}
  claim @stages.size == @menu.tasks.size and @batches.size == @menu.dishes.size
  claim @served.size <= @room_ready.size == @menu.courses.size

  // Prep, and the first two batches of a dish, are timed by the menu.
  claim @lengths.size == @menu.tasks.size and every id, task in @menu.tasks {
    batch_of(@menu, @batches, id) > 2 or @lengths[id] == task.takes
  }

  // Nothing has been started whose prerequisites aren't finished.
  claim every id, task in @menu.tasks {
    @stages[id] is :waiting or every need in task.needs { @stages[need] is :done(_) }
  }

  // Nor has a course gone out with a task that isn't finished.
  claim every id, task in @menu.tasks { task.course >= @served.size or @stages[id] is :done(_) }

  claim inverts_needs(@needed_by, @menu)

  // No ticket has ever been issued twice.
  claim every ticket in @issued { @issued.count_of(ticket) == 1 }

  // A ticket that has been issued is either from an earlier batch, or no longer waiting.
  claim every ticket in @issued {
    ticket.task < @stages.size
      and ticket.batch <= batch_of(@menu, @batches, ticket.task)
      and (ticket.batch < batch_of(@menu, @batches, ticket.task)
        or @stages[ticket.task] is not :waiting)
  }

  claim every method { identical(@menu, old @menu) }

  // Only a scrap calls off work that's under way. Otherwise it keeps its ticket.
  claim every method except [scrap] {
    every id, stage in old @stages {
      if stage is :fired(_) {
        @stages[id] is not :waiting
          and batch_of(@menu, @batches, id) == batch_of(@menu, old @batches, id)
      }
    }
  }

  // Work that a station has started keeps its due time, until the station gives another.
  claim every method except [set_due] {
    every id, stage in old @stages {
      if stage is :fired(was) and was.is_acknowledged and @stages[id] is :fired(work) {
        work.is_acknowledged and work.due == was.due
      }
    }
  }

  claim every method except [remake, scrap] { @batches == old @batches }

  // Only an undo or a new batch takes back finished work, and nothing else makes food fresher.
  claim every method except [remake, scrap, undo] {
    every id, stage in old @stages {
      if stage is :done(was) { @stages[id] is :done(done) and done.at <= was.at }
    }
  }

  // And only a report makes it older.
  claim every method except [remake, scrap, undo, finish] {
    every id, stage in old @stages {
      if stage is :done(_) { @stages[id] == stage }
    }
  }

  // Only a report finishes work, so what has been taken back waits for another.
  claim every method except [finish] {
    every id, stage in @stages {
      if stage is :done(_) { (old @stages)[id] is :done(_) }
    }
  }

  // There's no other way to start a task or to send out a course.
  claim every method except [fire] {
    @issued == old @issued and every id, stage in old @stages {
      if stage is :waiting { @stages[id] is :waiting }
    }
  }

  claim every method except [serve] { @served == old @served }

  // A task keeps its length for the whole of a batch.
  claim every method except [remake, scrap] { @lengths == old @lengths }

  // Only the captain says when the room is ready.
  claim every method except [delay] { @room_ready == old @room_ready }

// Every task of the dish is done, and even the last was done longer ago than its holding limit.
pub spec fn has_outlasted(dish: Dish, stages: [Stage], now: Time) -> Bool {
  every task in dish.first..dish.end { stages[task] is :done(done) and done.at + dish.holds < now }
}

pub spec fn batch_of(menu: Menu, batches: [Int], task: Size) -> Int {
  if menu.tasks[task].dish is some(dish) { batches[dish] } else { 1 }
}

pub fn Board.new(take menu: Menu) -> Board {
  claim result.menu == old menu and result.served.is_empty()
  claim every stage in result.stages { stage is :waiting }
  claim every batch in result.batches { batch == 1 }
  claim every id, course in result.menu.courses { result.room_ready[id] == course.serve_at }

  Board {
    stages: List.filled(menu.tasks.size, Stage.waiting),
    lengths: menu.tasks.map(task => task.takes),
    batches: List.filled(menu.dishes.size, 1),
    room_ready: menu.courses.map(course => course.serve_at),
    needed_by: invert_needs(menu),
    menu,
  }
}

spec fn inverts_needs(needed_by: [List<Size>], menu: Menu) -> Bool {
  needed_by.size == menu.tasks.size
    and (every id, task in menu.tasks {
      every need in task.needs { needed_by[need].has(id) }
    })
    and every need, others in needed_by {
      every id in others { id < menu.tasks.size and menu.tasks[id].needs.has(need) }
    }
}

fn invert_needs(menu: Menu) -> List<List<Size>> {
  claim inverts_needs(result, menu)

  var needed_by = List.filled(menu.tasks.size, List<Size>())
  for id, task in menu.tasks {
    for need in task.needs { needed_by[need].push(id) }
  }

  needed_by
}

// The task's ticket in the batch that's being made now.
pub fn Board.ticket(self, task: Size) -> Ticket {
  Ticket { task, batch: if @menu.tasks[task].dish is some(dish) { @batches[dish] } else { 1 } }
}

// Starts the task, unless it has been started already or has to wait for another.
pub fn Board.fire(edit self, task: Size, now: Time) -> Ticket? {
  require task < @menu.tasks.size
  claim (result is not none)
    == (old @stages[task] is :waiting
      and @menu.tasks[task].needs.all(need => (old @stages)[need] is :done(_)))

  // No ticket is issued twice.
  claim if result is some(ticket) {
    ticket.task == task and not (old @issued).has(ticket) and @issued == old @issued + [ticket]
  }

  // It's due when its length has passed, and its station owes an answer from now.
  claim if result is some(ticket) {
    ticket.batch == batch_of(@menu, @batches, task)
      and @stages == (old @stages).with_item_at(task, :fired(Work {
        fired_at: now,
        called_at: now,
        due: now + @lengths[task],
        quiet_since: now,
      }))
  } else {
    @stages == old @stages
  }

  if @stages[task] is not :waiting { return none }
  if not @menu.tasks[task].needs.all(need => @stages[need] is :done(_)) { return none }

  ticket = @ticket(task)
  @stages[task] =
    :fired(Work { fired_at: now, called_at: now, due: now + @lengths[task], quiet_since: now })
  @issued = proof_only(@issued + [ticket])
  ticket
}

// Whether the ticket was ever fired. A reply about any other is a mistake.
pub fn Board.was_fired(self, ticket: Ticket) -> Bool {
  current = @ticket(ticket.task).batch
  if ticket.batch == current { return @stages[ticket.task] is not :waiting }
  1 <= ticket.batch < current and not @never_fired.has(ticket)
}

// The work that's under way for this ticket, if any.
pub fn Board.work_for(self, ticket: Ticket) -> Work? {
  if ticket == @ticket(ticket.task) and @stages[ticket.task] is :fired(work) { work } else { none }
}

// Records that the station has started, so that it owes nothing more until the work is due.
pub fn Board.acknowledge(edit self, ticket: Ticket) {
  require ticket.task < @menu.tasks.size

  // A repeated answer, or one for an old batch, doesn't put off a reminder.
  claim if (old @stages)[ticket.task] is :fired(was)
      and not was.is_acknowledged
      and ticket.batch == batch_of(@menu, @batches, ticket.task) {
    @stages == (old @stages).with_item_at(ticket.task, :fired(Work {
      ..was,
      is_acknowledged: true,
      quiet_since: was.due,
      reminders: 0,
    }))
  } else {
    @stages == old @stages
  }

  work = @work_for(ticket) else return
  if work.is_acknowledged { return }
  @stages[ticket.task] =
    :fired(Work { ..work, is_acknowledged: true, quiet_since: work.due, reminders: 0 })
}

// Records when the station says the work will be done. That answers whatever it has been asked.
pub fn Board.set_due(edit self, ticket: Ticket, due: Time) {
  require ticket.task < @menu.tasks.size

  // No other task changes, and nor does this one if it's finished or the ticket is an old one.
  claim if (old @stages)[ticket.task] is :fired(was)
      and ticket.batch == batch_of(@menu, @batches, ticket.task) {
    @stages == (old @stages).with_item_at(ticket.task, :fired(Work {
      ..was,
      due,
      is_acknowledged: true,
      quiet_since: due,
      reminders: 0,
    }))
  } else {
    @stages == old @stages
  }

  work = @work_for(ticket) else return
  @stages[ticket.task] =
    :fired(Work { ..work, due, is_acknowledged: true, quiet_since: due, reminders: 0 })
}

pub spec fn owes_reply(stage: Stage, now: Time, patience: Duration) -> Bool {
  stage is :fired(work) and work.quiet_since + patience <= now
}

// If the task's station has owed a reply for this long, counts a reminder and returns the work.
pub fn Board.remind(edit self, task: Size, now: Time, patience: Duration) -> Work? {
  require task < @menu.tasks.size
  claim (result is not none) == owes_reply((old @stages)[task], now, patience)
  claim if result is some(work) and (old @stages)[task] is :fired(was) {
    @stages == (old @stages).with_item_at(task, :fired(work))
      and work.is_acknowledged == was.is_acknowledged
      and work.fired_at == was.fired_at
      and work.quiet_since == now
      and work.reminders == was.reminders + 1
      and work.called_at == (if was.is_acknowledged { was.called_at } else { now })
      and (was.is_acknowledged or work.due == now + @lengths[task])
  } else {
    @stages == old @stages
  }

  :fired(work) = @stages[task] else return none
  if now < work.quiet_since + patience { return none }

  var reminded = Work { ..work, quiet_since: now, reminders: work.reminders + 1 }
  if not work.is_acknowledged {
    // A station that hasn't answered may only be starting now.
    reminded.called_at = now
    reminded.due = now + @lengths[task]
  }

  @stages[task] = :fired(reminded)
  reminded
}

// Records that the work was done, even if its acknowledgment never came.
pub fn Board.finish(edit self, ticket: Ticket, at: Time) {
  require ticket.task < @menu.tasks.size

  // A repeated report can only make food older, and one about an old batch doesn't finish the new.
  claim @stages
    == if ticket.batch == batch_of(@menu, @batches, ticket.task) {
      (old @stages).with_item_at(ticket.task, match (old @stages)[ticket.task] {
        :waiting => Stage.waiting
        :fired(work) => :done(Done { work, at })
        :done(was) => if at < was.at { :done(Done { ..was, at }) } else { :done(was) }
      })
    } else {
      old @stages
    }

  if ticket != @ticket(ticket.task) { return }
  @stages[ticket.task] = :done(match @stages[ticket.task] {
    :waiting => return
    :fired(work) => Done { work, at }
    :done(done) => Done { ..done, at: min(at, done.at) }
  })
}

// A task that needs this one has been fired.
pub spec fn is_relied_on(menu: Menu, stages: [Stage], task: Size) -> Bool {
  any id, other in menu.tasks { other.needs.has(task) and stages[id] is not :waiting }
}

// Whether the ticket is of the latest batch, and a task that needs it has been fired.
pub fn Board.has_fired_dependent(self, ticket: Ticket) -> Bool {
  require ticket.task < @menu.tasks.size
  claim result
    == (ticket.batch == batch_of(@menu, @batches, ticket.task)
      and is_relied_on(@menu, @stages, ticket.task))

  ticket == @ticket(ticket.task)
    and @stages[ticket.task] is :done(_)
    and @needed_by[ticket.task].any(other => @stages[other] is not :waiting)
}

// Takes back the ticket's `done`, if one is on record.
pub fn Board.undo(edit self, ticket: Ticket) {
  require ticket.task < @menu.tasks.size
  spec is_latest = ticket.batch == batch_of(old @menu, old @batches, ticket.task)

  // Otherwise a course would have gone out unfinished, or work started before its prerequisite.
  proved require @menu.tasks[ticket.task].course >= @served.size
  proved require ticket.batch != batch_of(@menu, @batches, ticket.task)
    or not is_relied_on(@menu, @stages, ticket.task)

  // The work is just as it was before its `done`, and no other task changes.
  claim if is_latest and (old @stages)[ticket.task] is :done(done) {
    @stages == (old @stages).with_item_at(ticket.task, :fired(done.work))
  } else {
    identical(self, old self)
  }

  if ticket == @ticket(ticket.task) and @stages[ticket.task] is :done(done) {
    @stages[ticket.task] = :fired(done.work)
  }
}

pub spec fn is_cooked(dish: Dish, stages: [Stage]) -> Bool {
  every task in dish.first..dish.end { stages[task] is :done(_) }
}

// The limit counts from whichever of the dish's tasks was done last.
pub spec fn is_holding_limit(limit: Time, dish: Dish, stages: [Stage]) -> Bool {
  (every task in dish.first..dish.end {
    stages[task] is :done(done) and done.at + dish.holds <= limit
  })
    and any task in dish.first..dish.end {
      stages[task] is :done(done) and done.at + dish.holds == limit
    }
}

// The last moment when the dish may be served. It's none until the dish is cooked.
pub fn Board.keeps_until(self, dish: Size) -> Time? {
  require dish < @menu.dishes.size
  claim (result is not none) == is_cooked(@menu.dishes[dish], @stages)
  claim if result is some(limit) { is_holding_limit(limit, @menu.dishes[dish], @stages) }

  Dish { first, end, holds, .. } = @menu.dishes[dish]
  var cooked = try @stages[first].done_at()
  for task in first..end { cooked = max(cooked, try @stages[task].done_at()) }
  cooked + holds
}

fn Stage.done_at(self) -> Time? {
  if self is :done(done) { done.at } else { none }
}

pub fn Stage.fired_at(self) -> Time? {
  match self {
    :waiting => none
    :fired(work) => work.fired_at
    :done(done) => done.work.fired_at
  }
}

fn Board.is_spoiled(self, dish: Size, now: Time) -> Bool {
  require dish < @menu.dishes.size
  claim result == has_outlasted(@menu.dishes[dish], @stages, now)

  @keeps_until(dish) is some(limit) and limit < now
}

// It runs from the last call before the work was acknowledged, or else from when it was fired.
spec fn time_taken(done: Done) -> Duration {
  done.at - if done.work.is_acknowledged { done.work.called_at } else { done.work.fired_at }
}

// The length that the task will be given if its dish is remade, as far as that's known yet.
pub fn Board.next_length(self, task: Size) -> Length {
  require task < @menu.tasks.size

  if @ticket(task).batch >= batches_timed_by_menu and @stages[task] is :done(Done { work, at }) {
    started_at = if work.is_acknowledged { work.called_at } else { work.fired_at }
    max(at - started_at, times.tick)
  } else {
    @lengths[task]
  }
}

// If the dish has waited too long, throws it out and sets up its next batch.
pub fn Board.remake(edit self, dish: Size, now: Time) -> Bool {
  require dish < @menu.dishes.size
  claim result
    == (@menu.dishes[dish].course >= @served.size
      and has_outlasted(@menu.dishes[dish], old @stages, now))
  claim if not result { identical(self, old self) }

  // The new batch starts from nothing, so it can't be remade until it has been cooked in its turn.
  claim if result {
    @batches == (old @batches).with_item_at(dish, old @batches[dish] + 1)
      and every id, task in @menu.tasks {
        @stages[id] == if task.dish == dish { :waiting } else { (old @stages)[id] }
      }
  }

  // From the third batch on, each task is given the time that it took in the batch before.
  claim every id, task in @menu.tasks {
    if result and task.dish == dish and @batches[dish] >= 3 {
      (old @stages)[id] is :done(done) and @lengths[id] == max(time_taken(done), 1s)
    } else {
      @lengths[id] == (old @lengths)[id]
    }
  }

  if @menu.dishes[dish].course < @served.size or not @is_spoiled(dish, now) { return false }
  set_up_next_batch(edit self, dish)
  true
}

pub spec fn is_started(dish: Dish, stages: [Stage]) -> Bool {
  any task in dish.first..dish.end { stages[task] is not :waiting }
}

// Whether any task of the dish's latest batch has been fired.
pub fn Board.has_started(self, dish: Size) -> Bool {
  require dish < @menu.dishes.size
  claim result == is_started(@menu.dishes[dish], @stages)

  Dish { first, end, .. } = @menu.dishes[dish]
  @stages[first..end].any(stage => stage is not :waiting)
}

// Throws out the dish's batch, cooked or not, and sets up the next.
pub fn Board.scrap(edit self, dish: Size) {
  require dish < @menu.dishes.size
  proved require @menu.dishes[dish].course >= @served.size
  proved require is_started(@menu.dishes[dish], @stages)

  // No prep is repeated, and no other dish's work is called off.
  claim @batches == (old @batches).with_item_at(dish, old @batches[dish] + 1)
  claim every id, task in @menu.tasks {
    @stages[id] == if task.dish == dish { :waiting } else { (old @stages)[id] }
  }

  // It counts as a batch, and a task that wasn't done in it keeps its length.
  claim every id, task in @menu.tasks {
    if task.dish == dish and @batches[dish] >= 3 and (old @stages)[id] is :done(done) {
      @lengths[id] == max(time_taken(done), 1s)
    } else {
      @lengths[id] == (old @lengths)[id]
    }
  }

  for task in @menu.dishes[dish].first..@menu.dishes[dish].end {
    if @stages[task] is :waiting { @never_fired.add(@ticket(task)) }
  }

  set_up_next_batch(edit self, dish)
}

fn set_up_next_batch(edit board: Board, dish: Size) {
  proved require dish < board.menu.dishes.size
    and board.menu.dishes[dish].course >= board.served.size

  Dish { first, end, .. } = board.menu.dishes[dish]
  lengths = List.filled_by(end - first, part => board.next_length(first + part))
  board.batches[dish] += 1
  for task in first..end {
    board.stages[task] = :waiting
    board.lengths[task] = lengths[task - first]
  }
}

// Sends out the next course, if the room is ready for it and all of it is cooked and fresh.
pub fn Board.serve(edit self, now: Time) -> Bool {
  spec next = old @served.size
  claim result
    == (next < @menu.courses.size
      and @room_ready[next] <= now
      and is_fit_to_serve(@menu, @stages, next, now))
  claim @served == if result { old @served + [now] } else { old @served }

  // No guest gets a dish that's still cooking, or that has been sitting for longer than it keeps.
  claim every dish in @menu.dishes {
    if result and dish.course == next {
      every task in dish.first..dish.end { @stages[task] is :done(_) }
        and any task in dish.first..dish.end {
          @stages[task] is :done(done) and now - done.at <= dish.holds
        }
    }
  }

  course = @served.size
  if course == @menu.courses.size or now < @room_ready[course] { return false }
  for id, task in @menu.tasks {
    if task.course == course and @stages[id] is not :done(_) { return false }
  }

  for id, dish in @menu.dishes {
    if dish.course == course and @is_spoiled(id, now) { return false }
  }

  @served.push(now)
  true
}

pub spec fn is_fit_to_serve(menu: Menu, stages: [Stage], course: Size, now: Time) -> Bool {
  (every id, task in menu.tasks { task.course != course or stages[id] is :done(_) })
    and every dish in menu.dishes {
      dish.course != course or not has_outlasted(dish, stages, now)
    }
}

// Sets the time before which the course won't be served. It may replace a longer delay.
pub fn Board.delay(edit self, course: Size, until: Time) {
  require course < @menu.courses.size
  claim @room_ready == (old @room_ready).with_item_at(course, until)
  claim @stages == old @stages

  @room_ready[course] = until
}
