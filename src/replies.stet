// Takes the replies of the cooks, the chef and the captain, or refuses them. Once a line has been
// read, every reason to refuse it is tested here, and the board only records what's taken.
part of caller

// A `done` with no time means just now, so it can't be taken once it may have waited longer than
// this.
pub const max_wait = 5s

// A `done` with no seconds can make food seem 59s older. A dish that holds less than this could be
// thrown out for that in every batch.
const min_holds_without_seconds = 2m

// Takes note of a line from a cook, the chef or the captain, or fails with a Refusal. It was timed
// at `at`, and may have been sent as much as `waited` before that.
pub fn Caller.hear(edit self, line: Str, at: Time, waited: Duration) {
  // No line, whatever it says, starts a task or sends out a course.
  claim @board.issued == old @board.issued and @board.served == old @board.served
  claim @warnings.last_risks == old @warnings.last_risks
  claim if fails { identical(self, old self) }

  // Only a `scrap` of that very batch ends one, and it's then owed a remake order.
  claim every dish, batch in old @board.batches {
    if @board.batches[dish] == batch {
      is_scrapped(@untold_scraps, dish) == is_scrapped(old @untold_scraps, dish)
    } else {
      messages.parse_report(@board.menu, line) == :scrap(Batch { dish, number: batch })
        and @board.batches[dish] == batch + 1
        and is_scrapped(@untold_scraps, dish)
    }
  }

  // No other line calls off work, and that one calls off only its own batch's.
  claim every task, stage in old @board.stages {
    if stage is not :waiting and @board.stages[task] is :waiting {
      @board.menu.tasks[task].dish is some(dish)
        and @board.batches[dish] > (old @board.batches)[dish]
    }
  }

  claim if @board.batches == old @board.batches { @untold_scraps == old @untold_scraps }

  // A `done` with no time is never taken once it may have waited more than 5 seconds.
  claim if succeeds and waited > 5s and not line.is_blank() {
    messages.parse_report(@board.menu, line) is not :done(_, :just_now)
  }

  // One with no seconds never finishes work on a dish that holds less than 2m. Where it's taken,
  // the food is no fresher than at the start of that minute.
  claim if succeeds
      and not line.is_blank()
      and messages.parse_report(@board.menu, line) is :done(ticket, :in_minute(start))
      and is_current(ticket, @board) {
    @board.stages[ticket.task] is :done(done)
      and done.at <= start
      and not is_brief_work(ticket, old @board)
  }

  // Once work is acknowledged, only a `due` for its own ticket moves its due time.
  claim every task, stage in old @board.stages {
    if stage is :fired(was) and was.is_acknowledged and @board.stages[task] is :fired(work) {
      work.due == was.due
        or messages.parse_report(@board.menu, line) is :due(ticket, _)
          and ticket.task == task
          and is_current(ticket, @board)
    }
  }

  // Within a batch, only an `undo` for its own ticket takes back a `done`. Until then, the work is
  // kept as it was, whatever else is heard.
  claim every task, stage in old @board.stages {
    if stage is :done(was) and @board.stages[task] is not :waiting {
      @board.stages[task] is :done(done) and done.work == was.work and done.at <= was.at
        or @board.stages[task] == :fired(was.work)
          and messages.parse_report(@board.menu, line) is :undo(ticket)
          and ticket.task == task
          and is_current(ticket, @board)
    }
  }

  // An `undo` that's taken leaves its ticket under way, and changes no other task's record.
  claim if succeeds
      and not line.is_blank()
      and messages.parse_report(@board.menu, line) is :undo(ticket) {
    @board.batches == old @board.batches and every task, stage in @board.stages {
      if task == ticket.task and is_current(ticket, @board) {
        stage is :fired(_)
      } else {
        stage == (old @board.stages)[task]
      }
    }
  }

  // Only a `done` for its own ticket finishes work, so what has been taken back waits for another.
  claim every task, stage in old @board.stages {
    if stage is not :done(_) and @board.stages[task] is :done(done) {
      stage == :fired(done.work)
        and messages.parse_report(@board.menu, line) is :done(ticket, _)
        and ticket.task == task
        and is_current(ticket, @board)
    }
  }

  if line.is_blank() { return }
  match messages.parse_report(@board.menu, line) {
    :ack(ticket) => @acknowledge(ticket)
    :due(ticket, given) => @set_due(ticket, given, at)
    :done(ticket, given) => @finish(ticket, @time_of_done(ticket, given, at, waited), at)
    :undo(ticket) => @undo(ticket)
    :scrap(batch) => @scrap(batch)
    :delay(course, given) => @delay(course, given, at)
  }
}

fn Caller.acknowledge(edit self, ticket: Ticket) {
  if not @board.was_fired(ticket) { fail Refusal.no_such_ticket }
  @board.acknowledge(ticket)
}

fn Caller.set_due(edit self, ticket: Ticket, given: LengthOrTime, now: Time) {
  require ticket.task < @board.menu.tasks.size
  spec promised = match given {
    :length(length) => now + length
    :time(time) => time
  }

  // The station's word is taken unless that time has passed. It's an answer, and ends any stall.
  claim if is_current(ticket, old @board) and (old @board.stages)[ticket.task] is :fired(_) {
    succeeds == (promised >= now)
      and (fails
        or @board.stages[ticket.task] is :fired(work)
          and work.due == promised
          and work.is_acknowledged
          and work.quiet_since == promised
          and work.reminders == 0)
  } else {
    @board.stages == old @board.stages
  }

  due = match given {
    :length(length) => now + length
    :time(time) => time
  }

  if not @board.was_fired(ticket) { fail Refusal.no_such_ticket }
  if due < now { fail Refusal.time_passed }
  @board.set_due(ticket, due)
}

fn Caller.time_of_done(self, ticket: Ticket, given: DoneTime, at: Time, waited: Duration) -> Time {
  require ticket.task < @board.menu.tasks.size
  claim match given {
    :just_now => succeeds == (waited <= 5s)
    :at(time) => succeeds and result == time
    :in_minute(start) =>
      succeeds == not is_brief_work(ticket, @board) and (fails or result == start)
  }

  // Waiting for the worker never makes food seem more than 5 seconds fresher.
  claim if succeeds and given is :just_now { result == at and result <= at - waited + 5s }

  match given {
    :just_now if waited > max_wait => fail Refusal.waited_too_long
    :just_now => at
    :in_minute(_) if @needs_seconds(ticket) => fail Refusal.needs_seconds
    :at(time) | :in_minute(time) => time
  }
}

// A second report is taken without seconds, since it may be what shows that the food is too old.
fn Caller.needs_seconds(self, ticket: Ticket) -> Bool {
  @board.work_for(ticket) is not none
    and @board.menu.tasks[ticket.task].dish is some(dish)
    and @board.menu.dishes[dish].holds < min_holds_without_seconds
}

fn Caller.finish(edit self, ticket: Ticket, done_at: Time, now: Time) {
  require ticket.task < @board.menu.tasks.size

  // Food is never taken for fresher than a report says, whatever was reported before.
  claim if succeeds and is_current(ticket, @board) {
    @board.stages[ticket.task] is :done(done) and done.at <= done_at
  }

  // A report of work that's under way is taken at its word, unless its time is impossible.
  claim if is_current(ticket, old @board) and (old @board.stages)[ticket.task] is :fired(work) {
    succeeds == (work.fired_at.round_down(1m) <= done_at <= now)
      and (fails or @board.stages[ticket.task] is :done(done) and done.at == done_at)
  }

  // So is a second report, though it only counts if it's earlier.
  claim if is_current(ticket, old @board) and (old @board.stages)[ticket.task] is :done(was) {
    succeeds == (was.work.fired_at.round_down(1m) <= done_at <= now)
      and (fails or @board.stages[ticket.task] is :done(done) and done.at == min(was.at, done_at))
  }

  if not @board.was_fired(ticket) { fail Refusal.no_such_ticket }
  if done_at > now { fail Refusal.not_yet }

  // Taking 7:40 for 19:40 would throw out a fresh dish. But a cook may leave off the seconds.
  if ticket == @board.ticket(ticket.task)
      and @board.stages[ticket.task].fired_at() is some(fired_at)
      and done_at < fired_at.round_down(1m) {
    fail Refusal.before_fired
  }

  @board.finish(ticket, done_at)
}

fn Caller.undo(edit self, ticket: Ticket) {
  require ticket.task < @board.menu.tasks.size

  // It's taken for any fired task of the latest batch, unless it's too late.
  claim if is_current(ticket, old @board) {
    succeeds
      == ((old @board.stages)[ticket.task] is not :waiting
        and @board.menu.tasks[ticket.task].course >= @board.served.size
        and not is_relied_on(@board.menu, old @board.stages, ticket.task))
  }

  // For an older batch, only a served course stands in the way of a ticket that was fired.
  claim if not is_current(ticket, old @board) {
    succeeds
      == ((old @board).was_fired(ticket)
        and @board.menu.tasks[ticket.task].course >= @board.served.size)
  }

  claim if succeeds
      and is_current(ticket, old @board)
      and (old @board.stages)[ticket.task] is :done(done) {
    @board.stages == (old @board.stages).with_item_at(ticket.task, :fired(done.work))
  } else {
    identical(self, old self)
  }

  if not @board.was_fired(ticket) { fail Refusal.no_such_ticket }
  if @board.menu.tasks[ticket.task].course < @board.served.size { fail Refusal.already_served }
  if @board.has_fired_dependent(ticket) { fail Refusal.relied_on }
  @board.undo(ticket)
}

fn Caller.scrap(edit self, batch: Batch) {
  require batch.dish < @board.menu.dishes.size
  spec dish = (old @board).menu.dishes[batch.dish]
  spec is_latest = batch.number == old @board.batches[batch.dish]
  claim succeeds
    == (dish.course >= @board.served.size
      and (1 <= batch.number < old @board.batches[batch.dish]
        or is_latest and is_started(dish, old @board.stages)))

  // The batch is dropped, and each of its tickets is kept once. A repeated line changes nothing.
  claim if succeeds and is_latest {
    @board.batches == (old @board.batches).with_item_at(batch.dish, batch.number + 1)
      and (old @untold_scraps).is_prefix_of(@untold_scraps)
      and @untold_scraps.size == old @untold_scraps.size + 1
      and @untold_scraps.last() is some(kept)
      and kept.batch == batch
      and kept.tickets.size == dish.end - dish.first
      and every task in dish.first..dish.end {
        kept.tickets[task - dish.first] == ScrappedTicket {
          ticket: Ticket { task, batch: batch.number },
          stage: (old @board.stages)[task],
        }
      }
  } else {
    identical(self, old self)
  }

  Dish { course, first, end, .. } = @board.menu.dishes[batch.dish]
  latest = @board.batches[batch.dish]
  if course < @board.served.size { fail Refusal.already_served }
  if 1 <= batch.number < latest { return }
  if batch.number != latest or not @board.has_started(batch.dish) { fail Refusal.not_started }

  tickets = List.filled_by(end - first, part => {
    ScrappedTicket { ticket: @board.ticket(first + part), stage: @board.stages[first + part] }
  })

  @board.scrap(batch.dish)
  @untold_scraps.push(Scrap { batch, tickets })
}

fn Caller.delay(edit self, course: Size, given: LengthOrTime, now: Time) {
  require course < @board.menu.courses.size

  // Every task stays as it was. The waiting ones move only because the next plan is different.
  claim @board.stages == old @board.stages and @board.batches == old @board.batches

  // The captain's time is always taken, if the course is still to come and it isn't too early.
  claim if given is :time(time) {
    succeeds == (course >= @board.served.size and time >= @board.menu.courses[course].serve_at)
      and (fails or @board.room_ready == (old @board.room_ready).with_item_at(course, time))
  }

  // A first length counts from the plan. A further one counts from when the guests could have had
  // the course, however long its own food will take.
  claim if succeeds and given is :length(length) {
    courses = @board.menu.courses
    planned = plan.make(old @board, now).serve_at
    was_ready = (old @board.room_ready)[course]
    start = if was_ready <= courses[course].serve_at {
      planned[course]
    } else if course == 0 {
      max(was_ready, now)
    } else {
      gap = courses[course].serve_at - courses[course - 1].serve_at
      max(max(was_ready, now), planned[course - 1] + gap)
    }

    @board.room_ready == (old @board.room_ready).with_item_at(course, start + length)
  }

  if course < @board.served.size { fail Refusal.already_served }
  until = match given {
    :length(length) => plan.start_of_delay(@board, course, now) + length
    :time(time) => time
  }

  if until < @board.menu.courses[course].serve_at { fail Refusal.too_early }
  @board.delay(course, until)
  @announced[course] = none
}
