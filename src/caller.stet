// Decides what to call, and when. It's told the time, and uses no ports.
import ./board {
  Board, Stage, Ticket, batch_of, has_outlasted, is_cooked, is_relied_on, is_started, owes_reply,
  reminders_to_stall,
}
import ./call_rules {
  asks_after, canceled_tickets, fired_tickets, is_accurate, is_brief_work, is_current, is_dropped,
  is_safe, needs_remake, orders_remake, reports_dish, reports_task,
}
import ./menu { Dish, Menu }
import ./messages { Batch, Call, DoneTime, Refusal, LengthOrTime }
import ./plan { Plan, is_last, keeps_until, spoils_before }
import ./times { Time }
import ./warnings { Warnings, are_told, warns_of }

// Slow cooks move a course a second at a time, and the captain needn't hear of each.
const drift_worth_telling = 1m

// A `done` with no time means just now, so it can't be taken once it may have waited longer than
// this.
pub const max_wait = 5s

// A `done` with no seconds can make food seem 59s older. A dish that holds less than this could be
// thrown out for that in every batch.
const min_holds_without_seconds = 2m

// A ticket of a scrapped batch, and how far it had come.
data Scrapped { ticket: Ticket, stage: Stage }

spec fn under_way(scrapped: [Scrapped]) -> [Ticket] {
  scrapped.flat_map(each_one => if each_one.stage is :fired(_) { [each_one.ticket] } else { [] })
}

pub type Caller {
  pub readonly board: Board,
  patience: Duration,  // how long to wait for a reply before asking again
  // For each course, the time that the captain last heard, or none if a new one is owed.
  announced: List<Time?>,
  warnings: Warnings,
  // The board drops a batch as soon as its `scrap` is heard. These last until the kitchen is told.
  is_remake_owed: List<Bool>,  // for each dish
  scrapped: List<Scrapped> = [],
}
  // A batch isn't started until the chef has been told of it, so no order has to stand for two.
  claim @is_remake_owed.size == @board.menu.dishes.size and every id, task in @board.menu.tasks {
    if task.dish is some(dish) and @is_remake_owed[dish] { @board.stages[id] is :waiting }
  }

  claim @warnings.last_risks.size == @board.menu.dishes.size
  claim every each_one in @scrapped { is_dropped(each_one.ticket, @board) }

pub fn Caller.new(take menu: Menu, patience: Duration) -> Caller {
  Caller {
    announced: List<Time?>.filled(menu.courses.size, none),
    warnings: Warnings.new(menu.dishes.size),
    is_remake_owed: List.filled(menu.dishes.size, false),
    board: Board.new(menu),
    patience,
  }
}

pub fn Caller.is_finished(self) -> Bool { @board.served.size == @board.menu.courses.size }

// Takes note of a line from a cook, the chef or the captain, or fails with a Refusal. It was timed
// at `at`, and may have been sent as much as `waited` before that.
pub fn Caller.hear(edit self, line: Str, at: Time, waited: Duration) {
  // No line, whatever it says, starts a task or sends out a course.
  claim @board.issued == old @board.issued and @board.served == old @board.served
  claim @warnings.last_risks == old @warnings.last_risks
  claim if fails { identical(self, old self) }

  // Only a `scrap` of that very batch ends one, and it's then owed a remake order.
  claim every dish, batch in old @board.batches {
    if @board.batches[dish] == batch {
      @is_remake_owed[dish] == (old @is_remake_owed)[dish]
    } else {
      messages.parse_report(@board.menu, line) == :scrap(Batch { dish, number: batch })
        and @board.batches[dish] == batch + 1
        and @is_remake_owed[dish]
    }
  }

  // No other line calls off work, and that one calls off only its own batch's.
  claim every task, stage in old @board.stages {
    if stage is not :waiting and @board.stages[task] is :waiting {
      @board.menu.tasks[task].dish is some(dish)
        and @board.batches[dish] > (old @board.batches)[dish]
    }
  }

  claim if @board.batches == old @board.batches { @scrapped == old @scrapped }

  // A `done` with no time is never taken once it may have waited more than 5 seconds.
  claim if succeeds and waited > 5s and not line.is_blank() {
    messages.parse_report(@board.menu, line) is not :done(_, :just_now)
  }

  // One with no seconds never finishes work on a dish that holds less than 2m. Where it's taken,
  // the food is no fresher than at the start of that minute.
  claim if succeeds
      and not line.is_blank()
      and messages.parse_report(@board.menu, line) is :done(ticket, :in_minute(start))
      and is_current(ticket, @board) {
    @board.stages[ticket.task] is :done(done)
      and done.at <= start
      and not is_brief_work(ticket, old @board)
  }

  // Once work is acknowledged, only a `due` for its own ticket moves its due time.
  claim every task, stage in old @board.stages {
    if stage is :fired(was) and was.is_acknowledged and @board.stages[task] is :fired(work) {
      work.due == was.due
        or messages.parse_report(@board.menu, line) is :due(ticket, _)
          and ticket.task == task
          and is_current(ticket, @board)
    }
  }

  // Within a batch, only an `undo` for its own ticket takes back a `done`. Until then, the work is
  // kept as it was, whatever else is heard.
  claim every task, stage in old @board.stages {
    if stage is :done(was) and @board.stages[task] is not :waiting {
      @board.stages[task] is :done(done) and done.work == was.work and done.at <= was.at
        or @board.stages[task] == :fired(was.work)
          and messages.parse_report(@board.menu, line) is :undo(ticket)
          and ticket.task == task
          and is_current(ticket, @board)
    }
  }

  // An `undo` that's taken leaves its ticket under way, and changes no other task's record.
  claim if succeeds
      and not line.is_blank()
      and messages.parse_report(@board.menu, line) is :undo(ticket) {
    @board.batches == old @board.batches and every task, stage in @board.stages {
      if task == ticket.task and is_current(ticket, @board) {
        stage is :fired(_)
      } else {
        stage == (old @board.stages)[task]
      }
    }
  }

  // Only a `done` for its own ticket finishes work, so what has been taken back waits for another.
  claim every task, stage in old @board.stages {
    if stage is not :done(_) and @board.stages[task] is :done(done) {
      stage == :fired(done.work)
        and messages.parse_report(@board.menu, line) is :done(ticket, _)
        and ticket.task == task
        and is_current(ticket, @board)
    }
  }

  if line.is_blank() { return }
  match messages.parse_report(@board.menu, line) {
    :ack(ticket) => @acknowledge(ticket)
    :due(ticket, given) => @set_due(ticket, given, at)
    :done(ticket, given) => @finish(ticket, @time_of_done(ticket, given, at, waited), at)
    :undo(ticket) => @undo(ticket)
    :scrap(batch) => @scrap(batch)
    :delay(course, given) => @delay(course, given, at)
  }
}

fn Caller.acknowledge(edit self, ticket: Ticket) {
  if not @board.was_fired(ticket) { fail Refusal.no_such_ticket }
  @board.acknowledge(ticket)
}

fn Caller.set_due(edit self, ticket: Ticket, given: LengthOrTime, now: Time) {
  require ticket.task < @board.menu.tasks.size
  spec promised = match given {
    :length(length) => now + length
    :time(time) => time
  }

  // The station's word is taken unless that time has passed. It's an answer, and ends any stall.
  claim if is_current(ticket, old @board) and (old @board.stages)[ticket.task] is :fired(_) {
    succeeds == (promised >= now)
      and (fails
        or @board.stages[ticket.task] is :fired(work)
          and work.due == promised
          and work.is_acknowledged
          and work.quiet_since == promised
          and work.reminders == 0)
  } else {
    @board.stages == old @board.stages
  }

  due = match given {
    :length(length) => now + length
    :time(time) => time
  }

  if not @board.was_fired(ticket) { fail Refusal.no_such_ticket }
  if due < now { fail Refusal.time_passed }
  @board.set_due(ticket, due)
}

fn Caller.time_of_done(self, ticket: Ticket, given: DoneTime, at: Time, waited: Duration) -> Time {
  require ticket.task < @board.menu.tasks.size
  claim match given {
    :just_now => succeeds == (waited <= 5s)
    :at(time) => succeeds and result == time
    :in_minute(start) =>
      succeeds == not is_brief_work(ticket, @board) and (fails or result == start)
  }

  // Waiting for the worker never makes food seem more than 5 seconds fresher.
  claim if succeeds and given is :just_now { result == at and result <= at - waited + 5s }

  match given {
    :just_now if waited > max_wait => fail Refusal.waited_too_long
    :just_now => at
    :in_minute(_) if @needs_seconds(ticket) => fail Refusal.needs_seconds
    :at(time) | :in_minute(time) => time
  }
}

// A second report is taken without seconds, since it may be what shows that the food is too old.
fn Caller.needs_seconds(self, ticket: Ticket) -> Bool {
  @board.work_for(ticket) is not none
    and @board.menu.tasks[ticket.task].dish is some(dish)
    and @board.menu.dishes[dish].holds < min_holds_without_seconds
}

fn Caller.finish(edit self, ticket: Ticket, done_at: Time, now: Time) {
  require ticket.task < @board.menu.tasks.size

  // Food is never taken for fresher than a report says, whatever was reported before.
  claim if succeeds and is_current(ticket, @board) {
    @board.stages[ticket.task] is :done(done) and done.at <= done_at
  }

  // A report of work that's under way is taken at its word, unless its time is impossible.
  claim if is_current(ticket, old @board) and (old @board.stages)[ticket.task] is :fired(work) {
    succeeds == (work.fired_at.round_down(1m) <= done_at <= now)
      and (fails or @board.stages[ticket.task] is :done(done) and done.at == done_at)
  }

  // So is a second report, though it only counts if it's earlier.
  claim if is_current(ticket, old @board) and (old @board.stages)[ticket.task] is :done(was) {
    succeeds == (was.work.fired_at.round_down(1m) <= done_at <= now)
      and (fails or @board.stages[ticket.task] is :done(done) and done.at == min(was.at, done_at))
  }

  if not @board.was_fired(ticket) { fail Refusal.no_such_ticket }
  if done_at > now { fail Refusal.not_yet }

  // Taking 7:40 for 19:40 would throw out a fresh dish. But a cook may leave off the seconds.
  if ticket == @board.ticket(ticket.task)
      and @board.stages[ticket.task].fired_at() is some(fired_at)
      and done_at < fired_at.round_down(1m) {
    fail Refusal.before_fired
  }

  @board.finish(ticket, done_at)
}

fn Caller.undo(edit self, ticket: Ticket) {
  require ticket.task < @board.menu.tasks.size

  // It's taken for any fired task of the latest batch, unless it's too late.
  claim if is_current(ticket, old @board) {
    succeeds
      == ((old @board.stages)[ticket.task] is not :waiting
        and @board.menu.tasks[ticket.task].course >= @board.served.size
        and not is_relied_on(@board.menu, old @board.stages, ticket.task))
  }

  claim if succeeds
      and is_current(ticket, old @board)
      and (old @board.stages)[ticket.task] is :done(done) {
    @board.stages == (old @board.stages).with_item_at(ticket.task, :fired(done.work))
  } else {
    identical(self, old self)
  }

  if not @board.was_fired(ticket) { fail Refusal.no_such_ticket }
  if @board.menu.tasks[ticket.task].course < @board.served.size { fail Refusal.already_served }
  if not @board.undo(ticket) { fail Refusal.relied_on }
}

fn Caller.scrap(edit self, batch: Batch) {
  require batch.dish < @board.menu.dishes.size
  spec dish = (old @board).menu.dishes[batch.dish]
  spec is_latest = batch.number == old @board.batches[batch.dish]
  claim succeeds
    == (dish.course >= @board.served.size
      and (1 <= batch.number < old @board.batches[batch.dish]
        or is_latest and is_started(dish, old @board.stages)))

  // The batch is dropped, and each of its tickets is kept once. A repeated line changes nothing.
  claim if succeeds and is_latest {
    @board.batches == (old @board.batches).with_item_at(batch.dish, batch.number + 1)
      and @is_remake_owed == (old @is_remake_owed).with_item_at(batch.dish, true)
      and (old @scrapped).is_prefix_of(@scrapped)
      and @scrapped.size == old @scrapped.size + dish.end - dish.first
      and every task in dish.first..dish.end {
        @scrapped[old @scrapped.size + task - dish.first] == Scrapped {
          ticket: Ticket { task, batch: batch.number },
          stage: (old @board.stages)[task],
        }
      }
  } else {
    identical(self, old self)
  }

  Dish { course, first, end, .. } = @board.menu.dishes[batch.dish]
  latest = @board.batches[batch.dish]
  if course < @board.served.size { fail Refusal.already_served }
  if 1 <= batch.number < latest { return }

  tickets = List.filled_by(end - first, part => {
    Scrapped { ticket: @board.ticket(first + part), stage: @board.stages[first + part] }
  })

  if batch.number != latest or not @board.scrap(batch.dish) { fail Refusal.not_started }
  @scrapped += tickets
  @is_remake_owed[batch.dish] = true
}

fn Caller.delay(edit self, course: Size, given: LengthOrTime, now: Time) {
  require course < @board.menu.courses.size

  // Every task stays as it was. The waiting ones move only because the next plan is different.
  claim @board.stages == old @board.stages and @board.batches == old @board.batches

  // The captain's time is always taken, if the course is still to come and it isn't too early.
  claim if given is :time(time) {
    succeeds == (course >= @board.served.size and time >= @board.menu.courses[course].serve_at)
      and (fails or @board.room_ready == (old @board.room_ready).with_item_at(course, time))
  }

  // A first length counts from the plan. A further one counts from when the guests could have had
  // the course, however long its own food will take.
  claim if succeeds and given is :length(length) {
    courses = @board.menu.courses
    planned = plan.make(old @board, now).serve_at
    was_ready = (old @board.room_ready)[course]
    start = if was_ready <= courses[course].serve_at {
      planned[course]
    } else if course == 0 {
      max(was_ready, now)
    } else {
      gap = courses[course].serve_at - courses[course - 1].serve_at
      max(max(was_ready, now), planned[course - 1] + gap)
    }

    @board.room_ready == (old @board.room_ready).with_item_at(course, start + length)
  }

  if course < @board.served.size { fail Refusal.already_served }
  until = match given {
    :length(length) => plan.start_of_delay(@board, course, now) + length
    :time(time) => time
  }

  if until < @board.menu.courses[course].serve_at { fail Refusal.too_early }
  @board.delay(course, until)
  @announced[course] = none
}

// Does all that's due, and returns the lines to say. Call it at each tick, and after hearing news.
pub fn Caller.advance(edit self, now: Time) -> List<Text> {
  calls = @make_calls(now)
  calls.map(call => call.line(@board.menu, now))
}

fn Caller.make_calls(edit self, now: Time) -> List<Call> {
  // A dish that was scrapped or has waited too long gets exactly one order, for a new batch. No
  // other gets any.
  claim every dish, was_scrapped in old @is_remake_owed {
    result.count(call => orders_remake(call, dish))
      == if was_scrapped or needs_remake(old @board, dish, now) { 1 } else { 0 }
  }

  claim every dish, batch in old @board.batches {
    @board.batches[dish] == if needs_remake(old @board, dish, now) { batch + 1 } else { batch }
  }

  // Scrapped work that was under way is canceled, and no other. Nothing is left to be called twice.
  claim canceled_tickets(result) == under_way(old @scrapped)
  claim @scrapped.is_empty() and every is_owed in @is_remake_owed { not is_owed }

  // No call ends work that's under way, or moves its due time once it's acknowledged.
  claim every task, stage in old @board.stages {
    if stage is :fired(was) {
      @board.stages[task] is :fired(work)
        and (not was.is_acknowledged or work.is_acknowledged and work.due == was.due)
    }
  }

  // Nor does any call take back a `done`, except by a remake of its dish.
  claim every task, stage in old @board.stages {
    if stage is :done(_) and @board.stages[task] != stage {
      @board.menu.tasks[task].dish is some(dish)
        and @board.batches[dish] > (old @board.batches)[dish]
    }
  }

  // A station that owes a reply is asked again, under the same ticket.
  claim every task, stage in old @board.stages {
    if owes_reply(stage, now, @patience) {
      any call in result { asks_after(call, old @board, task) }
    }
  }

  // Nobody is told to cook what isn't ready to be cooked, or to serve what isn't fit to eat.
  claim every call in result { is_safe(call, @board, now) }

  // The warnings are always brought up to date, and those on record are the last that were given.
  claim Caller.follow_plan returned _
  claim are_told(result, old @warnings.last_risks, @warnings.last_risks)

  // A course counts as served only if the captain is told to take it out.
  claim @board.served.size == old @board.served.size + result.count(call => call is :serve(_, _))

  // The board issues each ticket once in a whole run, and only those tickets are fired.
  claim @board.issued == old @board.issued + fired_tickets(result)

  cancels = @cancel_scrapped()
  remakes = @order_remakes(now)
  reminders = @remind(now)
  planned = @follow_plan(now)
  prove canceled_tickets(remakes + reminders + planned).is_empty()
  prove every call in cancels { is_safe(call, @board, now) }
  prove every call in reminders { is_safe(call, @board, now) }
  prove fired_tickets(cancels + remakes + reminders).is_empty()
  prove every dish in 0..@board.menu.dishes.size {
    cancels.count(call => orders_remake(call, dish)) == 0
      and reminders.count(call => orders_remake(call, dish)) == 0
      and planned.count(call => orders_remake(call, dish)) == 0
  }

  prove every dish in 0..@board.menu.dishes.size {
    (cancels + remakes + reminders).count(call => warns_of(call, dish)) == 0
  }

  cancels + remakes + reminders + planned
}

// Makes a plan, and the calls that follow from it.
fn Caller.follow_plan(edit self, now: Time) -> List<Call> {
  proved require every is_owed in @is_remake_owed { not is_owed }
  claim every call in result {
    call is not :cancel(_) | :remake(_) and is_safe(call, @board, now)
  }

  claim @board.served.size == old @board.served.size + result.count(call => call is :serve(_, _))
  claim @board.issued == old @board.issued + fired_tickets(result)
  claim @board.batches == old @board.batches
  claim every task, stage in old @board.stages { stage is :waiting or @board.stages[task] == stage }
  claim are_told(result, old @warnings.last_risks, @warnings.last_risks)

  // While a batch is at risk, its last warning is a `risk`, with a time no later than its limit.
  claim every id, dish in @board.menu.dishes {
    planned = plan.make(old @board, now).serve_at[dish.course]
    if dish.course >= @board.served.size and spoils_before(planned, dish, @board.stages, now) {
      @warnings.last_risks[id] is some(risk)
        and risk.batch == @batch(id)
        and keeps_until(risk.until, dish, @board.stages, now)
    }
  }

  // Serving a course at its planned time leaves the rest of the plan as it is. So does firing a
  // dish's last task, which ends just as its course is due, and so can't put it at risk.
  timing = plan.make(@board, now)
  serving = @serve(timing, now)
  news = @announce(timing)
  alerts = @warnings.update(@board, timing)
  fires = @fire_tasks(timing, now)
  hurries = warnings.hurry(@board, timing, alerts)  // Answer times leave out what was just fired.

  // The warnings came before the fires, so show that no dish at risk has just had a task fired.
  prove every id, task in @board.menu.tasks {
    if (old @board.stages)[id] is :waiting and @board.stages[id] is :fired(work) {
      not is_last(@board.menu, id) or work.due >= timing.serve_at[task.course]
    }
  }

  prove every dish in @board.menu.dishes {
    if spoils_before(timing.serve_at[dish.course], dish, @board.stages, now) {
      every task in dish.first..dish.end { @board.stages[task] == (old @board.stages)[task] }
    }
  }

  prove every dish in 0..@board.menu.dishes.size {
    (serving + news).count(call => warns_of(call, dish)) == 0
      and hurries.count(call => warns_of(call, dish)) == 0
      and fires.count(call => warns_of(call, dish)) == 0
  }

  prove every call in serving { is_safe(call, @board, now) }
  prove (news + alerts + hurries).count(call => call is :serve(_, _)) == 0
    and fires.count(call => call is :serve(_, _)) == 0
  prove fired_tickets(serving + news + alerts + hurries).is_empty()
  serving + news + alerts + hurries + fires
}

fn Caller.cancel_scrapped(edit self) -> List<Call> {
  claim every call in result { call is :cancel(ticket) and is_dropped(ticket, @board) }
  claim canceled_tickets(result) == under_way(old @scrapped) and @scrapped.is_empty()

  var calls = List<Call>()
  for each_one in @scrapped {
    if each_one.stage is :fired(_) { calls.push(:cancel(each_one.ticket)) }
  }

  @scrapped.clear()
  calls
}

fn Caller.order_remakes(edit self, now: Time) -> List<Call> {
  claim every is_owed in @is_remake_owed { not is_owed }

  // No spoiled dish is overlooked.
  claim every dish in @board.menu.dishes {
    dish.course < @board.served.size or not has_outlasted(dish, @board.stages, now)
  }

  claim every dish, was_scrapped in old @is_remake_owed {
    result.count(call => orders_remake(call, dish))
      == if was_scrapped or needs_remake(old @board, dish, now) { 1 } else { 0 }
  }

  claim every dish, batch in old @board.batches {
    @board.batches[dish] == if needs_remake(old @board, dish, now) { batch + 1 } else { batch }
  }

  claim every id, task in @board.menu.tasks {
    @board.stages[id] == (old @board.stages)[id]
      or task.dish is some(dish) and @board.batches[dish] > (old @board.batches)[dish]
  }

  claim every call in result { call is :remake(_) and is_safe(call, @board, now) }
  claim every task, stage in old @board.stages {
    if stage is :fired(_) {
      @board.stages[task] == stage
        and batch_of(@board.menu, @board.batches, task)
          == batch_of(@board.menu, old @board.batches, task)
    }
  }

  var calls = List<Call>()
  for dish in 0..@board.menu.dishes.size {
    invariant identical(@board.menu, old @board.menu) and @board.served == old @board.served
    invariant @is_remake_owed.size == @board.menu.dishes.size
    invariant every other, was_scrapped in old @is_remake_owed {
      @is_remake_owed[other] == (was_scrapped and other >= dish)
    }

    invariant every call in calls { call is :remake(batch) and batch.dish < dish }
    invariant every call in calls { is_safe(call, @board, now) }
    invariant every id, task in @board.menu.tasks {
      (task.dish is some(owner)
          and owner < dish
          and @board.batches[owner] > (old @board.batches)[owner])
        or @board.stages[id] == (old @board.stages)[id]
    }

    invariant every id, other in @board.menu.dishes {
      id >= dish
        or other.course < @board.served.size
        or not has_outlasted(other, @board.stages, now)
    }

    invariant every other, batch in old @board.batches {
      @board.batches[other]
        == if other < dish and needs_remake(old @board, other, now) { batch + 1 } else { batch }
    }

    invariant every other, was_scrapped in old @is_remake_owed {
      calls.count(call => orders_remake(call, other))
        == if other < dish and (was_scrapped or needs_remake(old @board, other, now)) {
          1
        } else {
          0
        }
    }

    if @is_remake_owed[dish] or @board.remake(dish, now) {
      @is_remake_owed[dish] = false
      calls.push(:remake(@batch(dish)))
      @announced[@board.menu.dishes[dish].course] = none
    }
  }

  calls
}

fn Caller.remind(edit self, now: Time) -> List<Call> {
  claim every task, stage in old @board.stages {
    if owes_reply(stage, now, @patience) {
      any call in result { asks_after(call, old @board, task) }
    }
  }

  claim every call in result {
    call is :repeat(_, _) | :check(_) | :stalled(_) and is_safe(call, @board, now)
  }

  claim every task, stage in old @board.stages {
    if stage is :fired(was) {
      @board.stages[task] is :fired(work)
        and (not was.is_acknowledged or work.is_acknowledged and work.due == was.due)
    } else {
      @board.stages[task] == stage
    }
  }

  var calls = List<Call>()
  for task in 0..@board.stages.size {
    invariant every call in calls {
      call is :repeat(ticket, _) | :check(ticket) | :stalled(ticket)
        and ticket.task < task
        and is_safe(call, @board, now)
    }

    work = @board.remind(task, now, @patience) else continue
    ticket = @board.ticket(task)
    calls.push(if work.is_acknowledged { :check(ticket) } else { :repeat(ticket, work.due) })
    if work.reminders == reminders_to_stall { calls.push(:stalled(ticket)) }
  }

  calls
}

fn Caller.serve(edit self, timing: Plan, now: Time) -> List<Call> {
  claim every call in result { call is :serve(_, _) and is_safe(call, @board, now) }
  claim @board.served.size == old @board.served.size + result.size

  course = @board.served.size
  if @is_finished() or now < timing.serve_at[course] or not @board.serve(now) { return [] }

  var batches = List<Batch>()
  for id, dish in @board.menu.dishes {
    invariant every batch in batches {
      batch.dish < id
        and @board.menu.dishes[batch.dish].course == course
        and batch.number == @board.batches[batch.dish]
    }

    invariant every other in 0..id {
      @board.menu.dishes[other].course != course or any batch in batches { batch.dish == other }
    }

    if dish.course == course { batches.push(@batch(id)) }
  }

  [:serve(course, batches)]
}

fn Caller.announce(edit self, timing: Plan) -> List<Call> {
  claim every call in result { call is :plan(_, _) }

  var calls = List<Call>()
  for course in @board.served.size..timing.serve_at.size {
    at = timing.serve_at[course]
    if @announced[course] is some(told) and (at - told).abs() < drift_worth_telling { continue }
    @announced[course] = at
    calls.push(:plan(course, at))
  }

  calls
}

fn Caller.fire_tasks(edit self, timing: Plan, now: Time) -> List<Call> {
  proved require every is_owed in @is_remake_owed { not is_owed }
  claim every call in result { call is :fire(_, _) and is_safe(call, @board, now) }
  claim @board.issued == old @board.issued + fired_tickets(result)
  claim every task, stage in old @board.stages {
    @board.stages[task] == stage
      or stage is :waiting
        and @board.stages[task] is :fired(work)
        and work.due == now + @board.lengths[task]
        and task < timing.start_at.size
        and timing.start_at[task] <= now
  }

  var calls = List<Call>()
  for task, start in timing.start_at {
    if start <= now and @board.fire(task, now) is some(ticket) {
      calls.push(:fire(ticket, now + @board.lengths[task]))
    }
  }

  calls
}

// What a chef needs to take over by hand: the state of all that has been fired and not yet served.
pub fn Caller.handover(self, now: Time) -> List<Text> {
  (@take_stock(now) + @report_scrapped()).map(call => call.line(@board.menu, now))
}

fn Caller.take_stock(self, now: Time) -> List<Call> {
  claim every call in result { is_accurate(call, @board, now) }

  // Nothing is left on a stove, or under a heat lamp, without the chef knowing of it.
  claim every id, task in @board.menu.tasks {
    if task.course >= @board.served.size and @board.stages[id] is not :waiting {
      any call in result { reports_task(call, id) }
    }
  }

  claim every id, dish in @board.menu.dishes {
    if dish.course >= @board.served.size and is_cooked(dish, @board.stages) {
      any call in result { reports_dish(call, id) }
    }
  }

  next_course = @board.served.size
  var unserved = List<Size>()
  for course in next_course..@board.menu.courses.size { unserved.push(course) }

  var calls: List<Call> = [:stopped(unserved)]
  for task, stage in @board.stages {
    if @board.menu.tasks[task].course < next_course { continue }
    if task_report(@board.ticket(task), stage) is some(call) { calls.push(call) }
  }

  for id, dish in @board.menu.dishes {
    if dish.course >= next_course and @board.keeps_until(id) is some(limit) {
      calls.push(if now <= limit { :holding(@batch(id), limit) } else { :spoiled(@batch(id)) })
    }
  }

  calls
}

// The batches that the kitchen hasn't yet been told to drop, so its stations are still at work.
fn Caller.report_scrapped(self) -> List<Call> {
  var calls = @scrapped.filter_map(each_one => task_report(each_one.ticket, each_one.stage))
  for dish, is_owed in @is_remake_owed {
    if is_owed {
      calls.push(:spoiled(Batch { dish, number: @board.batches[dish] - 1 }))
    }
  }

  calls
}

fn task_report(ticket: Ticket, stage: Stage) -> Call? {
  match stage {
    :waiting => none
    :fired(work) if work.is_acknowledged => :cooking(ticket, work.due)
    :fired(_) => :unanswered(ticket)
    :done(_) => :finished(ticket)
  }
}

fn Caller.batch(self, dish: Size) -> Batch { Batch { dish, number: @board.batches[dish] } }
