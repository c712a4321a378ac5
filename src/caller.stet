// Decides what to call, and when. It's told the time, and uses no ports.
import ./board { Board, has_outlasted, reminders_to_stall }
import ./menu { Menu }
import ./messages { Batch, Call, Refusal, Slip }
import ./plan { Plan }
import ./times { Time }

// Slow cooks move a course a second at a time, and the captain needn't hear of each.
const drift_worth_telling = 1m

pub type Caller {
  pub readonly board: Board,
  patience: Duration,  // how long to wait for a reply before asking again
  // For each course, the time that the captain last heard, or none if a new one is owed.
  announced: List<Time?>,
}

pub fn Caller.new(take menu: Menu, patience: Duration) -> Caller {
  Caller {
    announced: List<Time?>.filled(menu.courses.size, none),
    board: Board.new(menu),
    patience,
  }
}

pub fn Caller.is_finished(self) -> Bool { @board.served.size == @board.menu.courses.size }

// Takes note of a line from a cook or the captain, or fails with a Refusal.
pub fn Caller.hear(edit self, line: Str, at: Time) {
  if line.is_blank() { return }
  match messages.parse_report(@board.menu, line) {
    :ack(ticket) | :done(ticket, _) if not @board.was_fired(ticket) => fail Refusal.no_such_ticket
    :ack(ticket) => @board.acknowledge(ticket)
    :done(_, some(finished)) if finished > at => fail Refusal.not_yet
    :done(ticket, finished) => @board.finish(ticket, finished else at)
    :delay(course, slip) => @delay(course, slip, at)
  }
}

fn Caller.delay(edit self, course: Size, slip: Slip, now: Time) {
  // Every task stays as it was. The waiting ones move only because the next plan is different.
  claim @board.stages == old @board.stages and @board.batches == old @board.batches

  if course < @board.served.size { fail Refusal.already_served }
  until = match slip {
    :by(length) => plan.make(@board, now).serve_at[course] + length
    :until(time) => time
  }

  if until < @board.menu.courses[course].serve_at { fail Refusal.too_early }
  @board.delay(course, until)
  @announced[course] = none
}

// Does all that's due, and returns the lines to say. Call it at each tick, and after hearing news.
pub fn Caller.advance(edit self, now: Time) -> List<Text> {
  var calls = List<Call>()
  @order_remakes(now, edit calls)
  @remind(now, edit calls)

  // Serving a course at its planned time leaves the rest of the plan as it is.
  timing = plan.make(@board, now)
  @serve(timing, now, edit calls)
  @announce(timing, edit calls)
  @fire_tasks(timing, now, edit calls)
  calls.map(call => call.line(@board.menu, now))
}

fn Caller.order_remakes(edit self, now: Time, edit calls: List<Call>) {
  // No spoiled dish is overlooked.
  claim every dish in @board.menu.dishes {
    dish.course < @board.served.size or not has_outlasted(dish, @board.stages, now)
  }

  for dish in 0..@board.menu.dishes.size {
    if @board.remake(dish, now) {
      calls.push(:remake(@batch(dish)))
      @announced[@board.menu.dishes[dish].course] = none
    }
  }
}

fn Caller.remind(edit self, now: Time, edit calls: List<Call>) {
  for task in 0..@board.stages.size {
    work = @board.remind(task, now, @patience) else continue
    ticket = @board.ticket(task)
    calls.push(if work.is_acknowledged { :check(ticket) } else { :repeat(ticket, work.due) })
    if work.reminders == reminders_to_stall { calls.push(:stalled(ticket)) }
  }
}

fn Caller.serve(edit self, timing: Plan, now: Time, edit calls: List<Call>) {
  course = @board.served.size
  if @is_finished() or now < timing.serve_at[course] or not @board.serve(now) { return }

  var batches = List<Batch>()
  for id, dish in @board.menu.dishes {
    if dish.course == course { batches.push(@batch(id)) }
  }

  calls.push(:serve(course, batches))
}

fn Caller.announce(edit self, timing: Plan, edit calls: List<Call>) {
  for course in @board.served.size..timing.serve_at.size {
    at = timing.serve_at[course]
    if @announced[course] is some(told) and (at - told).abs() < drift_worth_telling { continue }
    @announced[course] = at
    calls.push(:plan(course, at))
  }
}

fn Caller.fire_tasks(edit self, timing: Plan, now: Time, edit calls: List<Call>) {
  for task, start in timing.start_at {
    if start <= now and @board.fire(task, now) is some(ticket) {
      calls.push(:fire(ticket, now + @board.menu.tasks[task].takes))
    }
  }
}

// What a chef needs to take over by hand: the state of all that has been fired and not yet served.
pub fn Caller.handover(self, now: Time) -> List<Text> {
  next_course = @board.served.size
  var unserved = List<Size>()
  for course in next_course..@board.menu.courses.size { unserved.push(course) }

  var calls: List<Call> = [:stopped(unserved)]
  for task, stage in @board.stages {
    if @board.menu.tasks[task].course < next_course { continue }
    ticket = @board.ticket(task)
    match stage {
      :waiting => {}
      :fired(work) if work.is_acknowledged => calls.push(:cooking(ticket, work.due))
      :fired(_) => calls.push(:unanswered(ticket))
      :done(_) => calls.push(:finished(ticket))
    }
  }

  for id, dish in @board.menu.dishes {
    if dish.course >= next_course and @board.keeps_until(id) is some(limit) {
      calls.push(if now <= limit { :holding(@batch(id), limit) } else { :spoiled(@batch(id)) })
    }
  }

  calls.map(call => call.line(@board.menu, now))
}

fn Caller.batch(self, dish: Size) -> Batch { Batch { dish, number: @board.batches[dish] } }
