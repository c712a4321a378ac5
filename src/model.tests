// A slow, plain worker, written from README.md and NOTES.md, which says just what calls are due. It
// shares no code with the real one, and times are plain seconds since midnight.
import ./banquet { Banquet, Job, Plate, clock_text }

pub const patience = 5

data Order {
  fired_at: Int,
  called_at: Int,  // the last time that it was fired or repeated
  due: Int,
  ask_at: Int,
  is_started: Bool = false,
  reminders: Int = 0,
  done_at: Int? = none,
}

// It's about the batches at risk in the courses from `course` to `last`.
pub data Hurry { course: Int, last: Int, limit: Int, answer_by: Int }

pub type Model {
  banquet: Banquet,
  pub readonly room_ready: List<Int>,
  orders: Map<Text, Order> = Map(),  // for each job that has been fired in its dish's latest batch
  remakes: Map<Text, Int> = Map(),
  took: Map<Text, Int> = Map(),  // for each job of a remade dish, its length in the batch before
  served_at: List<Int> = [],
  told: Map<Int, Int> = Map(),  // for each course, the time that the captain can still go by
  warned: Map<Text, Int> = Map(),  // for each batch whose last warning was a risk, the time given
  pub readonly hurries: List<Hurry> = [],  // those in the latest calls
  // What the scraps that were just heard will bring at the next calls, or else at a stop.
  scrap_calls: List<Text> = [],
  scrap_report: List<Text> = [],
}

pub fn Model.new(banquet: Banquet) -> Model { Model { banquet, room_ready: banquet.serve_at } }

fn Model.batch(self, dish: Text?) -> Int {
  if dish is some(plate) { 1 + (@remakes.get(plate) else 0) } else { 1 }
}

fn Model.label(self, name: Str, dish: Text?) -> Text { "{name}#{@batch(dish)}" }

// The length that the job is given in its dish's latest batch.
fn Model.takes(self, job: Job) -> Int {
  if @batch(job.dish) <= 2 { job.takes } else { @took[job.name] }
}

// How long the job took in that batch, if it's done.
fn Model.time_taken(self, job: Job) -> Int? {
  order = try @orders.get(job.name)
  max(1, (try order.done_at) - if order.is_started { order.called_at } else { order.fired_at })
}

fn Model.jobs_of(self, plate: Plate) -> List<Job> {
  @banquet.jobs.filter(job => job.dish == plate.name)
}

fn Model.is_done(self, name: Str) -> Bool {
  @orders.get(name) is some(order) and order.done_at is not none
}

pub fn Model.hear_reply(edit self, verb: Str, ticket: Str, at: Int) {
  job = @banquet.job(ticket)
  if ticket != @label(job.name, job.dish) { return }
  edit order = @orders.get(job.name) else panic("{ticket} wasn't fired")
  if verb == "done" {
    order.done_at = min(at, order.done_at else at)
  } else if verb == "undo" {
    order.done_at = none
  } else if verb == "due" and order.done_at is none {
    order = Order { ..order, due: at, ask_at: at + patience, is_started: true, reminders: 0 }
  } else if not order.is_started and order.done_at is none {
    order = Order { ..order, ask_at: order.due + patience, is_started: true, reminders: 0 }
  }
}

// The time that a `delay` with a length counts from.
pub fn Model.start_of_delay(self, course: Int, now: Int) -> Int {
  planned = @serving_times(now)
  on_menu = @banquet.serve_at
  if @room_ready[course] == on_menu[course] { return planned[course] }

  after_gap = if course > 0 {
    planned[course - 1] + on_menu[course] - on_menu[course - 1]
  } else {
    0
  }

  latest([@room_ready[course], now, after_gap])
}

pub fn Model.hear_delay(edit self, course: Int, until: Int) {
  @room_ready[course] = until
  _ = @told.swap_remove(course)
}

pub fn Model.hear_scrap(edit self, plate: Plate) {
  for job in @jobs_of(plate) {
    order = @orders.get(job.name) else continue
    ticket = @label(job.name, job.dish)
    if order.done_at is none { @scrap_calls.push("stove: cancel {ticket}") }
    @scrap_report.push(order.report(ticket))
  }

  @scrap_report.push("chef: spoiled {@label(plate.name, plate.name)}")
  remake = @remake(plate)
  @scrap_calls.push(remake)
}

// The soonest that each job could be done, if everything that's waiting began as soon as it could.
fn Model.ends(self, now: Int) -> Map<Text, Int> {
  var ends = Map<Text, Int>()
  for job in @banquet.jobs {
    ends[job.name] = if @orders.get(job.name) is some(order) {
      order.done_at else max(order.due, now)
    } else {
      max(now, job.after.map(name => ends[name]).max() else now) + @takes(job)
    }
  }

  ends
}

fn Model.time_to_remake(self, job: Job) -> Int {
  parts = job.after.map(name => @banquet.job(name)).filter(part => part.dish == job.dish)
  takes = if @batch(job.dish) == 1 { job.takes } else { @time_taken(job) else @takes(job) }
  takes + (parts.map(part => @time_to_remake(part)).max() else 0)
}

// For each dish of the course that's fully fired, when it will spoil and when its remake is ready.
fn Model.outages(self, course: Int, ends: Map<Text, Int>) -> List<(Int, Int)> {
  var outages = List<(Int, Int)>()
  for plate in @banquet.plates.filter(plate => plate.course == course) {
    jobs = @jobs_of(plate)
    if not jobs.all(job => @orders.has(job.name)) { continue }
    spoils = latest(jobs.map(job => ends[job.name])) + plate.holds + 1
    outages.push((spoils, spoils + latest(jobs.map(job => @time_to_remake(job)))))
  }

  outages
}

fn latest(times: [Int]) -> Int { times.max() else panic("every dish and course has a job") }

// Each course goes at the first second when nothing stands in its way.
pub fn Model.serving_times(self, now: Int) -> List<Int> {
  ends = @ends(now)
  var times = copy @served_at
  for course in times.size..@room_ready.size {
    var at = latest([now, @room_ready[course]])
    for job in @banquet.jobs {
      if job.course == course { at = max(at, ends[job.name]) }
    }

    if course > 0 {
      at = max(at, times[course - 1] + @banquet.serve_at[course] - @banquet.serve_at[course - 1])
    }

    outages = @outages(course, ends)
    while outages.any(((from, to)) => from <= at < to) { at += 1 }
    times.push(at)
  }

  times
}

// When the job has to be done, for its course and for the jobs that come after it.
fn Model.deadlines(self, times: [Int]) -> Map<Text, Int> {
  var deadlines = Map.of(@banquet.jobs, job => (job.name, times[job.course]))
  for job in reverse @banquet.jobs {
    for name in job.after {
      deadlines[name] = min(deadlines[name], deadlines[job.name] - @takes(job))
    }
  }

  deadlines
}

fn Model.is_held(self, job: Job) -> Bool {
  job.dish is not none
    and not @banquet.jobs.any(other => other.after.has(job.name))
    and @orders.any((name, order) => {
      order.done_at is none and order.reminders >= 3 and @banquet.job(name).course <= job.course
    })
}

fn Model.keeps_until(self, plate: Plate) -> Int? {
  var cooked_at = 0
  for job in @banquet.jobs {
    if job.dish == plate.name {
      cooked_at = max(cooked_at, try (try @orders.get(job.name)).done_at)
    }
  }

  cooked_at + plate.holds
}

// Moves on to the dish's next batch, and returns the order for it.
fn Model.remake(edit self, plate: Plate) -> Text {
  for job in @jobs_of(plate) {
    @took[job.name] = @time_taken(job) else @takes(job)
    _ = @orders.swap_remove(job.name)
  }

  @remakes.increment(plate.name)
  _ = @told.swap_remove(plate.course)
  "chef: remake {@label(plate.name, plate.name)}"
}

fn Model.remake_calls(edit self, now: Int) -> List<Text> {
  var calls = List<Text>()
  for plate in copy @banquet.plates {
    if plate.course >= @served_at.size and @keeps_until(plate) is some(limit) and now > limit {
      calls.push(@remake(plate))
    }
  }

  calls
}

fn Model.reminder_calls(edit self, now: Int) -> List<Text> {
  var calls = List<Text>()
  for name, order in copy @orders {
    if order.done_at is not none or now < order.ask_at { continue }
    job = @banquet.job(name)
    ticket = @label(name, job.dish)
    called_at = if order.is_started { order.called_at } else { now }
    due = if order.is_started { order.due } else { now + @takes(job) }
    calls.push(
      if order.is_started {
        "stove: check {ticket}"
      } else {
        "stove: repeat {ticket} due {clock_text(due)}"
      }
    )
    if order.reminders == 2 { calls.push("chef: stalled {ticket} at stove") }
    @orders[name] = Order {
      ..order,
      called_at,
      due,
      ask_at: now + patience,
      reminders: order.reminders + 1,
    }
  }

  calls
}

fn Model.captain_calls(edit self, now: Int) -> List<Text> {
  var calls = List<Text>()
  next = @served_at.size
  if @serving_times(now).get(next) == now
      and @banquet.jobs.all(job => job.course != next or @is_done(job.name)) {
    plates = @banquet.plates.filter(plate => plate.course == next)
    calls.push(
      "captain: serve course{next} {plates.map(plate => @label(plate.name, plate.name)).join(" ")}"
    )
    @served_at.push(now)
  }

  for course, at in @serving_times(now) {
    if course < @served_at.size or (@told.get(course) is some(told) and (at - told).abs() < 60) {
      continue
    }

    @told[course] = at
    calls.push("captain: plan course{course} {clock_text(at)}")
  }

  calls
}

fn Model.fire_calls(edit self, now: Int) -> List<Text> {
  var calls = List<Text>()
  deadlines = @deadlines(@serving_times(now))
  for job in copy @banquet.jobs {
    due = now + @takes(job)
    if @orders.has(job.name) or due < deadlines[job.name] { continue }
    if @is_held(job) or not job.after.all(name => @is_done(name)) { continue }
    @orders[job.name] = Order { fired_at: now, called_at: now, due, ask_at: now + patience }
    calls.push("stove: fire {@label(job.name, job.dish)} due {clock_text(due)}")
  }

  calls
}

// The batch's limit, if it's at risk of spoiling before that time.
fn Model.risk(self, plate: Plate, planned: Int, now: Int) -> Int? {
  var cooked_at = 0
  for job in @jobs_of(plate) {
    order = try @orders.get(job.name)
    cooked_at = max(cooked_at, order.done_at else max(order.due, now))
  }

  if cooked_at + plate.holds < planned { cooked_at + plate.holds } else { none }
}

// The longest chain of unfired jobs that ends with this one.
fn Model.time_to_cook(self, job: Job) -> Int {
  if @orders.has(job.name) { return 0 }
  @takes(job) + (job.after.map(name => @time_to_cook(@banquet.job(name))).max() else 0)
}

// The last second at which the course can still be planned for that time.
fn Model.last_chance(self, course: Int, at: Int) -> Int {
  at - latest(@banquet.jobs.filter(job => job.course == course).map(job => @time_to_cook(job)))
}

// Tries a `delay` of the course to that time, to see if it saves every batch up to the last course.
fn Model.try_hurry(self, course: Int, last: Int, at: Int, now: Int) -> Hurry? {
  if at < @banquet.serve_at[course] { return none }
  var hurried = copy self
  hurried.room_ready[course] = at
  times = hurried.serving_times(now)
  for plate in @banquet.plates.filter(plate => course <= plate.course <= last) {
    if @risk(plate, times[plate.course], now) is not none { return none }
  }

  var answer_by = at
  for other in course..=last {
    answer_by = min(answer_by, @last_chance(other, times[other]))
  }

  Hurry { course, last, limit: at, answer_by }
}

// A course that's owed several gets one, with the earliest of each time.
fn Model.owe(edit self, hurry: Hurry) {
  edit owed =
    @hurries.first_where(other => other.course == hurry.course) else return @hurries.push(hurry)
  owed.last = max(owed.last, hurry.last)
  owed.limit = min(owed.limit, hurry.limit)
  owed.answer_by = min(owed.answer_by, hurry.answer_by)
}

fn Model.warning_calls(edit self, course: Int, planned: Int, now: Int) -> List<Text> {
  var calls = List<Text>()
  plates = @banquet.plates.filter(plate => plate.course == course)
  for plate in plates {
    batch = @label(plate.name, plate.name)
    match (@risk(plate, planned, now), @warned.get(batch)) {
      (some(limit), given) if given is none or (given is some(time) and limit < time) => {
        @warned[batch] = limit
        calls.push("chef: risk {batch} until {clock_text(limit)}")
      }
      (none, some(_)) => {
        _ = @warned.swap_remove(batch)
        calls.push("chef: safe {batch}")
      }
      else => {}
    }
  }

  if calls.any(call => call.contains("risk")) {
    limit =
      plates.filter_map(plate => @risk(plate, planned, now)).min() else panic("one is at risk")
    var undelayed = copy self
    undelayed.room_ready[course] = @banquet.serve_at[course]
    if undelayed.serving_times(now)[course] <= limit {
      @owe(Hurry { course, last: course, limit, answer_by: @last_chance(course, limit) })
    }

    for earlier in @served_at.size..course {
      at = limit - (@banquet.serve_at[course] - @banquet.serve_at[earlier])
      if @try_hurry(earlier, course, at, now) is some(hurry) { @owe(hurry) }
    }
  }

  calls
}

// The lines that are due now, sorted.
pub fn Model.calls(edit self, now: Int) -> List<Text> {
  var calls = replace(edit @scrap_calls, [])
  @scrap_report.clear()
  @hurries.clear()
  calls += @remake_calls(now)
  calls += @reminder_calls(now)
  calls += @captain_calls(now)
  calls += @fire_calls(now)
  for course, planned in @serving_times(now) {
    if course >= @served_at.size { calls += @warning_calls(course, planned, now) }
  }

  for hurry in @hurries {
    times = "by {clock_text(hurry.limit)} answer by {clock_text(hurry.answer_by)}"
    calls.push("captain: hurry course{hurry.course} {times}")
  }

  stamped(calls, now)
}

fn Order.report(self, ticket: Str) -> Text {
  if @done_at is not none {
    "chef: finished {ticket} at stove"
  } else if @is_started {
    "chef: cooking {ticket} at stove due {clock_text(@due)}"
  } else {
    "chef: unanswered {ticket} at stove"
  }
}

// The lines that a stop would report now, sorted.
pub fn Model.handover(self, now: Int) -> List<Text> {
  var unserved = List<Text>()
  for course in @served_at.size..@room_ready.size { unserved.push("course{course}") }

  var calls: List<Text> = ["chef: stopped before {unserved.join(" ")}"]
  for name, order in @orders {
    job = @banquet.job(name)
    if job.course < @served_at.size { continue }
    calls.push(order.report(@label(name, job.dish)))
  }

  for plate in @banquet.plates {
    if plate.course < @served_at.size { continue }
    limit = @keeps_until(plate) else continue
    batch = @label(plate.name, plate.name)
    calls.push(
      if now > limit {
        "chef: spoiled {batch}"
      } else {
        "chef: holding {batch} until {clock_text(limit)}"
      }
    )
  }

  stamped(calls + @scrap_report, now)
}

fn stamped(calls: [Text], now: Int) -> List<Text> {
  calls.map(call => "{clock_text(now)} {call}").sorted()
}
