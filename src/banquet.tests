// Random menus, and a referee who checks the rules from the lines alone. Nothing here uses the
// worker's code, and times are plain seconds since midnight.
import json
import random { Rng }

pub data Job { name: Text, course: Int, dish: Text?, takes: Int, after: List<Text> }
pub data Plate { name: Text, course: Int, holds: Int }

pub data Banquet {
  serve_at: List<Int> = [],
  plates: List<Plate> = [],
  jobs: List<Job> = [],     // each after those that it needs
  written: List<Job> = [],  // the same jobs, in the order that the menu gives them
}

// No chain of tasks in three courses is longer than this, so a worker that starts at midnight is
// never behind with them.
const lead_time = 300

// A crowded one has several courses cooking at once, so that one's delay costs another's dishes.
pub fn Banquet.random(edit rng: Rng, is_crowded: Bool) -> Banquet {
  var banquet = Banquet {}
  (fewest_courses, longest_gap) = if is_crowded { (3, 8) } else { (1, 60) }
  for course in 0..fewest_courses + rng.below(3) {
    banquet.serve_at.push((banquet.serve_at.last() else lead_time) + 1 + rng.below(longest_gap))
    for _ in 0..rng.below(3) { banquet.add_job(edit rng, course, none) }
    for _ in 0..1 + rng.below(3) {
      name = "dish{banquet.plates.size}"
      holds = if rng.below(10) == 0 { 118 + rng.below(4) } else { 1 + rng.below(40) }
      banquet.plates.push(Plate { name, course, holds })
      for _ in 0..1 + rng.below(4) { banquet.add_job(edit rng, course, name) }
    }
  }

  banquet.written = banquet.jobs
  rng.shuffle(edit banquet.written)
  banquet
}

fn Banquet.add_job(edit self, edit rng: Rng, course: Int, dish: Text?) {
  var after = List<Text>()
  for job in @jobs {
    if (job.dish is none or job.dish == dish) and rng.below(2) == 0 { after.push(job.name) }
  }

  @jobs.push(Job { name: "job{@jobs.size}", course, dish, takes: 1 + rng.below(30), after })
}

pub fn clock_text(seconds: Int) -> Text {
  [seconds / 3600, seconds / 60 % 60, seconds % 60].map(part => part.zero_pad(2)).join(":")
}

fn number_in(text: Str) -> Int { text.to_int() else panic("{text} isn't a number") }

fn seconds_in(time: Str) -> Int {
  var seconds = 0
  for part in time.split(':') { seconds = seconds * 60 + number_in(part) }
  seconds
}

pub fn Banquet.json(self) -> Text {
  var courses = List<Text>()
  for course, at in @serve_at {
    dishes = @plates.filter(plate => plate.course == course).map(plate => {
      tasks = @tasks_json(course, plate.name)
      "\{\"name\": \"{plate.name}\", \"holds\": \"{plate.holds}s\", \"tasks\": {tasks}}"
    })

    head = "\"name\": \"course{course}\", \"serve_at\": \"{clock_text(at)}\""
    courses.push(
      "\{{head}, \"prep\": {@tasks_json(course, none)}, \"dishes\": [{dishes.join(",")}]}"
    )
  }

  "\{\"courses\": [{courses.join(",")}]}"
}

fn Banquet.tasks_json(self, course: Int, dish: Text?) -> Text {
  tasks = @written.filter(job => job.course == course and job.dish == dish).map(job => {
    head = "\"name\": \"{job.name}\", \"station\": \"stove\""
    "\{{head}, \"takes\": \"{job.takes}s\", \"after\": {json.encode(job.after)}}"
  })

  "[{tasks.join(",")}]"
}

pub fn Banquet.job(self, ticket: Str) -> Job {
  @jobs.first_where(job => job.name == ticket.cut('#').0) else panic("{ticket} isn't on the menu")
}

pub data Referee {
  banquet: Banquet,
  room_ready: List<Int>,
  fired: Set<Text> = Set(),
  acknowledged: Set<Text> = Set(),
  done_at: Map<Text, Int> = Map(),
  reported_at: Map<Text, Int> = Map(),  // for each dish, when a part was last heard to be done
  remakes: Map<Text, Int> = Map(),
  scrapped: Set<Text> = Set(),
  to_cancel: Set<Text> = Set(),
  skipped: Int = 0,  // how many tickets a scrap kept from being fired
  at_risk: Map<Text, Int> = Map(),  // for each batch whose last warning was a risk, its time
  surprises: Int = 0,  // how many batches spoiled with no such warning, or before its time
  promised: Map<Int, Int> = Map(),  // for each course, the time that the captain last heard
  served_at: List<Int> = [],
  resumed_at: Int = 0,    // when the worker last came back from being suspended
  longest_wait: Int = 0,  // of any dish that was served
}

pub fn Referee.new(banquet: Banquet) -> Referee {
  Referee { banquet, room_ready: banquet.serve_at }
}

pub fn Referee.batch(self, dish: Text?) -> Int {
  if dish is some(name) { 1 + (@remakes.get(name) else 0) } else { 1 }
}

fn Referee.ticket(self, job: Job) -> Text { "{job.name}#{@batch(job.dish)}" }

// How long the dish has been waiting, if it's cooked.
fn Referee.wait_of(self, plate: Plate, now: Int) -> Int? {
  var cooked_at = 0
  for job in @banquet.jobs {
    if job.dish == plate.name { cooked_at = max(cooked_at, try @done_at.get(@ticket(job))) }
  }

  now - cooked_at
}

pub fn Referee.see_reply(edit self, verb: Str, ticket: Str, at: Int, now: Int) {
  if verb == "undo" { _ = @done_at.swap_remove(ticket) }
  if verb is "ack" | "due" and not @done_at.has(ticket) { @acknowledged.add(ticket) }

  // A report can be late, so the food is as old as the earliest one says.
  if verb != "done" or (@done_at.get(ticket) is some(known) and known <= at) { return }
  @done_at[ticket] = at
  if @banquet.job(ticket).dish is some(dish) { @reported_at[dish] = now }
}

fn Referee.is_scrapped(self, dish: Text?) -> Bool {
  dish is some(name) and @scrapped.has("{name}#{@batch(dish)}")
}

// Whether the ticket's work is still wanted.
fn Referee.is_live(self, ticket: Str) -> Bool {
  job = @banquet.job(ticket)
  ticket == @ticket(job) and not @is_scrapped(job.dish)
}

// Whether a `done` for the ticket has to be refused if its time has no seconds.
pub fn Referee.needs_seconds(self, ticket: Str) -> Bool {
  dish = @banquet.job(ticket).dish
  @is_live(ticket)
    and not @done_at.has(ticket)
    and @banquet.plates.any(plate => plate.name == dish and plate.holds < 120)
}

// Why an `undo` for the ticket has to be refused, if it does.
pub fn Referee.objection_to_undo(self, ticket: Str) -> Text? {
  job = @banquet.job(ticket)
  if not @fired.has(ticket) { return "no such ticket has been fired" }
  if job.course < @served_at.size { return "that course has been served" }

  is_relied_on = @is_live(ticket) and @banquet.jobs.any(other => {
    other.after.has(job.name) and @fired.has(@ticket(other)) and not @is_scrapped(other.dish)
  })

  if is_relied_on { "a task that needs it has already been fired" } else { none }
}

pub fn Referee.was_started(self, plate: Plate, batch: Int) -> Bool {
  @banquet.jobs.any(job => job.dish == plate.name and @fired.has("{job.name}#{batch}"))
}

// Returns whether that's the end of the batch, and not a repeated or late line.
pub fn Referee.see_scrap(edit self, plate: Plate, batch: Int) -> Bool {
  if batch != @batch(plate.name) or not @scrapped.add("{plate.name}#{batch}") { return false }
  for job in @banquet.jobs.filter(job => job.dish == plate.name) {
    ticket = @ticket(job)
    if not @fired.has(ticket) {
      @skipped += 1
    } else if not @done_at.has(ticket) {
      @to_cancel.add(ticket)
    }
  }

  true
}

pub fn Referee.see_call(edit self, line: Str, now: Int) {
  words = line.words().list()
  subject = words[3]
  expect words[0] == clock_text(now)
  if words[2] is "fire" | "repeat" | "check" | "stalled" {
    expect @is_live(subject)
    expect @banquet.job(subject).after.all(name => @done_at.has(@ticket(@banquet.job(name))))
  }

  match words[2] {
    "fire" => {
      job = @banquet.job(subject)
      expect subject == @ticket(job) and not @fired.has(subject)
      @fired.add(subject)
    }
    "repeat" =>
      expect @fired.has(subject) and not @acknowledged.has(subject) and not @done_at.has(subject)
    "check" | "stalled" => expect @fired.has(subject) and not @done_at.has(subject)
    "cancel" => expect @to_cancel.swap_remove(subject)
    "risk" => @at_risk[subject] = seconds_in(words[5])
    "safe" => expect @at_risk.swap_remove(subject) is not none
    "hurry" => {}  // The model checks its course and its times.
    "remake" => @see_remake(subject, now)
    "serve" => @see_serve(subject, words[4..], now)
    else => {
      expect words[2] == "plan"
      @promised[number_in(subject.trim_prefix("course"))] = seconds_in(words[4])
    }
  }
}

fn Referee.see_remake(edit self, batch: Str, now: Int) {
  plate = @banquet.plates.first_where(each_one => batch.starts_with("{each_one.name}#"))
    else panic("{batch} isn't on the menu")
  expect plate.course >= @served_at.size

  if not @is_scrapped(plate.name) {
    // It's ordered as soon as the dish is known to have spoiled, which a late report can put off,
    // or else as soon as the worker is running again.
    waited = @wait_of(plate, now) else panic("{plate.name} isn't cooked")
    expect now == max(now - waited + plate.holds + 1, max(@reported_at[plate.name], @resumed_at))
    given = @at_risk.get("{plate.name}#{@batch(plate.name)}")
    if (given else now) >= now { @surprises += 1 }
  }

  @remakes.increment(plate.name)
  expect batch == "{plate.name}#{@batch(plate.name)}"
}

fn Referee.see_serve(edit self, name: Str, batches: [Str], now: Int) {
  course = @served_at.size
  expect name == "course{course}" and now >= @room_ready[course]
  if @served_at.last() is some(previous) {
    expect now - previous >= @banquet.serve_at[course] - @banquet.serve_at[course - 1]
  }

  plates = @banquet.plates.filter(plate => plate.course == course)
  expect batches.join(" ") == plates.map(plate => "{plate.name}#{@batch(plate.name)}").join(" ")
  expect @banquet.jobs.all(job => job.course != course or @done_at.has(@ticket(job)))
  for plate in plates {
    waited = @wait_of(plate, now) else panic("its jobs are done")
    expect waited <= plate.holds and not @is_scrapped(plate.name)
    @longest_wait = max(@longest_wait, waited)
  }

  @served_at.push(now)
}

// Each task was fired once for the first batch and once for each remake, unless a scrap came first.
pub fn Referee.see_end(self) {
  expect @served_at.size == @banquet.serve_at.size
  expect @to_cancel.is_empty()
  expect @fired.size + @skipped == @banquet.jobs.sum(job => @batch(job.dish))
}
