// The lines that the worker hears and says. README.md describes them.
import ./board { Ticket }
import ./menu { Menu }
import ./times { Time }

pub type Report =
  | ack(Ticket)
  | due(Ticket, LengthOrTime)
  | done(Ticket, DoneTime)
  | undo(Ticket)
  | scrap(Batch)
  | delay(course: Size, LengthOrTime)

// What a `due` or a `delay` gives. A time may be earlier than the one that it replaces.
pub type LengthOrTime = length(Duration) | time(Time)

// When a `done` says that its work ended. A time with no seconds is some time in that minute.
pub type DoneTime = just_now | at(Time) | in_minute(start: Time)

// The reasons why a line is ignored.
pub table Refusal | message: LogLine {
  not_understood  | "expected ack TICKET, done TICKET [TIME], undo TICKET, scrap DISH#N, or due TICKET or delay COURSE with a length or a time"
  no_such_ticket  | "no such ticket has been fired"
  not_yet         | "that time hasn't come yet"
  time_passed     | "that time has passed (past midnight is 24:30)"
  before_fired    | "that's before the ticket was fired (past midnight is 24:30)"
  waited_too_long | "it may have waited more than 5s for the worker, so say when it was done"
  needs_seconds   | "its dish holds less than 2m, so give the time with seconds"
  relied_on       | "a task that needs it has already been fired"
  no_such_dish    | "no such dish is on the menu"
  not_started     | "no task of that batch has been fired"
  no_such_course  | "no such course is on the menu"
  already_served  | "that course has been served"
  too_early       | "that's before the course's time on the menu"
}

pub fn parse_report(menu: Menu, line: Str) -> Report {
  match line.words().list() {
    ["ack", ticket] => :ack(parse_ticket(menu, ticket) else fail Refusal.no_such_ticket)
    ["due", ticket, given] => :due(
      parse_ticket(menu, ticket) else fail Refusal.no_such_ticket,
      parse_length_or_time(given) else fail Refusal.not_understood,
    )
    ["done", ticket] =>
      :done(parse_ticket(menu, ticket) else fail Refusal.no_such_ticket, :just_now)
    ["done", ticket, time] => :done(
      parse_ticket(menu, ticket) else fail Refusal.no_such_ticket,
      parse_done_time(time) else fail Refusal.not_understood,
    )
    ["undo", ticket] => :undo(parse_ticket(menu, ticket) else fail Refusal.no_such_ticket)
    ["scrap", batch] => :scrap(parse_batch(menu, batch))
    ["delay", course, given] => :delay(
      menu.find_course(course) else fail Refusal.no_such_course,
      parse_length_or_time(given) else fail Refusal.not_understood,
    )
    else => fail Refusal.not_understood
  }
}

fn parse_done_time(text: Str) -> DoneTime? {
  time = try times.parse_time(text)
  if text.count(":") == 2 { :at(time) } else { :in_minute(time) }
}

fn parse_length_or_time(text: Str) -> LengthOrTime? {
  if times.parse_time(text) is some(time) { return :time(time) }
  :length(try times.parse_length(text))
}

fn parse_ticket(menu: Menu, text: Str) -> Ticket? {
  (name, batch) = text.cut('#')
  Ticket { task: try menu.find_task(name), batch: try (try batch).to_int() }
}

fn parse_batch(menu: Menu, text: Str) -> Batch {
  (name, some(number)) = text.cut('#') else fail Refusal.not_understood
  Batch {
    dish: menu.find_dish(name) else fail Refusal.no_such_dish,
    number: number.to_int() else fail Refusal.not_understood,
  }
}

// One cooking of a dish.
pub data Batch { dish: Size, number: Int }

pub type Call =
  | fire(Ticket, due: Time)
  | repeat(Ticket, due: Time)
  | check(Ticket)
  | cancel(Ticket)
  | stalled(Ticket)
  | remake(Batch)
  | risk(Batch, until: Time)
  | safe(Batch)
  | plan(course: Size, at: Time)
  | hurry(course: Size, by: Time, answer_by: Time)
  | serve(course: Size, List<Batch>)
  // These report on a stop.
  | stopped(unserved: List<Size>)
  | finished(Ticket)
  | unanswered(Ticket)
  | cooking(Ticket, due: Time)
  | holding(Batch, until: Time)
  | spoiled(Batch)

pub fn Call.line(self, menu: Menu, now: Time) -> Text {
  text = match self {
    :fire(ticket, due) => "{to_station(menu, "fire", ticket)} due {times.show(due)}"
    :repeat(ticket, due) => "{to_station(menu, "repeat", ticket)} due {times.show(due)}"
    :check(ticket) => to_station(menu, "check", ticket)
    :cancel(ticket) => to_station(menu, "cancel", ticket)
    :stalled(ticket) => "chef: stalled {whereabouts(menu, ticket)}"
    :remake(batch) => "chef: remake {batch_label(menu, batch)}"
    :risk(batch, until) => "chef: risk {batch_label(menu, batch)} until {times.show(until)}"
    :safe(batch) => "chef: safe {batch_label(menu, batch)}"
    :plan(course, at) => "captain: plan {menu.courses[course].name} {times.show(at)}"
    :hurry(course, limit, answer_by) => {
      deadlines = "by {times.show(limit)} answer by {times.show(answer_by)}"
      "captain: hurry {menu.courses[course].name} {deadlines}"
    }
    :serve(course, batches) => {
      dishes = batches.map(batch => batch_label(menu, batch)).join(" ")
      "captain: serve {menu.courses[course].name} {dishes}"
    }
    :stopped(unserved) => {
      "chef: stopped before {unserved.map(course => menu.courses[course].name).join(" ")}"
    }
    :finished(ticket) => "chef: finished {whereabouts(menu, ticket)}"
    :unanswered(ticket) => "chef: unanswered {whereabouts(menu, ticket)}"
    :cooking(ticket, due) => "chef: cooking {whereabouts(menu, ticket)} due {times.show(due)}"
    :holding(batch, until) => "chef: holding {batch_label(menu, batch)} until {times.show(until)}"
    :spoiled(batch) => "chef: spoiled {batch_label(menu, batch)}"
  }

  "{times.show(now)} {text}"
}

fn to_station(menu: Menu, verb: Str, ticket: Ticket) -> Text {
  "{menu.tasks[ticket.task].station}: {verb} {ticket_label(menu, ticket)}"
}

fn whereabouts(menu: Menu, ticket: Ticket) -> Text {
  "{ticket_label(menu, ticket)} at {menu.tasks[ticket.task].station}"
}

fn ticket_label(menu: Menu, ticket: Ticket) -> Text {
  "{menu.tasks[ticket.task].name}#{ticket.batch}"
}

fn batch_label(menu: Menu, batch: Batch) -> Text { "{menu.dishes[batch.dish].name}#{batch.number}" }
