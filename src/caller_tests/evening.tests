// What the tests in this folder share. Each file plays one subject against the caller.
import ../caller { Caller }
import ../fixtures { at, wedding }
import ../messages { Refusal }
import ../times { Time }

// The wedding, with cooks who answer at once and finish on time.
pub data Evening {
  caller: Caller = Caller.new(wedding(), 30s),
  now: Time = 18h,
  ignored: List<Text> = [],  // The cooks leave these tickets for the test to answer.
  really_takes: Map<Text, Duration> = Map(),  // for the tasks that the menu is wrong about
  omits_seconds: Bool = false,  // until the worker asks for them
  cooking: List<(Text, Time)> = [],
}

pub fn Evening.say(edit self, line: Str) { @caller.hear(line, @now, waited: 0s) }

fn Evening.report_done(edit self, ticket: Str) {
  if not @omits_seconds { return @say("done {ticket}") }
  line = "done {ticket} {times.show(@now)}"
  @say(line.cut_last(':').0) catch refusal {
    expect "{refusal.message}".contains("seconds")
    @say(line)
  }
}

// Moves the clock on, and returns the calls that were made meanwhile.
pub fn Evening.run_until(edit self, end: Str) -> List<Text> {
  var calls = List<Text>()
  last = at(end)
  loop {
    for (ticket, due) in copy @cooking {
      if due == @now { @report_done(ticket) }
    }

    for line in @caller.advance(@now) {
      if line.words().list() is [_, _, "fire", ticket, _, due] and not @ignored.has(ticket) {
        @say("ack {ticket}")
        takes = @really_takes.get(ticket.cut('#').0) else (at(due) - @now)
        @cooking.push((ticket, @now + takes))
      }

      calls.push(line)
    }

    if @now >= last { return calls }
    @now += 1s
  }
}

pub fn without_plans(calls: [Text]) -> List<Text> {
  calls.filter(line => not line.contains("plan"))
}

// Leaves out the calls that go on for as long as a station is silent.
pub fn without_nagging(calls: [Text]) -> List<Text> {
  calls.filter(line => not line.words().any(word => word is "repeat" | "check" | "plan"))
}

pub fn warnings_in(calls: [Text]) -> List<Text> {
  calls.filter(line => line.words().get(2) is some("risk" | "safe" | "hurry"))
}

test "an evening that goes to plan" {
  var evening = Evening {}
  expect evening.run_until("19:40") == [
    "18:00:00 captain: plan starter 19:00:00",
    "18:00:00 captain: plan main 19:40:00",
    "18:15:00 stove: fire stock#1 due 18:45:00",
    "18:45:00 stove: fire simmer#1 due 19:00:00",
    "18:45:00 larder: fire shuck#1 due 18:55:00",
    "18:55:00 grill: fire sear#1 due 19:00:00",
    "19:00:00 captain: serve starter soup#1 scallops#1",
    "19:10:00 oven: fire roast#1 due 19:35:00",
    "19:25:00 stove: fire jus#1 due 19:35:00",
    "19:35:00 pass: fire carve#1 due 19:40:00",
    "19:37:00 stove: fire blanch#1 due 19:40:00",
    "19:40:00 captain: serve main beef#1 greens#1",
  ]
  expect evening.caller.is_finished()
}

test "a reply has to name a ticket that was fired" {
  var evening = Evening {}
  _ = evening.run_until("18:15")
  verb = each("ack", "done", "undo")
  ticket = each("stock", "stock#", "stock#0", "stock#2", "sear#1", "cake#1")
  expect evening.say("{verb} {ticket}") fails Refusal.no_such_ticket
  expect evening.say("done {ticket} 18:15") fails Refusal.no_such_ticket
  expect evening.say("{verb} stock#1 please") fails Refusal.not_understood
  expect evening.say(" ") succeeds
}
