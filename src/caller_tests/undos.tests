// Taking back a stray `done`.
import ../caller { Caller }
import ../fixtures { at, read_menu, wedding_json }
import ../messages { Refusal }
import ./evening { Evening, without_nagging, without_plans }

// Returns at 18:55:30, when a stray `done` has put the scallops at risk.
fn stray_sear() -> Evening {
  var evening = Evening {}
  _ = evening.run_until("18:55:30")
  evening.say("done sear#1")
  expect evening.run_until("18:55:30") == [
    "18:55:30 captain: plan starter 19:14:31",
    "18:55:30 captain: plan main 19:54:31",
    "18:55:30 chef: risk scallops#1 until 18:59:30",
  ]
  evening
}

test "an undo of a stray done saves its dish, and the course goes out on time" {
  var evening = stray_sear()
  expect evening.run_until("18:56").is_empty()
  evening.say("undo sear#1")
  expect evening.run_until("18:56:10") == [
    "18:56:00 captain: plan starter 19:00:00",
    "18:56:00 captain: plan main 19:40:00",
    "18:56:00 chef: safe scallops#1",
  ]

  evening.say("undo sear#1")
  expect evening.run_until("19:01") == ["19:00:00 captain: serve starter soup#1 scallops#1"]
  expect evening.say("undo {each("sear#1", "stock#1")}") fails Refusal.already_served
}

test "a remake that has been ordered stands after an undo" {
  var evening = stray_sear()
  expect evening.run_until("18:59:45").has("18:59:31 chef: remake scallops#2")
  evening.say("undo sear#1")
  expect evening.run_until("19:15") == [
    "19:09:31 grill: fire sear#2 due 19:14:31",
    "19:14:31 captain: serve starter soup#1 scallops#2",
  ]
  expect evening.say("undo sear#1") fails Refusal.already_served
}

test "an undo that's heard before the remake is ordered still saves its dish" {
  var evening = stray_sear()
  evening.now = at("18:59:45")
  evening.caller.hear("undo sear#1", evening.now, waited: 4m)
  expect without_nagging(evening.run_until("19:00"))
    == ["18:59:45 chef: safe scallops#1", "19:00:00 captain: serve starter soup#1 scallops#1"]
}

test "an undo brings back the due time from before the done, and not one given since" {
  var evening = Evening { really_takes: Map.of_pairs([("simmer", 18m + 40s)]) }
  _ = evening.run_until("18:50")
  evening.say("due simmer#1 19:03")
  _ = evening.run_until("18:51")
  evening.say("done simmer#1")
  expect evening.run_until("18:52")
    == ["18:51:00 captain: plan starter 19:00:00", "18:51:00 captain: plan main 19:40:00"]

  evening.say(each("", "due simmer#1 19:10"))
  evening.say("undo simmer#1")
  expect evening.run_until("19:03:40") == [
    "18:52:00 captain: plan starter 19:03:00",
    "18:52:00 captain: plan main 19:43:00",
    "18:58:00 grill: fire sear#1 due 19:03:00",
    "19:03:30 stove: check simmer#1",
    "19:03:40 captain: serve starter soup#1 scallops#1",
  ]
}

test "work that was unanswered before its done is unanswered after an undo" {
  var evening = Evening { ignored: ["stock#1"] }
  _ = evening.run_until("18:15:10")
  evening.say("done stock#1")
  evening.say(each("", "ack stock#1", "done stock#1 18:15"))
  expect evening.run_until("18:15:40").is_empty()
  evening.say("undo stock#1")
  expect evening.run_until("18:15:50") == ["18:15:40 stove: repeat stock#1 due 18:45:40"]
  expect evening.caller.handover(evening.now)
    == ["18:15:50 chef: stopped before starter main", "18:15:50 chef: unanswered stock#1 at stove"]
}

test "the count toward a stall carries on after an undo, and the chef is told once" {
  var evening = Evening { ignored: ["stock#1"] }
  (done_at, told_after) = each(("18:16:10", 1), ("18:16:40", 0))
  _ = evening.run_until(done_at)
  evening.say("done stock#1")
  _ = evening.run_until("18:20")
  evening.say("undo stock#1")
  expect evening.run_until("18:20").count(line => line.contains("stalled")) == told_after
  expect without_plans(evening.run_until("18:21")) == [
    "18:20:30 stove: repeat stock#1 due 18:50:30",
    "18:21:00 stove: repeat stock#1 due 18:51:00",
  ]
}

test "after an undo, a course waits for the next done, and the holding limit counts from that" {
  var evening = Evening { ignored: ["sear#1"] }
  _ = evening.run_until("18:55")
  evening.say("ack sear#1")
  _ = evening.run_until("18:59")
  for line in ["done sear#1", "done sear#1 18:58", "undo sear#1"] { evening.say(line) }
  expect without_nagging(evening.run_until("19:01")).is_empty()
  evening.say("done sear#1")
  expect evening.caller.handover(evening.now).last()
    == "19:01:00 chef: holding scallops#1 until 19:05:00"
  expect evening.run_until("19:01") == ["19:01:00 captain: serve starter soup#1 scallops#1"]
}

test "what needs a task waits for it again after an undo" {
  var evening = Evening { really_takes: Map.of_pairs([("shuck", 11m)]) }
  _ = evening.run_until("18:50")
  for line in ["done shuck#1", "undo shuck#1"] { evening.say(line) }
  expect without_nagging(evening.run_until("18:56")) == ["18:56:00 grill: fire sear#1 due 19:01:00"]
}

test "an undo is refused once a task that needs it has been fired" {
  (needed, started) = each(("stock#1", "simmer#1"), ("shuck#1", "sear#1"))
  var evening = Evening { ignored: [started] }
  _ = evening.run_until("18:55")
  evening.say(each("", "ack {started}", "done {started}"))
  before = copy evening.caller.board.stages
  expect evening.say("undo {needed}") fails Refusal.relied_on
  expect evening.caller.board.stages == before
}

test "a later course's work stands in the way of an undo of prep too" {
  menu = read_menu(wedding_json.replace("19:40", "19:01"))
  var evening = Evening { caller: Caller.new(menu, 30s) }
  expect evening.run_until("18:46").has("18:46:00 stove: fire jus#1 due 18:56:00")
  evening.say("scrap soup#1")
  expect evening.say("undo stock#1") fails Refusal.relied_on
}

test "prep's done can be taken back once what was started on it has been scrapped" {
  var evening = Evening {}
  _ = evening.run_until("18:45:10")
  for line in ["scrap soup#1", "undo stock#1"] { evening.say(line) }
  expect without_plans(evening.run_until("18:45:30")) == [
    "18:45:10 stove: cancel simmer#1",
    "18:45:10 chef: remake soup#2",
    "18:45:30 stove: check stock#1",
  ]
}

test "a scrap fires its dish again on stray prep, unless a delay comes first" {
  var evening = Evening { really_takes: Map.of_pairs([("stock", 40m)]) }
  _ = evening.run_until("18:44:50")
  evening.say("done stock#1")
  _ = evening.run_until("18:45:20")

  is_delayed = each(true, false)
  if is_delayed { evening.say("delay starter 2m") }
  evening.say("scrap soup#1")
  if evening.run_until("18:45:30").has("18:45:20 stove: fire simmer#2 due 19:00:20") {
    expect not is_delayed and evening.say("undo stock#1") fails Refusal.relied_on
  } else {
    expect is_delayed and evening.say("undo stock#1") succeeds
  }
}

test "an undo for an older batch leaves the new batch's done alone" {
  var evening = stray_sear()
  _ = evening.run_until("19:10")
  before = copy evening.caller.board.stages
  evening.say("undo shuck#1")
  expect evening.caller.board.stages == before
}

test "a scrap cancels a task whose done was taken back before it, and not after" {
  var evening = stray_sear()
  is_undo_first = each(true, false)
  if is_undo_first { evening.say("undo sear#1") }
  for line in ["scrap scallops#1", "undo sear#1"] { evening.say(line) }
  expect evening.run_until("18:56").has("18:55:30 grill: cancel sear#1") == is_undo_first
}
