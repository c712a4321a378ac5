import ./fixtures { at, one_task_dish, read_menu, wedding_json, wedding_with_beef }
import ./caller_tests/evening { Evening, warnings_in, without_nagging, without_plans }

test "the captain hears how soon a delayed course has to go out, and saves it" {
  var evening = Evening {}
  _ = evening.run_until("18:58")
  evening.say("delay starter 5m")
  expect evening.run_until("18:59") == [
    "18:58:00 captain: plan starter 19:19:01",
    "18:58:00 captain: plan main 19:59:01",
    "18:58:00 chef: risk scallops#1 until 19:04:00",
    "18:58:00 captain: hurry starter by 19:04:00 answer by 19:04:00",
  ]

  evening.say("delay starter 19:04")
  expect evening.run_until("19:04") == [
    "18:59:00 captain: plan starter 19:04:00",
    "18:59:00 captain: plan main 19:44:00",
    "18:59:00 chef: safe scallops#1",
    "19:04:00 captain: serve starter soup#1 scallops#1",
  ]
}

// Returns at 19:36, when the captain has put the beef at risk. The greens take 3m.
fn main_delayed() -> Evening {
  var evening = Evening {}
  _ = evening.run_until("19:36")
  evening.say("delay main 15m")
  expect evening.run_until("19:36").last()
    == "19:36:00 captain: hurry main by 19:50:00 answer by 19:47:00"
  evening
}

test "a hurry says when its answer is needed, and one in that second saves the dish" {
  var evening = main_delayed()
  expect evening.run_until("19:47").is_empty()
  evening.say("delay main 19:50")
  expect evening.run_until("19:50") == [
    "19:47:00 captain: plan main 19:50:00",
    "19:47:00 chef: safe beef#1",
    "19:47:00 stove: fire blanch#1 due 19:50:00",
    "19:50:00 captain: serve main beef#1 greens#1",
  ]
}

test "an answer to a hurry is too late a second after that" {
  var evening = main_delayed()
  _ = evening.run_until("19:47:01")
  evening.say("delay main 19:50")
  expect evening.run_until("19:51").has("19:50:01 chef: remake beef#2")
}

test "a hurry gives the course's earliest limit, even when the news is of another dish" {
  var evening = Evening {}
  _ = evening.run_until("18:58")
  evening.say("delay starter 5m")
  _ = evening.run_until("18:58")
  evening.say("delay starter 20:00")
  expect warnings_in(evening.run_until("18:59")) == [
    "18:58:00 chef: risk soup#1 until 19:20:00",
    "18:58:00 captain: hurry starter by 19:04:00 answer by 19:04:00",
  ]
}

test "there's no hurry if the kitchen or the menu would keep the course too late anyway" {
  var evening = Evening {}
  _ = evening.run_until("18:55:30")
  (line, can_be_saved) = each(
    ("due simmer#1 19:04", true),
    ("due simmer#1 19:04:01", false),
    ("due sear#1 18:56", true),
    ("due sear#1 18:55:59", false),
  )
  evening.say(line)
  evening.say("delay starter 19:10")
  calls = evening.run_until("18:55:30")
  expect calls.any(call => call.contains("risk scallops#1"))
  expect calls.any(call => call.contains("hurry")) == can_be_saved
}

test "there's no hurry for a course that waits on an earlier one's delay" {
  menu = read_menu(wedding_json.replace("19:40", "19:01"))
  var evening = Evening { caller: Caller.new(menu, 30s) }
  _ = evening.run_until("18:59")
  for line in ["delay starter 19:06", "delay main 19:08"] { evening.say(line) }
  calls = evening.run_until("18:59")
  expect calls.has("18:59:00 chef: risk greens#1 until 19:06:00")
  expect calls.filter(line => line.contains("hurry"))
    == ["18:59:00 captain: hurry starter by 19:04:00 answer by 19:04:00"]
}

// Returns at 18:30, at a wedding whose beef is just a 2h roast, which keeps until 19:50.
fn long_roast() -> Evening {
  menu = wedding_with_beef(one_task_dish("beef", holds: "10m", "roast", "oven", takes: "2h"))
  var evening = Evening { caller: Caller.new(menu, 30s), now: at("17:30") }
  _ = evening.run_until("18:30")
  evening
}

test "a course whose delay would cost a later course's dish is hurried" {
  var evening = long_roast()
  evening.say("delay starter 11m")
  expect evening.run_until("18:31") == [
    "18:30:00 captain: plan starter 19:11:00",
    "18:30:00 captain: plan main 21:50:01",
    "18:30:00 chef: risk beef#1 until 19:50:00",
    "18:30:00 captain: hurry starter by 19:10:00 answer by 18:55:00",
  ]

  evening.say("delay starter 19:10")
  expect evening.run_until("19:50").filter(line => not line.contains("fire")) == [
    "18:31:00 captain: plan starter 19:10:00",
    "18:31:00 captain: plan main 19:50:00",
    "18:31:00 chef: safe beef#1",
    "19:10:00 captain: serve starter soup#1 scallops#1",
    "19:50:00 captain: serve main beef#1 greens#1",
  ]
}

test "an earlier course is only hurried if that alone would save the dish" {
  var evening = long_roast()
  (line, can_be_saved) = each(
    ("delay main 19:50", true),
    ("delay main 19:50:01", false),
    ("due stock#1 18:55", true),
    ("due stock#1 18:55:01", false),
    ("due roast#1 19:30", true),
    ("due roast#1 19:29:59", false),
  )
  for reply in [line, "delay starter 19:11"] { evening.say(reply) }
  calls = evening.run_until("18:30")
  expect calls.any(call => call.contains("risk beef#1"))
  expect calls.any(call => call.contains("hurry")) == can_be_saved
}

test "a delay that puts two courses' dishes at risk brings one hurry, in time for both" {
  var evening = long_roast()
  _ = evening.run_until("18:58")
  (roast_due, limit) = each(("19:32", "19:02:00"), ("19:40", "19:04:00"))
  for line in ["due roast#1 {roast_due}", "delay starter 19:11"] { evening.say(line) }
  expect warnings_in(evening.run_until("18:58"))[2..]
    == ["18:58:00 captain: hurry starter by {limit} answer by {limit}"]
}

// Returns at 18:55:30, when a stray `done` has put the scallops at risk.
fn stray_sear() -> Evening {
  var evening = Evening {}
  _ = evening.run_until("18:55:30")
  evening.say("done sear#1")
  expect evening.run_until("18:55:30") == [
    "18:55:30 captain: plan starter 19:14:31",
    "18:55:30 captain: plan main 19:54:31",
    "18:55:30 chef: risk scallops#1 until 18:59:30",
  ]
  evening
}

test "an undo of a stray done saves its dish, and the course goes out on time" {
  var evening = stray_sear()
  expect evening.run_until("18:56").is_empty()
  evening.say("undo sear#1")
  expect evening.run_until("18:56:10") == [
    "18:56:00 captain: plan starter 19:00:00",
    "18:56:00 captain: plan main 19:40:00",
    "18:56:00 chef: safe scallops#1",
  ]

  evening.say("undo sear#1")
  expect evening.run_until("19:01") == ["19:00:00 captain: serve starter soup#1 scallops#1"]
  expect evening.say("undo {each("sear#1", "stock#1")}") fails Refusal.already_served
}

test "a remake that has been ordered stands after an undo" {
  var evening = stray_sear()
  expect evening.run_until("18:59:45").has("18:59:31 chef: remake scallops#2")
  evening.say("undo sear#1")
  expect evening.run_until("19:15") == [
    "19:09:31 grill: fire sear#2 due 19:14:31",
    "19:14:31 captain: serve starter soup#1 scallops#2",
  ]
  expect evening.say("undo sear#1") fails Refusal.already_served
}

test "an undo that's heard before the remake is ordered still saves its dish" {
  var evening = stray_sear()
  evening.now = at("18:59:45")
  evening.caller.hear("undo sear#1", evening.now, waited: 4m)
  expect without_nagging(evening.run_until("19:00"))
    == ["18:59:45 chef: safe scallops#1", "19:00:00 captain: serve starter soup#1 scallops#1"]
}

test "an undo brings back the due time from before the done, and not one given since" {
  var evening = Evening { really_takes: Map.of_pairs([("simmer", 18m + 40s)]) }
  _ = evening.run_until("18:50")
  evening.say("due simmer#1 19:03")
  _ = evening.run_until("18:51")
  evening.say("done simmer#1")
  expect evening.run_until("18:52")
    == ["18:51:00 captain: plan starter 19:00:00", "18:51:00 captain: plan main 19:40:00"]

  evening.say(each("", "due simmer#1 19:10"))
  evening.say("undo simmer#1")
  expect evening.run_until("19:03:40") == [
    "18:52:00 captain: plan starter 19:03:00",
    "18:52:00 captain: plan main 19:43:00",
    "18:58:00 grill: fire sear#1 due 19:03:00",
    "19:03:30 stove: check simmer#1",
    "19:03:40 captain: serve starter soup#1 scallops#1",
  ]
}

test "work that was unanswered before its done is unanswered after an undo" {
  var evening = Evening { ignored: ["stock#1"] }
  _ = evening.run_until("18:15:10")
  evening.say("done stock#1")
  evening.say(each("", "ack stock#1", "done stock#1 18:15"))
  expect evening.run_until("18:15:40").is_empty()
  evening.say("undo stock#1")
  expect evening.run_until("18:15:50") == ["18:15:40 stove: repeat stock#1 due 18:45:40"]
  expect evening.caller.handover(evening.now)
    == ["18:15:50 chef: stopped before starter main", "18:15:50 chef: unanswered stock#1 at stove"]
}

test "the count toward a stall carries on after an undo, and the chef is told once" {
  var evening = Evening { ignored: ["stock#1"] }
  (done_at, told_after) = each(("18:16:10", 1), ("18:16:40", 0))
  _ = evening.run_until(done_at)
  evening.say("done stock#1")
  _ = evening.run_until("18:20")
  evening.say("undo stock#1")
  expect evening.run_until("18:20").count(line => line.contains("stalled")) == told_after
  expect without_plans(evening.run_until("18:21")) == [
    "18:20:30 stove: repeat stock#1 due 18:50:30",
    "18:21:00 stove: repeat stock#1 due 18:51:00",
  ]
}

test "after an undo, a course waits for the next done, and the holding limit counts from that" {
  var evening = Evening { ignored: ["sear#1"] }
  _ = evening.run_until("18:55")
  evening.say("ack sear#1")
  _ = evening.run_until("18:59")
  for line in ["done sear#1", "done sear#1 18:58", "undo sear#1"] { evening.say(line) }
  expect without_nagging(evening.run_until("19:01")).is_empty()
  evening.say("done sear#1")
  expect evening.caller.handover(evening.now).last()
    == "19:01:00 chef: holding scallops#1 until 19:05:00"
  expect evening.run_until("19:01") == ["19:01:00 captain: serve starter soup#1 scallops#1"]
}

test "what needs a task waits for it again after an undo" {
  var evening = Evening { really_takes: Map.of_pairs([("shuck", 11m)]) }
  _ = evening.run_until("18:50")
  for line in ["done shuck#1", "undo shuck#1"] { evening.say(line) }
  expect without_nagging(evening.run_until("18:56")) == ["18:56:00 grill: fire sear#1 due 19:01:00"]
}

test "an undo is refused once a task that needs it has been fired" {
  (needed, started) = each(("stock#1", "simmer#1"), ("shuck#1", "sear#1"))
  var evening = Evening { ignored: [started] }
  _ = evening.run_until("18:55")
  evening.say(each("", "ack {started}", "done {started}"))
  before = copy evening.caller.board.stages
  expect evening.say("undo {needed}") fails Refusal.relied_on
  expect evening.caller.board.stages == before
}

test "a later course's work stands in the way of an undo of prep too" {
  menu = read_menu(wedding_json.replace("19:40", "19:01"))
  var evening = Evening { caller: Caller.new(menu, 30s) }
  expect evening.run_until("18:46").has("18:46:00 stove: fire jus#1 due 18:56:00")
  evening.say("scrap soup#1")
  expect evening.say("undo stock#1") fails Refusal.relied_on
}

test "prep's done can be taken back once what was started on it has been scrapped" {
  var evening = Evening {}
  _ = evening.run_until("18:45:10")
  for line in ["scrap soup#1", "undo stock#1"] { evening.say(line) }
  expect without_plans(evening.run_until("18:45:30")) == [
    "18:45:10 stove: cancel simmer#1",
    "18:45:10 chef: remake soup#2",
    "18:45:30 stove: check stock#1",
  ]
}

test "an undo for an older batch leaves the new batch's done alone" {
  var evening = stray_sear()
  _ = evening.run_until("19:10")
  before = copy evening.caller.board.stages
  evening.say("undo shuck#1")
  expect evening.caller.board.stages == before
}

test "a scrap cancels a task whose done was taken back before it, and not after" {
  var evening = stray_sear()
  is_undo_first = each(true, false)
  if is_undo_first { evening.say("undo sear#1") }
  for line in ["scrap scallops#1", "undo sear#1"] { evening.say(line) }
  expect evening.run_until("18:56").has("18:55:30 grill: cancel sear#1") == is_undo_first
}
