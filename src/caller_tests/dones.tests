// When a `done` says that its work ended, and which times are refused.
import ../caller { Caller }
import ../fixtures { at, one_course_json, one_task_dish, read_menu }
import ../messages { Refusal }
import ./evening { Evening, without_nagging }

// Returns at 19:00:40, when the souffle is due and hasn't been reported yet.
fn souffle_due(holds: Str) -> Evening {
  souffle = one_task_dish("souffle", holds, "bake", "oven", takes: "1m")
  var evening = Evening {
    caller: Caller.new(read_menu(one_course_json("dessert", "19:00", [souffle])), 30s),
    now: at("18:59:40"),
    ignored: ["bake#1"],
  }

  _ = evening.run_until("18:59:40")
  evening.say("ack bake#1")
  _ = evening.run_until("19:00:40")
  evening
}

test "a late report can say when the dish was really done" {
  var evening = Evening { ignored: ["blanch#1"] }
  _ = evening.run_until("19:46")
  expect evening.say("done blanch#1 19:47") fails Refusal.not_yet
  evening.say("done blanch#1 19:40")
  expect without_nagging(evening.run_until("19:49")) == [
    "19:46:00 chef: remake greens#2",
    "19:46:00 stove: fire blanch#2 due 19:49:00",
    "19:49:00 captain: serve main beef#1 greens#2",
  ]
}

test "a report can give the present time, but not a second more" {
  var evening = Evening { ignored: ["blanch#1"] }
  _ = evening.run_until("19:40")
  expect evening.say("done blanch#1 19:40:01") fails Refusal.not_yet
  evening.say("done blanch#1 19:40")
  expect evening.run_until("19:40") == ["19:40:00 captain: serve main beef#1 greens#1"]
}

test "a report from before its ticket was fired is refused, and spoils nothing" {
  var evening = Evening { ignored: ["blanch#1"] }
  _ = evening.run_until("19:37")
  evening.say("ack blanch#1")
  _ = evening.run_until("19:40")
  expect evening.say("done blanch#1 {each("7:40", "00:10", "19:36:59")}") fails Refusal.before_fired
  expect evening.run_until("19:40:30") == ["19:40:30 stove: check blanch#1"]
  evening.say("done blanch#1 19:37")
  expect evening.run_until("19:41") == ["19:40:30 captain: serve main beef#1 greens#1"]
}

test "a report can give the minute in which its ticket was first fired" {
  var evening = Evening { ignored: ["stock#1"], now: at("18:15:40") }
  expect evening.run_until("18:16:10").has("18:16:10 stove: repeat stock#1 due 18:46:10")
  expect evening.say("done stock#1 18:14:59") fails Refusal.before_fired
  expect evening.say("done stock#1 18:15") succeeds
}

// The greens keep for 5m. The chef answers for the silent stove, which then gives the true time.
test "a dish isn't served once a second report shows that it's too old" {
  var evening = Evening { ignored: ["blanch#1"] }
  _ = evening.run_until("19:46")
  evening.say("done blanch#1")
  evening.say("done blanch#1 19:40")
  expect without_nagging(evening.run_until("19:49")) == [
    "19:46:00 chef: remake greens#2",
    "19:46:00 stove: fire blanch#2 due 19:49:00",
    "19:49:00 captain: serve main beef#1 greens#2",
  ]
}

test "a second report with an impossible time is refused too, and spoils nothing" {
  var evening = Evening { ignored: ["blanch#1"] }
  _ = evening.run_until("19:40")
  evening.say("done blanch#1")
  expect evening.say("done blanch#1 {each("7:40", "19:36:59")}") fails Refusal.before_fired
  expect evening.run_until("19:40") == ["19:40:00 captain: serve main beef#1 greens#1"]
}

test "of the lines that waited more than 5 seconds, only a done with no time is refused" {
  var evening = Evening { ignored: ["stock#1"] }
  _ = evening.run_until("18:15:20")
  expect evening.caller.hear(
    "done stock#1",
    evening.now,
    waited: 5001ms,
  ) fails Refusal.waited_too_long
  expect evening.caller.hear("done stock#1", evening.now, waited: 5s) succeeds
  line = each("ack stock#1", "due stock#1 5m", "done stock#1 18:15:10", "delay starter 1m")
  expect evening.caller.hear(line, evening.now, waited: 1h) succeeds
}

test "a done has to give seconds if its dish holds less than 2m" {
  var evening = souffle_due(holds: each("30s", "119s")), reason = ""
  evening.say("done bake#1 19:00") catch refusal { reason = "{refusal.message}" }
  expect evening.run_until("19:00:40").is_empty() and reason.contains("seconds")
  evening.say("done bake#1 19:00:40")
  expect evening.run_until("19:00:40") == ["19:00:40 captain: serve dessert souffle#1"]
}

test "a done needs no seconds if its dish holds 2m" {
  var evening = souffle_due(holds: "2m")
  evening.say("done bake#1 19:00")
  expect evening.run_until("19:00:40") == ["19:00:40 captain: serve dessert souffle#1"]
}

test "a second report needs no seconds, and means the start of its minute" {
  var evening = souffle_due(holds: "30s")
  for line in ["done bake#1", "done bake#1 19:00"] { evening.say(line) }
  expect evening.run_until("19:00:40").has("19:00:40 chef: remake souffle#2")
  expect evening.say("done bake#1 19:00") succeeds
}

test "two dishes don't spoil in turn for want of seconds" {
  dessert = one_course_json("dessert", "19:00", [
    one_task_dish("souffle", holds: "90s", "bake", "oven", takes: "3m"),
    one_task_dish("crepe", holds: "90s", "fry", "oven", takes: "2m"),
  ])
  var evening = Evening {
    caller: Caller.new(read_menu(dessert), 30s),
    now: at("18:57"),
    really_takes: Map.of_pairs([("bake", 1m), ("fry", 1m)]),
    omits_seconds: true,
  }

  expect evening.run_until("19:15").last() == "19:03:02 captain: serve dessert souffle#3 crepe#1"
}
