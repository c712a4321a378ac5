// The captain's `delay`, and what it moves.
import ../messages { Refusal }
import ./evening { Evening }

test "when a course slips, work that has started carries on, and the rest moves" {
  var evening = Evening {}
  _ = evening.run_until("18:50")
  evening.say(each("delay starter 10m", "delay starter 19:10"))
  expect evening.run_until("19:20") == [
    "18:50:00 captain: plan starter 19:10:00",
    "18:50:00 captain: plan main 19:50:00",
    "19:05:00 grill: fire sear#1 due 19:10:00",
    "19:10:00 captain: serve starter soup#1 scallops#1",
    "19:20:00 oven: fire roast#1 due 19:45:00",
  ]
}

test "long speeches get each spoiled dish one remake, timed for when they end" {
  var evening = Evening {}
  _ = evening.run_until("18:58")
  evening.say("delay starter 1h")
  expect evening.run_until("20:00") == [
    "18:58:00 captain: plan starter 20:00:00",
    "18:58:00 captain: plan main 20:40:00",
    "18:58:00 chef: risk soup#1 until 19:20:00",
    "18:58:00 chef: risk scallops#1 until 19:04:00",
    "18:58:00 captain: hurry starter by 19:04:00 answer by 19:04:00",
    "19:04:01 chef: remake scallops#2",
    "19:04:01 captain: plan starter 20:00:00",
    "19:20:01 chef: remake soup#2",
    "19:20:01 captain: plan starter 20:00:00",
    "19:45:00 stove: fire simmer#2 due 20:00:00",
    "19:45:00 larder: fire shuck#2 due 19:55:00",
    "19:55:00 grill: fire sear#2 due 20:00:00",
    "20:00:00 captain: serve starter soup#2 scallops#2",
  ]
}

test "if the speeches end sooner after all, nothing is wasted" {
  var evening = Evening {}
  _ = evening.run_until("18:58")
  evening.say("delay starter 1h")
  _ = evening.run_until("19:03")
  evening.say("delay starter 19:00")
  expect evening.run_until("19:03")
    == ["19:03:00 captain: serve starter soup#1 scallops#1", "19:03:00 captain: plan main 19:43:00"]
}

test "a length is added to the course's latest time, which an earlier course may have moved" {
  var evening = Evening {}
  for line in ["delay starter 20m", "delay main 10m", "delay main 5s"] { evening.say(line) }
  expect evening.run_until("18:00")[1] == "18:00:00 captain: plan main 20:10:05"
}

test "a further length counts from when the room was to be ready, and not from a remake" {
  var evening = Evening {}
  _ = evening.run_until("18:57")
  evening.say("delay starter 5m")
  expect evening.run_until("18:58") == [
    "18:57:00 captain: plan starter 19:19:01",
    "18:57:00 captain: plan main 19:59:01",
    "18:57:00 chef: risk scallops#1 until 19:04:00",
    "18:57:00 captain: hurry starter by 19:04:00 answer by 19:04:00",
  ]

  evening.say("delay starter 2m")
  expect evening.run_until("18:58") == ["18:58:00 captain: plan starter 19:19:01"]

  // The room's time, 19:07, has passed by now.
  _ = evening.run_until("19:10")
  evening.say("delay starter 10m")
  expect evening.run_until("19:10") == ["19:10:00 captain: plan starter 19:20:00"]
  expect evening.run_until("19:20").last() == "19:20:00 captain: serve starter soup#1 scallops#2"
}

test "a delay that makes no sense is refused" {
  var evening = Evening {}
  _ = evening.run_until("19:00")
  expect evening.say("delay starter 5m") fails Refusal.already_served
  expect evening.say("delay cake 5m") fails Refusal.no_such_course
  expect evening.say("delay main 7:50") fails Refusal.too_early
  expect evening.say("delay main {each("-5m", "5", "")}") fails Refusal.not_understood
  expect evening.run_until("19:05").is_empty()
}

test "a delay of thousands of years only delays" {
  var evening = Evening {}
  _ = evening.run_until("18:15")
  for _ in 0..3 { evening.say("delay starter 30000y") }
  expect evening.run_until("19:00").all(line => line.contains("captain: plan"))
}
