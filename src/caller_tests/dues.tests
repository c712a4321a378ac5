// A station's `due`, and what it moves.
import ../messages { Refusal }
import ./evening { Evening, without_nagging, without_plans }

test "work that will be late moves the rest of its course, and nothing is wasted" {
  var evening = Evening { really_takes: Map.of_pairs([("simmer", 20m)]) }
  _ = evening.run_until("18:50")
  evening.say(each("due simmer#1 19:05", "due simmer#1 15m"))
  expect evening.run_until("19:05") == [
    "18:50:00 captain: plan starter 19:05:00",
    "18:50:00 captain: plan main 19:45:00",
    "19:00:00 grill: fire sear#1 due 19:05:00",
    "19:05:00 captain: serve starter soup#1 scallops#1",
  ]
}

test "the latest due counts, even if it's earlier, and an ack doesn't undo it" {
  var evening = Evening { ignored: ["stock#1"] }
  _ = evening.run_until("18:15")
  evening.say("due stock#1 19:00")
  expect evening.run_until("18:20")
    == ["18:15:00 captain: plan starter 19:15:00", "18:15:00 captain: plan main 19:55:00"]

  for line in ["due stock#1 10m", "ack stock#1"] { evening.say(line) }
  expect evening.run_until("18:30:30") == [
    "18:20:00 captain: plan starter 19:00:00",
    "18:20:00 captain: plan main 19:40:00",
    "18:30:30 stove: check stock#1",
  ]
}

test "a due ends a stall, and the checks start afresh" {
  var evening = Evening { ignored: ["simmer#1"] }
  _ = evening.run_until("18:45")
  expect without_nagging(evening.run_until("19:20")).last()
    == "18:46:30 chef: stalled simmer#1 at stove"

  evening.say("due simmer#1 5m")
  expect without_plans(evening.run_until("19:26:30")) == [
    "19:20:00 grill: fire sear#1 due 19:25:00",
    "19:25:30 stove: check simmer#1",
    "19:26:00 stove: check simmer#1",
    "19:26:30 stove: check simmer#1",
    "19:26:30 chef: stalled simmer#1 at stove",
  ]
}

test "a due can give the present time, and one that's refused is no answer" {
  var evening = Evening { ignored: ["stock#1"] }
  _ = evening.run_until("18:15:10")
  expect evening.say("due stock#1 {each("18:15:09", "18:15", "6:50")}") fails Refusal.time_passed
  expect evening.say("due stock#1 {each("", "0s", "-5m", "5")}") fails Refusal.not_understood
  expect evening.say("due {each("stock#2", "sear#1")} 5m") fails Refusal.no_such_ticket
  expect evening.run_until("18:15:30") == ["18:15:30 stove: repeat stock#1 due 18:45:30"]

  evening.say("due stock#1 18:15:30")
  expect evening.run_until("18:16") == ["18:16:00 stove: check stock#1"]
}

test "a due for a finished task or an older batch changes nothing" {
  var evening = Evening {}
  _ = evening.run_until("18:55:30")
  evening.say("done sear#1")
  _ = evening.run_until("19:00")
  before = copy evening.caller.board.stages
  evening.say("due {each("stock#1", "shuck#1", "sear#1")} 1h")
  expect evening.caller.board.stages == before and evening.run_until("19:05").is_empty()
}

test "a due of thousands of years can be taken back" {
  var evening = Evening {}
  _ = evening.run_until("18:50")
  evening.say("due simmer#1 {each("30000y", "36533y")}")
  expect evening.run_until("18:51").all(line => line.contains("captain: plan"))
  evening.say("due simmer#1 19:00")
  expect evening.run_until("19:00").last() == "19:00:00 captain: serve starter soup#1 scallops#1"
}
