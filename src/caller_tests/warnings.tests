// What the chef is told of food that won't last: `risk` and `safe`.
import ./evening { Evening, warnings_in }

// Returns at 18:57, when the chef has been told that the scallops only keep until 19:04.
fn scallops_at_risk() -> Evening {
  var evening = Evening { ignored: ["simmer#1", "sear#1"] }
  _ = evening.run_until("18:45")
  evening.say("ack simmer#1")
  _ = evening.run_until("18:55")
  evening.say("ack sear#1")
  _ = evening.run_until("18:57")
  evening.say("due simmer#1 19:05")
  expect warnings_in(evening.run_until("18:57"))
    == ["18:57:00 chef: risk scallops#1 until 19:04:00"]
  evening
}

test "the chef is warned of a dish that won't last, and again if it will spoil sooner" {
  var evening = Evening { really_takes: Map.of_pairs([("simmer", 20m)]), ignored: ["sear#1"] }
  _ = evening.run_until("18:55")
  evening.say("ack sear#1")
  _ = evening.run_until("18:57")
  evening.say("due simmer#1 8m")
  expect evening.run_until("18:59:30") == [
    "18:57:00 captain: plan starter 19:19:01",
    "18:57:00 captain: plan main 19:59:01",
    "18:57:00 chef: risk scallops#1 until 19:04:00",
  ]

  evening.say("done sear#1")
  expect evening.run_until("19:18:31") == [
    "18:59:30 chef: risk scallops#1 until 19:03:30",
    "19:03:31 chef: remake scallops#2",
    "19:03:31 captain: plan starter 19:18:31",
    "19:03:31 larder: fire shuck#2 due 19:13:31",
    "19:13:31 grill: fire sear#2 due 19:18:31",
    "19:18:31 captain: serve starter soup#1 scallops#2",
  ]
}

test "a limit that moves is given again only if it's earlier than the time last given" {
  var evening = scallops_at_risk()
  for time in ["19:00:30", "19:00:10", "19:00"] {
    evening.say("due sear#1 {time}")
    expect warnings_in(evening.run_until("18:58")).is_empty()
  }

  evening.say("due sear#1 18:59:59")
  expect warnings_in(evening.run_until("18:58"))
    == ["18:58:00 chef: risk scallops#1 until 19:03:59"]
}

test "overdue work makes its dish safe, which can then be at risk again" {
  var evening = scallops_at_risk()
  expect warnings_in(evening.run_until("19:02")) == ["19:01:00 chef: safe scallops#1"]
  evening.say("due simmer#1 19:10")
  expect warnings_in(evening.run_until("19:03"))
    == ["19:02:00 chef: risk scallops#1 until 19:06:00"]
}

test "a batch that's served isn't called safe" {
  var evening = scallops_at_risk()
  _ = evening.run_until("19:00")
  for line in ["done sear#1", "done simmer#1"] { evening.say(line) }
  expect evening.run_until("19:05")
    == ["19:00:00 captain: serve starter soup#1 scallops#1", "19:00:00 captain: plan main 19:40:00"]
}
