// Stations that owe a reply: `repeat`, `check` and `stalled`.
import ../caller { Caller }
import ../fixtures { at, read_menu, wedding_json }
import ./evening { Evening, without_nagging }

test "a call is repeated under the same ticket until it's acknowledged" {
  var evening = Evening { ignored: ["stock#1"] }
  _ = evening.run_until("18:15")
  expect evening.run_until("18:16:10") == [
    "18:15:30 stove: repeat stock#1 due 18:45:30",
    "18:16:00 stove: repeat stock#1 due 18:46:00",
    "18:16:00 captain: plan starter 19:01:00",
    "18:16:00 captain: plan main 19:41:00",
  ]

  for _ in 0..3 { evening.say("ack stock#1") }
  expect evening.run_until("18:45:59").is_empty()
}

test "done also stands for a lost acknowledgment" {
  var evening = Evening { ignored: ["stock#1"] }
  _ = evening.run_until("18:15")
  evening.say("done stock#1")
  expect evening.run_until("18:44").is_empty()
}

test "an answer for an old batch doesn't stop the remake's call from being repeated" {
  var evening = Evening { ignored: ["shuck#2"] }
  _ = evening.run_until("18:55:30")
  evening.say("done sear#1")
  expect evening.run_until("18:59:40").has("18:59:31 larder: fire shuck#2 due 19:09:31")
  evening.say(each("ack shuck#1", "done shuck#1"))
  expect evening.run_until("19:00:01") == ["19:00:01 larder: repeat shuck#2 due 19:10:01"]
}

test "a station is asked about overdue work until it's done" {
  var evening = Evening { ignored: ["blanch#1"] }
  _ = evening.run_until("19:37")
  evening.say("ack blanch#1")
  expect evening.run_until("19:40:40") == ["19:40:30 stove: check blanch#1"]
  evening.say("ack blanch#1")
  expect evening.run_until("19:41")
    == ["19:41:00 stove: check blanch#1", "19:41:00 captain: plan main 19:41:00"]
  evening.say("done blanch#1")
  expect evening.run_until("19:45") == ["19:41:00 captain: serve main beef#1 greens#1"]
}

test "asking after overdue work doesn't move its due time" {
  var evening = Evening { ignored: ["blanch#1"] }
  _ = evening.run_until("19:37")
  evening.say("ack blanch#1")
  expect evening.run_until("19:41").has("19:40:30 stove: check blanch#1")
  expect evening.caller.handover(at("19:41"))
    .has("19:41:00 chef: cooking blanch#1 at stove due 19:40:00")
}

test "the chef is told once of a silent station, and no remake is cooked until it answers" {
  var evening = Evening { ignored: ["sear#1"] }
  _ = evening.run_until("18:55")
  calls = evening.run_until("21:00")
  expect calls.has("21:00:00 grill: repeat sear#1 due 21:05:00")

  // The soup was on already, so it spoils. Its second batch waits for the grill.
  expect without_nagging(calls) == [
    "18:56:30 chef: stalled sear#1 at grill",
    "19:15:30 chef: risk soup#1 until 19:20:00",
    "19:15:30 chef: risk scallops#1 until 19:24:30",
    "19:20:01 chef: remake soup#2",
  ]

  // These scallops won't outlast a new soup, so the soup is timed for their remake.
  evening.say("done sear#1")
  expect without_nagging(evening.run_until("21:20")) == [
    "21:04:01 chef: remake scallops#2",
    "21:04:01 stove: fire simmer#2 due 21:19:01",
    "21:04:01 larder: fire shuck#2 due 21:14:01",
    "21:14:01 grill: fire sear#2 due 21:19:01",
    "21:19:01 captain: serve starter soup#2 scallops#2",
  ]
}

test "work that's long overdue stalls its course too" {
  var evening = Evening { ignored: ["carve#1"] }
  _ = evening.run_until("19:35")
  evening.say("ack carve#1")
  expect without_nagging(evening.run_until("21:00")) == [
    "19:37:00 stove: fire blanch#1 due 19:40:00",
    "19:41:30 chef: stalled carve#1 at pass",
    "19:45:01 chef: remake greens#2",
  ]

  evening.say("done carve#1")
  expect without_nagging(evening.run_until("21:03")) == [
    "21:00:00 stove: fire blanch#2 due 21:03:00",
    "21:03:00 captain: serve main beef#1 greens#2",
  ]
}

test "a stall in a later course doesn't hold up an earlier one" {
  var evening = Evening {
    caller: Caller.new(read_menu(wedding_json.replace("25m", "2h")), 30s),
    now: 17h,
    ignored: ["roast#1"],
  }

  expect evening.run_until("19:00").has("19:00:00 captain: serve starter soup#1 scallops#1")
}
