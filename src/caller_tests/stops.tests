// A stop's report, which the chef takes over from.
import ../fixtures { at }
import ./evening { Evening }

test "a handover lists what's finished, cooking, unanswered, holding and spoiled" {
  var evening = Evening { ignored: ["sear#1"] }
  _ = evening.run_until("18:55")
  expect evening.caller.handover(at("18:55")) == [
    "18:55:00 chef: stopped before starter main",
    "18:55:00 chef: finished stock#1 at stove",
    "18:55:00 chef: cooking simmer#1 at stove due 19:00:00",
    "18:55:00 chef: finished shuck#1 at larder",
    "18:55:00 chef: unanswered sear#1 at grill",
  ]

  _ = evening.run_until("19:00")
  expect evening.caller.handover(at("19:20")).last()
    == "19:20:00 chef: holding soup#1 until 19:20:00"
  expect evening.caller.handover(at("19:20:01")).last() == "19:20:01 chef: spoiled soup#1"
}

test "a handover leaves out what has been served" {
  var evening = Evening {}
  _ = evening.run_until("19:10")
  expect evening.caller.handover(at("19:10"))
    == ["19:10:00 chef: stopped before main", "19:10:00 chef: cooking roast#1 at oven due 19:35:00"]
}

test "a handover names a remade dish by its new batch" {
  var evening = Evening {}
  _ = evening.run_until("18:55:30")
  evening.say("done sear#1")
  _ = evening.run_until("19:14")
  evening.say("delay starter 1m")
  _ = evening.run_until("19:15")
  expect evening.caller.handover(at("19:15")).last()
    == "19:15:00 chef: holding scallops#2 until 19:18:31"
  expect evening.caller.handover(at("19:19")).last() == "19:19:00 chef: spoiled scallops#2"
}

test "a stop just after a scrap lists the batch as spoiled, and the work that's still going on" {
  var evening = Evening {}
  _ = evening.run_until("18:56")
  evening.say("scrap scallops#1")
  expect evening.caller.handover(at("18:56")) == [
    "18:56:00 chef: stopped before starter main",
    "18:56:00 chef: finished stock#1 at stove",
    "18:56:00 chef: cooking simmer#1 at stove due 19:00:00",
    "18:56:00 chef: finished shuck#1 at larder",
    "18:56:00 chef: cooking sear#1 at grill due 19:00:00",
    "18:56:00 chef: spoiled scallops#1",
  ]

  _ = evening.run_until("18:56")
  expect evening.caller.handover(at("18:56"))[3..]
    == ["18:56:00 chef: cooking shuck#2 at larder due 19:06:00"]
}

test "scrapped tasks are listed in the order of their scraps, and batches in that of the menu" {
  var evening = Evening {}
  _ = evening.run_until("18:50")
  for line in ["scrap scallops#1", "scrap soup#1"] { evening.say(line) }
  expect evening.caller.handover(at("18:50"))[2..] == [
    "18:50:00 chef: cooking shuck#1 at larder due 18:55:00",
    "18:50:00 chef: cooking simmer#1 at stove due 19:00:00",
    "18:50:00 chef: spoiled soup#1",
    "18:50:00 chef: spoiled scallops#1",
  ]
}
