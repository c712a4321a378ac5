import ./fixtures {
  at, fish_and_chips_json, one_course_json, one_task_dish, read_menu, wedding_json,
  wedding_with_beef,
}
import ./caller_tests/evening { Evening, warnings_in, without_nagging, without_plans }

test "a dish that's done too soon is remade once, and its course waits for it" {
  var evening = Evening {}
  _ = evening.run_until("18:55:30")
  evening.say("done sear#1")
  expect evening.run_until("19:15") == [
    "18:55:30 captain: plan starter 19:14:31",
    "18:55:30 captain: plan main 19:54:31",
    "18:55:30 chef: risk scallops#1 until 18:59:30",
    "18:59:31 chef: remake scallops#2",
    "18:59:31 captain: plan starter 19:14:31",
    "18:59:31 larder: fire shuck#2 due 19:09:31",
    "19:09:31 grill: fire sear#2 due 19:14:31",
    "19:14:31 captain: serve starter soup#1 scallops#2",
  ]
}

test "a handover lists what's finished, cooking, unanswered, holding and spoiled" {
  var evening = Evening { ignored: ["sear#1"] }
  _ = evening.run_until("18:55")
  expect evening.caller.handover(at("18:55")) == [
    "18:55:00 chef: stopped before starter main",
    "18:55:00 chef: finished stock#1 at stove",
    "18:55:00 chef: cooking simmer#1 at stove due 19:00:00",
    "18:55:00 chef: finished shuck#1 at larder",
    "18:55:00 chef: unanswered sear#1 at grill",
  ]

  _ = evening.run_until("19:00")
  expect evening.caller.handover(at("19:20")).last()
    == "19:20:00 chef: holding soup#1 until 19:20:00"
  expect evening.caller.handover(at("19:20:01")).last() == "19:20:01 chef: spoiled soup#1"
}

test "a handover leaves out what has been served" {
  var evening = Evening {}
  _ = evening.run_until("19:10")
  expect evening.caller.handover(at("19:10"))
    == ["19:10:00 chef: stopped before main", "19:10:00 chef: cooking roast#1 at oven due 19:35:00"]
}

test "a late report can say when the dish was really done" {
  var evening = Evening { ignored: ["blanch#1"] }
  _ = evening.run_until("19:46")
  expect evening.say("done blanch#1 19:47") fails Refusal.not_yet
  evening.say("done blanch#1 19:40")
  expect without_nagging(evening.run_until("19:49")) == [
    "19:46:00 chef: remake greens#2",
    "19:46:00 stove: fire blanch#2 due 19:49:00",
    "19:49:00 captain: serve main beef#1 greens#2",
  ]
}

test "a report can give the present time, but not a second more" {
  var evening = Evening { ignored: ["blanch#1"] }
  _ = evening.run_until("19:40")
  expect evening.say("done blanch#1 19:40:01") fails Refusal.not_yet
  evening.say("done blanch#1 19:40")
  expect evening.run_until("19:40") == ["19:40:00 captain: serve main beef#1 greens#1"]
}

test "a handover names a remade dish by its new batch" {
  var evening = Evening {}
  _ = evening.run_until("18:55:30")
  evening.say("done sear#1")
  _ = evening.run_until("19:14")
  evening.say("delay starter 1m")
  _ = evening.run_until("19:15")
  expect evening.caller.handover(at("19:15")).last()
    == "19:15:00 chef: holding scallops#2 until 19:18:31"
  expect evening.caller.handover(at("19:19")).last() == "19:19:00 chef: spoiled scallops#2"
}

test "a report from before its ticket was fired is refused, and spoils nothing" {
  var evening = Evening { ignored: ["blanch#1"] }
  _ = evening.run_until("19:37")
  evening.say("ack blanch#1")
  _ = evening.run_until("19:40")
  expect evening.say("done blanch#1 {each("7:40", "00:10", "19:36:59")}") fails Refusal.before_fired
  expect evening.run_until("19:40:30") == ["19:40:30 stove: check blanch#1"]
  evening.say("done blanch#1 19:37")
  expect evening.run_until("19:41") == ["19:40:30 captain: serve main beef#1 greens#1"]
}

test "a report can give the minute in which its ticket was first fired" {
  var evening = Evening { ignored: ["stock#1"], now: at("18:15:40") }
  expect evening.run_until("18:16:10").has("18:16:10 stove: repeat stock#1 due 18:46:10")
  expect evening.say("done stock#1 18:14:59") fails Refusal.before_fired
  expect evening.say("done stock#1 18:15") succeeds
}

// The greens keep for 5m. The chef answers for the silent stove, which then gives the true time.
test "a dish isn't served once a second report shows that it's too old" {
  var evening = Evening { ignored: ["blanch#1"] }
  _ = evening.run_until("19:46")
  evening.say("done blanch#1")
  evening.say("done blanch#1 19:40")
  expect without_nagging(evening.run_until("19:49")) == [
    "19:46:00 chef: remake greens#2",
    "19:46:00 stove: fire blanch#2 due 19:49:00",
    "19:49:00 captain: serve main beef#1 greens#2",
  ]
}

test "a second report with an impossible time is refused too, and spoils nothing" {
  var evening = Evening { ignored: ["blanch#1"] }
  _ = evening.run_until("19:40")
  evening.say("done blanch#1")
  expect evening.say("done blanch#1 {each("7:40", "19:36:59")}") fails Refusal.before_fired
  expect evening.run_until("19:40") == ["19:40:00 captain: serve main beef#1 greens#1"]
}

// The menu gives the fish and the chips 15m each, and both hold for 3m.
fn fish_and_chips(bake_takes: Duration) -> Evening {
  Evening {
    caller: Caller.new(read_menu(fish_and_chips_json), 30s),
    now: at("18:40"),
    really_takes: Map.of_pairs([("bake", bake_takes)]),
  }
}

test "a course goes out although the oven is always slower than the menu says" {
  var evening = fish_and_chips(bake_takes: 20m)
  expect without_nagging(evening.run_until("20:00")) == [
    "18:45:00 oven: fire bake#1 due 19:00:00",
    "18:45:00 fryer: fire fry#1 due 19:00:00",
    "19:01:30 chef: stalled bake#1 at oven",
    "19:03:01 chef: remake chips#2",
    "19:03:01 chef: risk fish#1 until 19:06:01",
    "19:08:01 chef: remake fish#2",
    "19:08:01 oven: fire bake#2 due 19:23:01",
    "19:08:01 fryer: fire fry#2 due 19:23:01",
    "19:24:31 chef: stalled bake#2 at oven",
    "19:26:02 chef: remake chips#3",
    "19:26:02 chef: risk fish#2 until 19:29:02",
    "19:31:02 chef: remake fish#3",
    "19:31:02 oven: fire bake#3 due 19:51:02",
    "19:36:02 fryer: fire fry#3 due 19:51:02",
    "19:51:02 captain: serve main fish#3 chips#3",
  ]
}

test "a course goes out although the oven is always quicker than the menu says" {
  var evening = fish_and_chips(bake_takes: 11m)
  expect without_nagging(evening.run_until("20:00")) == [
    "18:45:00 oven: fire bake#1 due 19:00:00",
    "18:45:00 fryer: fire fry#1 due 19:00:00",
    "18:56:00 chef: risk fish#1 until 18:59:00",
    "18:56:00 chef: risk chips#1 until 19:03:00",
    "18:59:01 chef: remake fish#2",
    "19:03:01 chef: remake chips#2",
    "19:03:01 oven: fire bake#2 due 19:18:01",
    "19:03:01 fryer: fire fry#2 due 19:18:01",
    "19:14:01 chef: risk fish#2 until 19:17:01",
    "19:14:01 chef: risk chips#2 until 19:21:01",
    "19:17:02 chef: remake fish#3",
    "19:21:02 chef: remake chips#3",
    "19:21:02 fryer: fire fry#3 due 19:36:02",
    "19:25:02 oven: fire bake#3 due 19:36:02",
    "19:36:02 captain: serve main fish#3 chips#3",
  ]
}

// Plays the oven from 19:03:01, when bake#2 is fired, and returns the length that bake#3 is given.
fn third_bake(replies: [(Str, Str)]) -> Duration {
  var evening = Evening { ..fish_and_chips(bake_takes: 11m), ignored: ["bake#2"] }
  for (time, line) in replies {
    _ = evening.run_until(time)
    evening.say(line)
  }

  call = evening.run_until("20:00").first_where(line => line.contains("fire bake#3"))
    else panic("the fish is remade")
  words = call.words().list()
  at(words[5]) - at(words[0])
}

// The call is repeated every 30s until it's answered, and overdue work is checked on.
test third_bake {
  [("19:03:01", "ack bake#2"), ("19:10:01", "done bake#2")]           => 7m
  [("19:04:10", "ack bake#2"), ("19:10:01", "done bake#2")]           => 6m
  [("19:04:10", "due bake#2 1h"), ("19:10:01", "done bake#2")]        => 6m
  [("19:10:01", "done bake#2"), ("19:10:01", "ack bake#2")]           => 7m
  [("19:03:01", "ack bake#2"), ("19:25:01", "done bake#2")]           => 22m
  [("19:10:01", "done bake#2"), ("19:11:00", "done bake#2 19:09:01")] => 6m
  [("19:03:20", "done bake#2 19:03")]                                 => 1s
}

// Returns at 19:00:40, when the souffle is due and hasn't been reported yet.
fn souffle_due(holds: Str) -> Evening {
  souffle = one_task_dish("souffle", holds, "bake", "oven", takes: "1m")
  var evening = Evening {
    caller: Caller.new(read_menu(one_course_json("dessert", "19:00", [souffle])), 30s),
    now: at("18:59:40"),
    ignored: ["bake#1"],
  }

  _ = evening.run_until("18:59:40")
  evening.say("ack bake#1")
  _ = evening.run_until("19:00:40")
  evening
}

test "a done has to give seconds if its dish holds less than 2m" {
  var evening = souffle_due(holds: each("30s", "119s")), reason = ""
  evening.say("done bake#1 19:00") catch refusal { reason = "{refusal.message}" }
  expect evening.run_until("19:00:40").is_empty() and reason.contains("seconds")
  evening.say("done bake#1 19:00:40")
  expect evening.run_until("19:00:40") == ["19:00:40 captain: serve dessert souffle#1"]
}

test "a done needs no seconds if its dish holds 2m" {
  var evening = souffle_due(holds: "2m")
  evening.say("done bake#1 19:00")
  expect evening.run_until("19:00:40") == ["19:00:40 captain: serve dessert souffle#1"]
}

test "a second report needs no seconds, and means the start of its minute" {
  var evening = souffle_due(holds: "30s")
  for line in ["done bake#1", "done bake#1 19:00"] { evening.say(line) }
  expect evening.run_until("19:00:40").has("19:00:40 chef: remake souffle#2")
  expect evening.say("done bake#1 19:00") succeeds
}

test "two dishes don't spoil in turn for want of seconds" {
  dessert = one_course_json("dessert", "19:00", [
    one_task_dish("souffle", holds: "90s", "bake", "oven", takes: "3m"),
    one_task_dish("crepe", holds: "90s", "fry", "oven", takes: "2m"),
  ])
  var evening = Evening {
    caller: Caller.new(read_menu(dessert), 30s),
    now: at("18:57"),
    really_takes: Map.of_pairs([("bake", 1m), ("fry", 1m)]),
    omits_seconds: true,
  }

  expect evening.run_until("19:15").last() == "19:03:02 captain: serve dessert souffle#3 crepe#1"
}

test "of the lines that waited more than 5 seconds, only a done with no time is refused" {
  var evening = Evening { ignored: ["stock#1"] }
  _ = evening.run_until("18:15:20")
  expect evening.caller.hear(
    "done stock#1",
    evening.now,
    waited: 5001ms,
  ) fails Refusal.waited_too_long
  expect evening.caller.hear("done stock#1", evening.now, waited: 5s) succeeds
  line = each("ack stock#1", "due stock#1 5m", "done stock#1 18:15:10", "delay starter 1m")
  expect evening.caller.hear(line, evening.now, waited: 1h) succeeds
}

test "work that will be late moves the rest of its course, and nothing is wasted" {
  var evening = Evening { really_takes: Map.of_pairs([("simmer", 20m)]) }
  _ = evening.run_until("18:50")
  evening.say(each("due simmer#1 19:05", "due simmer#1 15m"))
  expect evening.run_until("19:05") == [
    "18:50:00 captain: plan starter 19:05:00",
    "18:50:00 captain: plan main 19:45:00",
    "19:00:00 grill: fire sear#1 due 19:05:00",
    "19:05:00 captain: serve starter soup#1 scallops#1",
  ]
}

test "the latest due counts, even if it's earlier, and an ack doesn't undo it" {
  var evening = Evening { ignored: ["stock#1"] }
  _ = evening.run_until("18:15")
  evening.say("due stock#1 19:00")
  expect evening.run_until("18:20")
    == ["18:15:00 captain: plan starter 19:15:00", "18:15:00 captain: plan main 19:55:00"]

  for line in ["due stock#1 10m", "ack stock#1"] { evening.say(line) }
  expect evening.run_until("18:30:30") == [
    "18:20:00 captain: plan starter 19:00:00",
    "18:20:00 captain: plan main 19:40:00",
    "18:30:30 stove: check stock#1",
  ]
}

test "a due ends a stall, and the checks start afresh" {
  var evening = Evening { ignored: ["simmer#1"] }
  _ = evening.run_until("18:45")
  expect without_nagging(evening.run_until("19:20")).last()
    == "18:46:30 chef: stalled simmer#1 at stove"

  evening.say("due simmer#1 5m")
  expect without_plans(evening.run_until("19:26:30")) == [
    "19:20:00 grill: fire sear#1 due 19:25:00",
    "19:25:30 stove: check simmer#1",
    "19:26:00 stove: check simmer#1",
    "19:26:30 stove: check simmer#1",
    "19:26:30 chef: stalled simmer#1 at stove",
  ]
}

test "a due can give the present time, and one that's refused is no answer" {
  var evening = Evening { ignored: ["stock#1"] }
  _ = evening.run_until("18:15:10")
  expect evening.say("due stock#1 {each("18:15:09", "18:15", "6:50")}") fails Refusal.time_passed
  expect evening.say("due stock#1 {each("", "0s", "-5m", "5")}") fails Refusal.not_understood
  expect evening.say("due {each("stock#2", "sear#1")} 5m") fails Refusal.no_such_ticket
  expect evening.run_until("18:15:30") == ["18:15:30 stove: repeat stock#1 due 18:45:30"]

  evening.say("due stock#1 18:15:30")
  expect evening.run_until("18:16") == ["18:16:00 stove: check stock#1"]
}

test "a due for a finished task or an older batch changes nothing" {
  var evening = Evening {}
  _ = evening.run_until("18:55:30")
  evening.say("done sear#1")
  _ = evening.run_until("19:00")
  before = copy evening.caller.board.stages
  evening.say("due {each("stock#1", "shuck#1", "sear#1")} 1h")
  expect evening.caller.board.stages == before and evening.run_until("19:05").is_empty()
}

test "a due of thousands of years can be taken back" {
  var evening = Evening {}
  _ = evening.run_until("18:50")
  evening.say("due simmer#1 {each("30000y", "36533y")}")
  expect evening.run_until("18:51").all(line => line.contains("captain: plan"))
  evening.say("due simmer#1 19:00")
  expect evening.run_until("19:00").last() == "19:00:00 captain: serve starter soup#1 scallops#1"
}

test "a scrap calls off its batch once, and the course is retimed around the next" {
  var evening = Evening { ignored: ["sear#1"] }
  _ = evening.run_until("18:55")
  evening.say("ack sear#1")
  _ = evening.run_until("18:58")
  evening.say("delay starter 5m")
  _ = evening.run_until("18:59")
  evening.say("scrap scallops#1")
  expect evening.run_until("18:59:10") == [
    "18:59:00 grill: cancel sear#1",
    "18:59:00 chef: remake scallops#2",
    "18:59:00 captain: plan starter 19:14:00",
    "18:59:00 captain: plan main 19:54:00",
    "18:59:00 larder: fire shuck#2 due 19:09:00",
  ]

  evening.say("scrap scallops#1")
  expect evening.run_until("19:00").is_empty()
  evening.say("done sear#1")
  expect evening.run_until("19:14") == [
    "19:09:00 grill: fire sear#2 due 19:14:00",
    "19:14:00 captain: serve starter soup#1 scallops#2",
  ]
}

test "a batch that's scrapped just as it's due out, or as it spoils, gets one remake" {
  var evening = Evening {}
  (room_ready, last_look) = each(("19:02", "19:01:59"), ("19:05", "19:04"))
  _ = evening.run_until("18:59")
  evening.say("delay starter {room_ready}")
  _ = evening.run_until(last_look)
  evening.now += 1s
  for _ in 0..2 { evening.say("scrap scallops#1") }
  expect without_nagging(evening.run_until("19:20")).map(line => copy line[9..].cut_text(" due").0)
    == [
      "chef: remake scallops#2",
      "larder: fire shuck#2",
      "grill: fire sear#2",
      "captain: serve starter soup#1 scallops#2",
    ]
}

test "lines that are heard just behind a scrap go by the new batch" {
  var evening = Evening {}
  _ = evening.run_until("18:56")
  for line in ["scrap scallops#1", "done sear#1", "delay starter 1m"] { evening.say(line) }
  expect evening.say("scrap scallops#2") fails Refusal.not_started
  expect evening.run_until("18:56") == [
    "18:56:00 grill: cancel sear#1",
    "18:56:00 chef: remake scallops#2",
    "18:56:00 captain: plan starter 19:12:00",
    "18:56:00 captain: plan main 19:52:00",
  ]
}

test "a scrap ends its batch's stall, and repeats no prep" {
  var evening = Evening { ignored: ["simmer#1"] }
  _ = evening.run_until("19:20")
  evening.say("scrap soup#1")
  expect without_plans(evening.run_until("19:35")) == [
    "19:20:00 stove: cancel simmer#1",
    "19:20:00 chef: remake soup#2",
    "19:20:00 stove: fire simmer#2 due 19:35:00",
    "19:30:00 grill: fire sear#1 due 19:35:00",
    "19:35:00 captain: serve starter soup#2 scallops#1",
  ]
}

test "a ticket that a scrap kept from being fired can't be answered" {
  var evening = Evening {}
  _ = evening.run_until("18:50")
  evening.say("scrap scallops#1")
  _ = evening.run_until(each("18:50", "19:01"))
  expect evening.say(
    each("ack sear#1", "due sear#1 5m", "done sear#1", "undo sear#1")
  ) fails Refusal.no_such_ticket
  expect evening.say("due shuck#1 5m") succeeds
}

test "a scrap that makes no sense is refused" {
  var evening = Evening {}
  _ = evening.run_until("18:45")
  expect evening.say("scrap {each("cake#1", "shuck#1", "stock#1")}") fails Refusal.no_such_dish
  expect evening.say("scrap {each("soup#0", "soup#2", "beef#1")}") fails Refusal.not_started
  expect evening.say("scrap {each("", "soup", "soup#", "soup#1 now")}") fails Refusal.not_understood

  evening.say("scrap soup#1")
  _ = evening.run_until("19:00")
  expect evening.say("scrap soup#{each(1, 2)}") fails Refusal.already_served
}

test "a stop just after a scrap lists the batch as spoiled, and the work that's still going on" {
  var evening = Evening {}
  _ = evening.run_until("18:56")
  evening.say("scrap scallops#1")
  expect evening.caller.handover(at("18:56")) == [
    "18:56:00 chef: stopped before starter main",
    "18:56:00 chef: finished stock#1 at stove",
    "18:56:00 chef: cooking simmer#1 at stove due 19:00:00",
    "18:56:00 chef: finished shuck#1 at larder",
    "18:56:00 chef: cooking sear#1 at grill due 19:00:00",
    "18:56:00 chef: spoiled scallops#1",
  ]

  _ = evening.run_until("18:56")
  expect evening.caller.handover(at("18:56"))[3..]
    == ["18:56:00 chef: cooking shuck#2 at larder due 19:06:00"]
}

test "a scrap counts as a batch, and a task that wasn't done in it keeps its length" {
  var evening = Evening { really_takes: Map.of_pairs([("shuck", 7m)]) }
  _ = evening.run_until("18:56")
  evening.say("scrap scallops#1")
  expect evening.run_until("19:07").has("18:56:00 larder: fire shuck#2 due 19:06:00")
  for line in ["due sear#2 1h", "scrap scallops#2"] { evening.say(line) }
  expect evening.run_until("19:08").has("19:07:00 larder: fire shuck#3 due 19:14:00")
  evening.say("scrap scallops#3")
  expect evening.run_until("19:15").filter(line => line.contains("fire"))
    == ["19:08:00 larder: fire shuck#4 due 19:15:00", "19:15:00 grill: fire sear#4 due 19:20:00"]
}

test "the chef is warned of a dish that won't last, and again if it will spoil sooner" {
  var evening = Evening { really_takes: Map.of_pairs([("simmer", 20m)]), ignored: ["sear#1"] }
  _ = evening.run_until("18:55")
  evening.say("ack sear#1")
  _ = evening.run_until("18:57")
  evening.say("due simmer#1 8m")
  expect evening.run_until("18:59:30") == [
    "18:57:00 captain: plan starter 19:19:01",
    "18:57:00 captain: plan main 19:59:01",
    "18:57:00 chef: risk scallops#1 until 19:04:00",
  ]

  evening.say("done sear#1")
  expect evening.run_until("19:18:31") == [
    "18:59:30 chef: risk scallops#1 until 19:03:30",
    "19:03:31 chef: remake scallops#2",
    "19:03:31 captain: plan starter 19:18:31",
    "19:03:31 larder: fire shuck#2 due 19:13:31",
    "19:13:31 grill: fire sear#2 due 19:18:31",
    "19:18:31 captain: serve starter soup#1 scallops#2",
  ]
}

// Returns at 18:57, when the chef has been told that the scallops only keep until 19:04.
fn scallops_at_risk() -> Evening {
  var evening = Evening { ignored: ["simmer#1", "sear#1"] }
  _ = evening.run_until("18:45")
  evening.say("ack simmer#1")
  _ = evening.run_until("18:55")
  evening.say("ack sear#1")
  _ = evening.run_until("18:57")
  evening.say("due simmer#1 19:05")
  expect warnings_in(evening.run_until("18:57"))
    == ["18:57:00 chef: risk scallops#1 until 19:04:00"]
  evening
}

test "a limit that moves is given again only if it's earlier than the time last given" {
  var evening = scallops_at_risk()
  for time in ["19:00:30", "19:00:10", "19:00"] {
    evening.say("due sear#1 {time}")
    expect warnings_in(evening.run_until("18:58")).is_empty()
  }

  evening.say("due sear#1 18:59:59")
  expect warnings_in(evening.run_until("18:58"))
    == ["18:58:00 chef: risk scallops#1 until 19:03:59"]
}

test "overdue work makes its dish safe, which can then be at risk again" {
  var evening = scallops_at_risk()
  expect warnings_in(evening.run_until("19:02")) == ["19:01:00 chef: safe scallops#1"]
  evening.say("due simmer#1 19:10")
  expect warnings_in(evening.run_until("19:03"))
    == ["19:02:00 chef: risk scallops#1 until 19:06:00"]
}

test "a batch that's served isn't called safe" {
  var evening = scallops_at_risk()
  _ = evening.run_until("19:00")
  for line in ["done sear#1", "done simmer#1"] { evening.say(line) }
  expect evening.run_until("19:05")
    == ["19:00:00 captain: serve starter soup#1 scallops#1", "19:00:00 captain: plan main 19:40:00"]
}

test "the captain hears how soon a delayed course has to go out, and saves it" {
  var evening = Evening {}
  _ = evening.run_until("18:58")
  evening.say("delay starter 5m")
  expect evening.run_until("18:59") == [
    "18:58:00 captain: plan starter 19:19:01",
    "18:58:00 captain: plan main 19:59:01",
    "18:58:00 chef: risk scallops#1 until 19:04:00",
    "18:58:00 captain: hurry starter by 19:04:00 answer by 19:04:00",
  ]

  evening.say("delay starter 19:04")
  expect evening.run_until("19:04") == [
    "18:59:00 captain: plan starter 19:04:00",
    "18:59:00 captain: plan main 19:44:00",
    "18:59:00 chef: safe scallops#1",
    "19:04:00 captain: serve starter soup#1 scallops#1",
  ]
}

// Returns at 19:36, when the captain has put the beef at risk. The greens take 3m.
fn main_delayed() -> Evening {
  var evening = Evening {}
  _ = evening.run_until("19:36")
  evening.say("delay main 15m")
  expect evening.run_until("19:36").last()
    == "19:36:00 captain: hurry main by 19:50:00 answer by 19:47:00"
  evening
}

test "a hurry says when its answer is needed, and one in that second saves the dish" {
  var evening = main_delayed()
  expect evening.run_until("19:47").is_empty()
  evening.say("delay main 19:50")
  expect evening.run_until("19:50") == [
    "19:47:00 captain: plan main 19:50:00",
    "19:47:00 chef: safe beef#1",
    "19:47:00 stove: fire blanch#1 due 19:50:00",
    "19:50:00 captain: serve main beef#1 greens#1",
  ]
}

test "an answer to a hurry is too late a second after that" {
  var evening = main_delayed()
  _ = evening.run_until("19:47:01")
  evening.say("delay main 19:50")
  expect evening.run_until("19:51").has("19:50:01 chef: remake beef#2")
}

test "a hurry gives the course's earliest limit, even when the news is of another dish" {
  var evening = Evening {}
  _ = evening.run_until("18:58")
  evening.say("delay starter 5m")
  _ = evening.run_until("18:58")
  evening.say("delay starter 20:00")
  expect warnings_in(evening.run_until("18:59")) == [
    "18:58:00 chef: risk soup#1 until 19:20:00",
    "18:58:00 captain: hurry starter by 19:04:00 answer by 19:04:00",
  ]
}

test "there's no hurry if the kitchen or the menu would keep the course too late anyway" {
  var evening = Evening {}
  _ = evening.run_until("18:55:30")
  (line, can_be_saved) = each(
    ("due simmer#1 19:04", true),
    ("due simmer#1 19:04:01", false),
    ("due sear#1 18:56", true),
    ("due sear#1 18:55:59", false),
  )
  evening.say(line)
  evening.say("delay starter 19:10")
  calls = evening.run_until("18:55:30")
  expect calls.any(call => call.contains("risk scallops#1"))
  expect calls.any(call => call.contains("hurry")) == can_be_saved
}

test "there's no hurry for a course that waits on an earlier one's delay" {
  menu = read_menu(wedding_json.replace("19:40", "19:01"))
  var evening = Evening { caller: Caller.new(menu, 30s) }
  _ = evening.run_until("18:59")
  for line in ["delay starter 19:06", "delay main 19:08"] { evening.say(line) }
  calls = evening.run_until("18:59")
  expect calls.has("18:59:00 chef: risk greens#1 until 19:06:00")
  expect calls.filter(line => line.contains("hurry"))
    == ["18:59:00 captain: hurry starter by 19:04:00 answer by 19:04:00"]
}

// Returns at 18:30, at a wedding whose beef is just a 2h roast, which keeps until 19:50.
fn long_roast() -> Evening {
  menu = wedding_with_beef(one_task_dish("beef", holds: "10m", "roast", "oven", takes: "2h"))
  var evening = Evening { caller: Caller.new(menu, 30s), now: at("17:30") }
  _ = evening.run_until("18:30")
  evening
}

test "a course whose delay would cost a later course's dish is hurried" {
  var evening = long_roast()
  evening.say("delay starter 11m")
  expect evening.run_until("18:31") == [
    "18:30:00 captain: plan starter 19:11:00",
    "18:30:00 captain: plan main 21:50:01",
    "18:30:00 chef: risk beef#1 until 19:50:00",
    "18:30:00 captain: hurry starter by 19:10:00 answer by 18:55:00",
  ]

  evening.say("delay starter 19:10")
  expect evening.run_until("19:50").filter(line => not line.contains("fire")) == [
    "18:31:00 captain: plan starter 19:10:00",
    "18:31:00 captain: plan main 19:50:00",
    "18:31:00 chef: safe beef#1",
    "19:10:00 captain: serve starter soup#1 scallops#1",
    "19:50:00 captain: serve main beef#1 greens#1",
  ]
}

test "an earlier course is only hurried if that alone would save the dish" {
  var evening = long_roast()
  (line, can_be_saved) = each(
    ("delay main 19:50", true),
    ("delay main 19:50:01", false),
    ("due stock#1 18:55", true),
    ("due stock#1 18:55:01", false),
    ("due roast#1 19:30", true),
    ("due roast#1 19:29:59", false),
  )
  for reply in [line, "delay starter 19:11"] { evening.say(reply) }
  calls = evening.run_until("18:30")
  expect calls.any(call => call.contains("risk beef#1"))
  expect calls.any(call => call.contains("hurry")) == can_be_saved
}

test "a delay that puts two courses' dishes at risk brings one hurry, in time for both" {
  var evening = long_roast()
  _ = evening.run_until("18:58")
  (roast_due, limit) = each(("19:32", "19:02:00"), ("19:40", "19:04:00"))
  for line in ["due roast#1 {roast_due}", "delay starter 19:11"] { evening.say(line) }
  expect warnings_in(evening.run_until("18:58"))[2..]
    == ["18:58:00 captain: hurry starter by {limit} answer by {limit}"]
}

// Returns at 18:55:30, when a stray `done` has put the scallops at risk.
fn stray_sear() -> Evening {
  var evening = Evening {}
  _ = evening.run_until("18:55:30")
  evening.say("done sear#1")
  expect evening.run_until("18:55:30") == [
    "18:55:30 captain: plan starter 19:14:31",
    "18:55:30 captain: plan main 19:54:31",
    "18:55:30 chef: risk scallops#1 until 18:59:30",
  ]
  evening
}

test "an undo of a stray done saves its dish, and the course goes out on time" {
  var evening = stray_sear()
  expect evening.run_until("18:56").is_empty()
  evening.say("undo sear#1")
  expect evening.run_until("18:56:10") == [
    "18:56:00 captain: plan starter 19:00:00",
    "18:56:00 captain: plan main 19:40:00",
    "18:56:00 chef: safe scallops#1",
  ]

  evening.say("undo sear#1")
  expect evening.run_until("19:01") == ["19:00:00 captain: serve starter soup#1 scallops#1"]
  expect evening.say("undo {each("sear#1", "stock#1")}") fails Refusal.already_served
}

test "a remake that has been ordered stands after an undo" {
  var evening = stray_sear()
  expect evening.run_until("18:59:45").has("18:59:31 chef: remake scallops#2")
  evening.say("undo sear#1")
  expect evening.run_until("19:15") == [
    "19:09:31 grill: fire sear#2 due 19:14:31",
    "19:14:31 captain: serve starter soup#1 scallops#2",
  ]
  expect evening.say("undo sear#1") fails Refusal.already_served
}

test "an undo that's heard before the remake is ordered still saves its dish" {
  var evening = stray_sear()
  evening.now = at("18:59:45")
  evening.caller.hear("undo sear#1", evening.now, waited: 4m)
  expect without_nagging(evening.run_until("19:00"))
    == ["18:59:45 chef: safe scallops#1", "19:00:00 captain: serve starter soup#1 scallops#1"]
}

test "an undo brings back the due time from before the done, and not one given since" {
  var evening = Evening { really_takes: Map.of_pairs([("simmer", 18m + 40s)]) }
  _ = evening.run_until("18:50")
  evening.say("due simmer#1 19:03")
  _ = evening.run_until("18:51")
  evening.say("done simmer#1")
  expect evening.run_until("18:52")
    == ["18:51:00 captain: plan starter 19:00:00", "18:51:00 captain: plan main 19:40:00"]

  evening.say(each("", "due simmer#1 19:10"))
  evening.say("undo simmer#1")
  expect evening.run_until("19:03:40") == [
    "18:52:00 captain: plan starter 19:03:00",
    "18:52:00 captain: plan main 19:43:00",
    "18:58:00 grill: fire sear#1 due 19:03:00",
    "19:03:30 stove: check simmer#1",
    "19:03:40 captain: serve starter soup#1 scallops#1",
  ]
}

test "work that was unanswered before its done is unanswered after an undo" {
  var evening = Evening { ignored: ["stock#1"] }
  _ = evening.run_until("18:15:10")
  evening.say("done stock#1")
  evening.say(each("", "ack stock#1", "done stock#1 18:15"))
  expect evening.run_until("18:15:40").is_empty()
  evening.say("undo stock#1")
  expect evening.run_until("18:15:50") == ["18:15:40 stove: repeat stock#1 due 18:45:40"]
  expect evening.caller.handover(evening.now)
    == ["18:15:50 chef: stopped before starter main", "18:15:50 chef: unanswered stock#1 at stove"]
}

test "the count toward a stall carries on after an undo, and the chef is told once" {
  var evening = Evening { ignored: ["stock#1"] }
  (done_at, told_after) = each(("18:16:10", 1), ("18:16:40", 0))
  _ = evening.run_until(done_at)
  evening.say("done stock#1")
  _ = evening.run_until("18:20")
  evening.say("undo stock#1")
  expect evening.run_until("18:20").count(line => line.contains("stalled")) == told_after
  expect without_plans(evening.run_until("18:21")) == [
    "18:20:30 stove: repeat stock#1 due 18:50:30",
    "18:21:00 stove: repeat stock#1 due 18:51:00",
  ]
}

test "after an undo, a course waits for the next done, and the holding limit counts from that" {
  var evening = Evening { ignored: ["sear#1"] }
  _ = evening.run_until("18:55")
  evening.say("ack sear#1")
  _ = evening.run_until("18:59")
  for line in ["done sear#1", "done sear#1 18:58", "undo sear#1"] { evening.say(line) }
  expect without_nagging(evening.run_until("19:01")).is_empty()
  evening.say("done sear#1")
  expect evening.caller.handover(evening.now).last()
    == "19:01:00 chef: holding scallops#1 until 19:05:00"
  expect evening.run_until("19:01") == ["19:01:00 captain: serve starter soup#1 scallops#1"]
}

test "a third batch is timed by the done that came after an undo" {
  stray = [("19:03:10", "done bake#2"), ("19:04:10", "undo bake#2")]
  done = [("19:10:01", "done bake#2")]
  expect third_bake([("19:03:01", "ack bake#2")] + stray + done) == 7m
  expect third_bake(stray + [("19:04:20", "ack bake#2")] + done) == 5m + 51s
}

test "what needs a task waits for it again after an undo" {
  var evening = Evening { really_takes: Map.of_pairs([("shuck", 11m)]) }
  _ = evening.run_until("18:50")
  for line in ["done shuck#1", "undo shuck#1"] { evening.say(line) }
  expect without_nagging(evening.run_until("18:56")) == ["18:56:00 grill: fire sear#1 due 19:01:00"]
}

test "an undo is refused once a task that needs it has been fired" {
  (needed, started) = each(("stock#1", "simmer#1"), ("shuck#1", "sear#1"))
  var evening = Evening { ignored: [started] }
  _ = evening.run_until("18:55")
  evening.say(each("", "ack {started}", "done {started}"))
  before = copy evening.caller.board.stages
  expect evening.say("undo {needed}") fails Refusal.relied_on
  expect evening.caller.board.stages == before
}

test "a later course's work stands in the way of an undo of prep too" {
  menu = read_menu(wedding_json.replace("19:40", "19:01"))
  var evening = Evening { caller: Caller.new(menu, 30s) }
  expect evening.run_until("18:46").has("18:46:00 stove: fire jus#1 due 18:56:00")
  evening.say("scrap soup#1")
  expect evening.say("undo stock#1") fails Refusal.relied_on
}

test "prep's done can be taken back once what was started on it has been scrapped" {
  var evening = Evening {}
  _ = evening.run_until("18:45:10")
  for line in ["scrap soup#1", "undo stock#1"] { evening.say(line) }
  expect without_plans(evening.run_until("18:45:30")) == [
    "18:45:10 stove: cancel simmer#1",
    "18:45:10 chef: remake soup#2",
    "18:45:30 stove: check stock#1",
  ]
}

test "an undo for an older batch leaves the new batch's done alone" {
  var evening = stray_sear()
  _ = evening.run_until("19:10")
  before = copy evening.caller.board.stages
  evening.say("undo shuck#1")
  expect evening.caller.board.stages == before
}

test "a scrap cancels a task whose done was taken back before it, and not after" {
  var evening = stray_sear()
  is_undo_first = each(true, false)
  if is_undo_first { evening.say("undo sear#1") }
  for line in ["scrap scallops#1", "undo sear#1"] { evening.say(line) }
  expect evening.run_until("18:56").has("18:55:30 grill: cancel sear#1") == is_undo_first
}
