// The chef's `scrap`, and the calls that it brings.
import ../caller { Caller }
import ../fixtures { read_menu, wedding_json }
import ../messages { Refusal }
import ./evening { Evening, without_nagging, without_plans }

test "a scrap calls off its batch once, and the course is retimed around the next" {
  var evening = Evening { ignored: ["sear#1"] }
  _ = evening.run_until("18:55")
  evening.say("ack sear#1")
  _ = evening.run_until("18:58")
  evening.say("delay starter 5m")
  _ = evening.run_until("18:59")
  evening.say("scrap scallops#1")
  expect evening.run_until("18:59:10") == [
    "18:59:00 grill: cancel sear#1",
    "18:59:00 chef: remake scallops#2",
    "18:59:00 captain: plan starter 19:14:00",
    "18:59:00 captain: plan main 19:54:00",
    "18:59:00 larder: fire shuck#2 due 19:09:00",
  ]

  evening.say("scrap scallops#1")
  expect evening.run_until("19:00").is_empty()
  evening.say("done sear#1")
  expect evening.run_until("19:14") == [
    "19:09:00 grill: fire sear#2 due 19:14:00",
    "19:14:00 captain: serve starter soup#1 scallops#2",
  ]
}

test "a batch that's scrapped just as it's due out, or as it spoils, gets one remake" {
  var evening = Evening {}
  (room_ready, last_look) = each(("19:02", "19:01:59"), ("19:05", "19:04"))
  _ = evening.run_until("18:59")
  evening.say("delay starter {room_ready}")
  _ = evening.run_until(last_look)
  evening.now += 1s
  for _ in 0..2 { evening.say("scrap scallops#1") }
  expect without_nagging(evening.run_until("19:20")).map(line => copy line[9..].cut_text(" due").0)
    == [
      "chef: remake scallops#2",
      "larder: fire shuck#2",
      "grill: fire sear#2",
      "captain: serve starter soup#1 scallops#2",
    ]
}

test "lines that are heard just behind a scrap go by the new batch" {
  var evening = Evening {}
  _ = evening.run_until("18:56")
  for line in ["scrap scallops#1", "done sear#1", "delay starter 1m"] { evening.say(line) }
  expect evening.say("scrap scallops#2") fails Refusal.not_started
  expect evening.run_until("18:56") == [
    "18:56:00 grill: cancel sear#1",
    "18:56:00 chef: remake scallops#2",
    "18:56:00 captain: plan starter 19:12:00",
    "18:56:00 captain: plan main 19:52:00",
  ]
}

test "a scrap ends its batch's stall, and repeats no prep" {
  var evening = Evening { ignored: ["simmer#1"] }
  _ = evening.run_until("19:20")
  evening.say("scrap soup#1")
  expect without_plans(evening.run_until("19:35")) == [
    "19:20:00 stove: cancel simmer#1",
    "19:20:00 chef: remake soup#2",
    "19:20:00 stove: fire simmer#2 due 19:35:00",
    "19:30:00 grill: fire sear#1 due 19:35:00",
    "19:35:00 captain: serve starter soup#2 scallops#1",
  ]
}

test "a ticket that a scrap kept from being fired can't be answered" {
  var evening = Evening {}
  _ = evening.run_until("18:50")
  evening.say("scrap scallops#1")
  _ = evening.run_until(each("18:50", "19:01"))
  expect evening.say(
    each("ack sear#1", "due sear#1 5m", "done sear#1", "undo sear#1")
  ) fails Refusal.no_such_ticket
  expect evening.say("due shuck#1 5m") succeeds
}

test "a scrap that makes no sense is refused" {
  var evening = Evening {}
  _ = evening.run_until("18:45")
  expect evening.say("scrap {each("cake#1", "shuck#1", "stock#1")}") fails Refusal.no_such_dish
  expect evening.say("scrap {each("soup#0", "soup#2", "beef#1")}") fails Refusal.not_started
  expect evening.say("scrap {each("", "soup", "soup#", "soup#1 now")}") fails Refusal.not_understood

  evening.say("scrap soup#1")
  _ = evening.run_until("19:00")
  expect evening.say("scrap soup#{each(1, 2)}") fails Refusal.already_served
}

test "cancels come in the order of their scraps, and remakes in the order of the menu" {
  var evening = Evening {
    caller: Caller.new(read_menu(wedding_json.replace("19:40", "19:01")), 30s),
  }

  _ = evening.run_until("18:57")
  for line in ["delay starter 1h", "due carve#1 1h", "due simmer#1 1h"] { evening.say(line) }
  evening.cooking.retain(((ticket, _)) => ticket == "sear#1")
  _ = evening.run_until("19:04")

  // The scallops spoil in this second.
  evening.now += 1s
  for line in ["scrap beef#1", "scrap soup#1"] { evening.say(line) }
  expect without_plans(evening.run_until("19:04:01")) == [
    "19:04:01 pass: cancel carve#1",
    "19:04:01 stove: cancel simmer#1",
    "19:04:01 chef: remake soup#2",
    "19:04:01 chef: remake scallops#2",
    "19:04:01 chef: remake beef#2",
  ]
}
