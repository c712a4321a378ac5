// The captain's `hurry`: which course gets it, and with what times.
import ../caller { Caller }
import ../fixtures { at, one_task_dish, read_menu, wedding_json, wedding_with_beef }
import ./evening { Evening, warnings_in }

// Returns at 19:36, when the captain has put the beef at risk. The greens take 3m.
fn main_delayed() -> Evening {
  var evening = Evening {}
  _ = evening.run_until("19:36")
  evening.say("delay main 15m")
  expect evening.run_until("19:36").last()
    == "19:36:00 captain: hurry main by 19:50:00 answer by 19:47:00"
  evening
}

// Returns at 18:30, at a wedding whose beef is just a 2h roast, which keeps until 19:50.
fn long_roast() -> Evening {
  menu = wedding_with_beef(one_task_dish("beef", holds: "10m", "roast", "oven", takes: "2h"))
  var evening = Evening { caller: Caller.new(menu, 30s), now: at("17:30") }
  _ = evening.run_until("18:30")
  evening
}

test "the captain hears how soon a delayed course has to go out, and saves it" {
  var evening = Evening {}
  _ = evening.run_until("18:58")
  evening.say("delay starter 5m")
  expect evening.run_until("18:59") == [
    "18:58:00 captain: plan starter 19:19:01",
    "18:58:00 captain: plan main 19:59:01",
    "18:58:00 chef: risk scallops#1 until 19:04:00",
    "18:58:00 captain: hurry starter by 19:04:00 answer by 19:04:00",
  ]

  evening.say("delay starter 19:04")
  expect evening.run_until("19:04") == [
    "18:59:00 captain: plan starter 19:04:00",
    "18:59:00 captain: plan main 19:44:00",
    "18:59:00 chef: safe scallops#1",
    "19:04:00 captain: serve starter soup#1 scallops#1",
  ]
}

test "a hurry says when its answer is needed, and one in that second saves the dish" {
  var evening = main_delayed()
  expect evening.run_until("19:47").is_empty()
  evening.say("delay main 19:50")
  expect evening.run_until("19:50") == [
    "19:47:00 captain: plan main 19:50:00",
    "19:47:00 chef: safe beef#1",
    "19:47:00 stove: fire blanch#1 due 19:50:00",
    "19:50:00 captain: serve main beef#1 greens#1",
  ]
}

test "an answer to a hurry is too late a second after that" {
  var evening = main_delayed()
  _ = evening.run_until("19:47:01")
  evening.say("delay main 19:50")
  expect evening.run_until("19:51").has("19:50:01 chef: remake beef#2")
}

test "a hurry gives the course's earliest limit, even when the news is of another dish" {
  var evening = Evening {}
  _ = evening.run_until("18:58")
  evening.say("delay starter 5m")
  _ = evening.run_until("18:58")
  evening.say("delay starter 20:00")
  expect warnings_in(evening.run_until("18:59")) == [
    "18:58:00 chef: risk soup#1 until 19:20:00",
    "18:58:00 captain: hurry starter by 19:04:00 answer by 19:04:00",
  ]
}

test "there's no hurry if the kitchen or the menu would keep the course too late anyway" {
  var evening = Evening {}
  _ = evening.run_until("18:55:30")
  (line, can_be_saved) = each(
    ("due simmer#1 19:04", true),
    ("due simmer#1 19:04:01", false),
    ("due sear#1 18:56", true),
    ("due sear#1 18:55:59", false),
  )
  evening.say(line)
  evening.say("delay starter 19:10")
  calls = evening.run_until("18:55:30")
  expect calls.any(call => call.contains("risk scallops#1"))
  expect calls.any(call => call.contains("hurry")) == can_be_saved
}

test "there's no hurry for a course that waits on an earlier one's delay" {
  menu = read_menu(wedding_json.replace("19:40", "19:01"))
  var evening = Evening { caller: Caller.new(menu, 30s) }
  _ = evening.run_until("18:59")
  for line in ["delay starter 19:06", "delay main 19:08"] { evening.say(line) }
  calls = evening.run_until("18:59")
  expect calls.has("18:59:00 chef: risk greens#1 until 19:06:00")
  expect calls.filter(line => line.contains("hurry"))
    == ["18:59:00 captain: hurry starter by 19:04:00 answer by 19:04:00"]
}

test "a course whose delay would cost a later course's dish is hurried" {
  var evening = long_roast()
  evening.say("delay starter 11m")
  expect evening.run_until("18:31") == [
    "18:30:00 captain: plan starter 19:11:00",
    "18:30:00 captain: plan main 21:50:01",
    "18:30:00 chef: risk beef#1 until 19:50:00",
    "18:30:00 captain: hurry starter by 19:10:00 answer by 18:55:00",
  ]

  evening.say("delay starter 19:10")
  expect evening.run_until("19:50").filter(line => not line.contains("fire")) == [
    "18:31:00 captain: plan starter 19:10:00",
    "18:31:00 captain: plan main 19:50:00",
    "18:31:00 chef: safe beef#1",
    "19:10:00 captain: serve starter soup#1 scallops#1",
    "19:50:00 captain: serve main beef#1 greens#1",
  ]
}

test "an earlier course is only hurried if that alone would save the dish" {
  var evening = long_roast()
  (line, can_be_saved) = each(
    ("delay main 19:50", true),
    ("delay main 19:50:01", false),
    ("due stock#1 18:55", true),
    ("due stock#1 18:55:01", false),
    ("due roast#1 19:30", true),
    ("due roast#1 19:29:59", false),
  )
  for reply in [line, "delay starter 19:11"] { evening.say(reply) }
  calls = evening.run_until("18:30")
  expect calls.any(call => call.contains("risk beef#1"))
  expect calls.any(call => call.contains("hurry")) == can_be_saved
}

test "a delay that puts two courses' dishes at risk brings one hurry, in time for both" {
  var evening = long_roast()
  _ = evening.run_until("18:58")
  (roast_due, limit) = each(("19:32", "19:02:00"), ("19:40", "19:04:00"))
  for line in ["due roast#1 {roast_due}", "delay starter 19:11"] { evening.say(line) }
  expect warnings_in(evening.run_until("18:58"))[2..]
    == ["18:58:00 captain: hurry starter by {limit} answer by {limit}"]
}
