// Dishes that spoil, and the lengths that their later batches are given.
import ../caller { Caller }
import ../fixtures { at, fish_and_chips_json, read_menu }
import ./evening { Evening, without_nagging }

// The menu gives the fish and the chips 15m each, and both hold for 3m.
fn fish_and_chips(bake_takes: Duration) -> Evening {
  Evening {
    caller: Caller.new(read_menu(fish_and_chips_json), 30s),
    now: at("18:40"),
    really_takes: Map.of_pairs([("bake", bake_takes)]),
  }
}

// Plays the oven from 19:03:01, when bake#2 is fired, and returns the length that bake#3 is given.
fn third_bake(replies: [(Str, Str)]) -> Duration {
  var evening = Evening { ..fish_and_chips(bake_takes: 11m), ignored: ["bake#2"] }
  for (time, line) in replies {
    _ = evening.run_until(time)
    evening.say(line)
  }

  call = evening.run_until("20:00").first_where(line => line.contains("fire bake#3"))
    else panic("the fish is remade")
  words = call.words().list()
  at(words[5]) - at(words[0])
}

test "a dish that's done too soon is remade once, and its course waits for it" {
  var evening = Evening {}
  _ = evening.run_until("18:55:30")
  evening.say("done sear#1")
  expect evening.run_until("19:15") == [
    "18:55:30 captain: plan starter 19:14:31",
    "18:55:30 captain: plan main 19:54:31",
    "18:55:30 chef: risk scallops#1 until 18:59:30",
    "18:59:31 chef: remake scallops#2",
    "18:59:31 captain: plan starter 19:14:31",
    "18:59:31 larder: fire shuck#2 due 19:09:31",
    "19:09:31 grill: fire sear#2 due 19:14:31",
    "19:14:31 captain: serve starter soup#1 scallops#2",
  ]
}

test "a course goes out although the oven is always slower than the menu says" {
  var evening = fish_and_chips(bake_takes: 20m)
  expect without_nagging(evening.run_until("20:00")) == [
    "18:45:00 oven: fire bake#1 due 19:00:00",
    "18:45:00 fryer: fire fry#1 due 19:00:00",
    "19:01:30 chef: stalled bake#1 at oven",
    "19:03:01 chef: remake chips#2",
    "19:03:01 chef: risk fish#1 until 19:06:01",
    "19:08:01 chef: remake fish#2",
    "19:08:01 oven: fire bake#2 due 19:23:01",
    "19:08:01 fryer: fire fry#2 due 19:23:01",
    "19:24:31 chef: stalled bake#2 at oven",
    "19:26:02 chef: remake chips#3",
    "19:26:02 chef: risk fish#2 until 19:29:02",
    "19:31:02 chef: remake fish#3",
    "19:31:02 oven: fire bake#3 due 19:51:02",
    "19:36:02 fryer: fire fry#3 due 19:51:02",
    "19:51:02 captain: serve main fish#3 chips#3",
  ]
}

test "a course goes out although the oven is always quicker than the menu says" {
  var evening = fish_and_chips(bake_takes: 11m)
  expect without_nagging(evening.run_until("20:00")) == [
    "18:45:00 oven: fire bake#1 due 19:00:00",
    "18:45:00 fryer: fire fry#1 due 19:00:00",
    "18:56:00 chef: risk fish#1 until 18:59:00",
    "18:56:00 chef: risk chips#1 until 19:03:00",
    "18:59:01 chef: remake fish#2",
    "19:03:01 chef: remake chips#2",
    "19:03:01 oven: fire bake#2 due 19:18:01",
    "19:03:01 fryer: fire fry#2 due 19:18:01",
    "19:14:01 chef: risk fish#2 until 19:17:01",
    "19:14:01 chef: risk chips#2 until 19:21:01",
    "19:17:02 chef: remake fish#3",
    "19:21:02 chef: remake chips#3",
    "19:21:02 fryer: fire fry#3 due 19:36:02",
    "19:25:02 oven: fire bake#3 due 19:36:02",
    "19:36:02 captain: serve main fish#3 chips#3",
  ]
}

// The call is repeated every 30s until it's answered, and overdue work is checked on.
test third_bake {
  [("19:03:01", "ack bake#2"), ("19:10:01", "done bake#2")]           => 7m
  [("19:04:10", "ack bake#2"), ("19:10:01", "done bake#2")]           => 6m
  [("19:04:10", "due bake#2 1h"), ("19:10:01", "done bake#2")]        => 6m
  [("19:10:01", "done bake#2"), ("19:10:01", "ack bake#2")]           => 7m
  [("19:03:01", "ack bake#2"), ("19:25:01", "done bake#2")]           => 22m
  [("19:10:01", "done bake#2"), ("19:11:00", "done bake#2 19:09:01")] => 6m
  [("19:03:20", "done bake#2 19:03")]                                 => 1s
}

test "a third batch is timed by the done that came after an undo" {
  stray = [("19:03:10", "done bake#2"), ("19:04:10", "undo bake#2")]
  done = [("19:10:01", "done bake#2")]
  expect third_bake([("19:03:01", "ack bake#2")] + stray + done) == 7m
  expect third_bake(stray + [("19:04:20", "ack bake#2")] + done) == 5m + 51s
}

test "a scrap counts as a batch, and a task that wasn't done in it keeps its length" {
  var evening = Evening { really_takes: Map.of_pairs([("shuck", 7m)]) }
  _ = evening.run_until("18:56")
  evening.say("scrap scallops#1")
  expect evening.run_until("19:07").has("18:56:00 larder: fire shuck#2 due 19:06:00")
  for line in ["due sear#2 1h", "scrap scallops#2"] { evening.say(line) }
  expect evening.run_until("19:08").has("19:07:00 larder: fire shuck#3 due 19:14:00")
  evening.say("scrap scallops#3")
  expect evening.run_until("19:15").filter(line => line.contains("fire"))
    == ["19:08:00 larder: fire shuck#4 due 19:15:00", "19:15:00 grill: fire sear#4 due 19:20:00"]
}
