import ./board { Ticket }
import ./fixtures { at, task, wedding, wedding_json }
import ./menu_file
import ./times

fn Board.start(edit self, name: Str, time: Str) -> Ticket {
  @fire(task(name), at(time)) else panic("{name} can't fire")
}

fn Plan.courses(self) -> Text { @serve_at.map(time => times.show(time)).join(" ") }

test "tasks are timed backward from their course" {
  plan = make(Board.new(wedding()), at("17:00"))
  expect plan.courses() == "19:00:00 19:40:00"
  for (name, start) in [
    ("stock", "18:15"),
    ("simmer", "18:45"),
    ("shuck", "18:45"),
    ("sear", "18:55"),
    ("roast", "19:10"),
    ("jus", "19:25"),
    ("carve", "19:35"),
    ("blanch", "19:37"),
  ] {
    expect plan.start_at[task(name)] == at(start)
  }
}

test "a late start moves every course, and keeps the time between them" {
  plan = make(Board.new(wedding()), at("18:30"))
  expect plan.courses() == "19:15:00 19:55:00" and plan.start_at[task("stock")] == at("18:30")
}

test "an overdue task holds back the rest of its course" {
  var board = Board.new(wedding())
  _ = board.start("stock", "18:15")
  plan = make(board, at("18:47"))
  expect plan.courses() == "19:02:00 19:42:00" and plan.start_at[task("shuck")] == at("18:47")
}

test "finishing early doesn't bring anything forward" {
  var board = Board.new(wedding())
  board.finish(board.start("stock", "18:15"), at("18:20"))
  expect make(board, at("18:20")).start_at[task("simmer")] == at("18:45")
}

test "delaying a course leaves the earlier ones alone" {
  var board = Board.new(wedding())
  board.delay(1, at("20:00"))
  plan = make(board, at("17:00"))
  expect plan.courses() == "19:00:00 20:00:00"
  expect plan.start_at[task("stock")] == at("18:15") and plan.start_at[task("jus")] == at("19:45")
}

// The scallops keep until 19:04 and take 15m to remake. The soup keeps until 19:20, and takes 15m.
fn starter_delayed_until(time: Str) -> Plan {
  var board = Board.new(wedding())
  for name in ["stock", "shuck"] { board.finish(board.start(name, "18:00"), at("18:45")) }
  _ = board.start("simmer", "18:45")
  _ = board.start("sear", "18:55")
  board.delay(0, at(time))
  make(board, at("18:56"))
}

test "a course is timed around the remakes that its delay will cause" {
  expect starter_delayed_until("19:04:00").serve_at[0] == at("19:04:00")
  expect starter_delayed_until("19:04:01").serve_at[0] == at("19:19:01")
  expect starter_delayed_until("19:20:00").serve_at[0] == at("19:20:00")
  expect starter_delayed_until("19:20:01").serve_at[0] == at("19:35:01")
  expect starter_delayed_until("21:00:00").courses() == "21:00:00 21:40:00"
}

test "a dish that will spoil while another is remade is allowed for too" {
  var board = Board.new(wedding())
  for name in ["stock", "shuck"] { board.finish(board.start(name, "18:00"), at("18:30")) }
  board.finish(board.start("simmer", "18:30"), at("18:50"))
  board.finish(board.start("sear", "18:55"), at("19:00"))
  board.delay(0, at("19:05"))
  expect make(board, at("19:00")).serve_at[0] == at("19:25:01")
}

// What's held back when these tasks stall, at a wedding with some prep that no task needs.
fn held_by_stalled(names: [Str]) -> List<Text> {
  garnish = `{"name": "garnish", "station": "larder", "takes": "1m"}, {"name": "stock"`
  var board = Board.new(menu_file.parse(wedding_json.replace(`{"name": "stock"`, garnish)))
  for name in names {
    stalled = board.menu.find_task(name) else panic("no task is named {name}")
    _ = board.fire(stalled, 18h)
    for reminder in 1..=3 { _ = board.remind(stalled, 18h + 30s * reminder, 30s) }
  }

  held_back(board).map(id => board.menu.tasks[id].name)
}

test "a stall holds back the last task of each dish, from its course on, and no prep" {
  from_starter: List<Text> = ["simmer", "sear", "carve", "blanch"]
  expect held_by_stalled([]).is_empty()
  expect held_by_stalled(["roast"]) == ["carve", "blanch"]
  expect held_by_stalled([each("stock", "shuck")]) == from_starter
  expect held_by_stalled(["roast", "shuck"]) == from_starter
}
