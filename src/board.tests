import ./fixtures { task, wedding }

fn first_ticket(name: Str) -> Ticket { Ticket { task: task(name), batch: 1 } }

test "a task can't fire until its prerequisite is done" {
  var board = Board.new(wedding())
  expect board.fire(task("sear"), 18h) is none
  expect board.fire(task("shuck"), 18h) == first_ticket("shuck")
  board.acknowledge(first_ticket("shuck"))
  expect board.fire(task("sear"), 19h) is none
  board.finish(first_ticket("shuck"), 19h)
  expect board.fire(task("sear"), 19h) == first_ticket("sear")
}

test "a task fires once, and a later report changes nothing" {
  var board = Board.new(wedding())
  ticket = board.fire(task("shuck"), 18h) else panic("it needs nothing")
  expect board.fire(ticket.task, 18h) is none
  work = Work { fired_at: 18h, called_at: 18h, due: 18h + 10m, quiet_since: 18h }
  board.finish(ticket, 19h)
  board.finish(ticket, 20h)
  board.acknowledge(ticket)
  expect board.stages[ticket.task] == :done(Done { work, at: 19h })
  expect board.fire(ticket.task, 21h) is none
}

test "a ticket that wasn't fired can't be finished" {
  var board = Board.new(wedding())
  _ = board.fire(task("shuck"), 18h)
  before = copy board.stages
  ticket = each(first_ticket("stock"), Ticket { task: task("shuck"), batch: each(0, 2) })
  board.finish(ticket, 19h)
  expect not board.was_fired(ticket) and board.stages == before
}

const soup = 0
const scallops = 1

fn Board.cook(edit self, name: Str, at: Time) {
  @finish(@fire(task(name), at) else panic("{name} can't fire"), at)
}

// The scallops keep until 19:04, and the soup until 19:20.
fn starter_cooked_at_seven() -> Board {
  var board = Board.new(wedding())
  for name in ["stock", "shuck"] { board.cook(name, 18h) }
  for name in ["simmer", "sear"] { board.cook(name, 19h) }
  board
}

test "a course goes out once, whole, and only when the room is ready" {
  var empty = Board.new(wedding())
  expect not empty.serve(19h)

  var board = starter_cooked_at_seven()
  board.delay(0, 19h + 1m)
  expect not board.serve(19h + 59s)
  expect board.serve(19h + 1m) and not board.serve(19h + 1m)
  expect not board.remake(soup, 23h)
}

test "a dish can be served at its holding limit, and not a second later" {
  var board = starter_cooked_at_seven()
  expect not board.serve(19h + 4m + 1s)
  expect not board.remake(scallops, 19h + 4m)
  expect board.serve(19h + 4m)
}

test "a remake redoes one dish, once, under new tickets" {
  var board = starter_cooked_at_seven()
  expect board.remake(scallops, 19h + 5m) and not board.remake(scallops, 19h + 5m)
  expect not board.remake(soup, 19h + 5m) and board.stages[task("stock")].done_at() == 18h
  expect board.fire(task("shuck"), 19h + 5m) == Ticket { task: task("shuck"), batch: 2 }

  board.finish(first_ticket("shuck"), 19h + 6m)
  expect board.stages[task("shuck")] is :fired(_) and board.was_fired(first_ticket("shuck"))
}
