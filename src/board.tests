import ./fixtures { task, wedding }

fn first_ticket(name: Str) -> Ticket { Ticket { task: task(name), batch: 1 } }

test "a task can't fire until its prerequisite is done" {
  var board = Board.new(wedding())
  expect board.fire(task("sear"), 18h) is none
  expect board.fire(task("shuck"), 18h) == first_ticket("shuck")
  board.acknowledge(first_ticket("shuck"))
  expect board.fire(task("sear"), 19h) is none
  board.finish(first_ticket("shuck"), 19h)
  expect board.fire(task("sear"), 19h) == first_ticket("sear")
}

test "a task fires once, and a second report changes nothing" {
  var board = Board.new(wedding())
  ticket = board.fire(task("shuck"), 18h) else panic("it needs nothing")
  expect board.fire(ticket.task, 18h) is none
  board.finish(ticket, 19h)
  board.finish(ticket, 20h)
  board.acknowledge(ticket)
  expect board.stages[ticket.task] == :done(19h)
  expect board.fire(ticket.task, 21h) is none
}

test "a ticket that wasn't fired can't be finished" {
  var board = Board.new(wedding())
  _ = board.fire(task("shuck"), 18h)
  before = copy board.stages
  ticket = each(first_ticket("stock"), Ticket { task: task("shuck"), batch: each(0, 2) })
  board.finish(ticket, 19h)
  expect not board.was_fired(ticket) and board.stages == before
}
