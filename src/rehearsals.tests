// Whole banquets, with these tests playing the cooks, the captain and the clock.
import random { Rng }
import ./banquet { Banquet, Referee, clock_text }
import ./caller { Caller }
import ./menu_file
import ./model { Model, patience }

data Reply { at: Int, verb: Text, ticket: Text, finished: Int? }

type Rehearsal {
  rng: Rng,
  caller: Caller,
  referee: Referee,
  model: Model,
  now: Int = 0,
  // Until then, lines are lost, late or repeated, and cooks are slow or quick.
  chaos_until: Int = 0,
  done_at: Map<Text, Int> = Map(),  // for each ticket that a cook has started
  replies: List<Reply> = [],
}

fn Rehearsal.new(seed: u32) -> Rehearsal {
  var rng = random.new(seed)
  chosen = Banquet.random(edit rng)
  menu = menu_file.parse(chosen.json()) catch e { panic("{e.message}") }
  Rehearsal {
    rng,
    caller: Caller.new(menu, 1s * patience),
    referee: Referee.new(chosen),
    model: Model.new(chosen),
  }
}

fn Rehearsal.goes_wrong(edit self) -> Bool { @now < @chaos_until and @rng.below(3) == 0 }

fn Rehearsal.send(edit self, verb: Str, ticket: Str, at: Int) {
  gives_time = verb == "done" and @rng.below(2) == 0
  reply = Reply { at, verb, ticket, finished: if gives_time { @done_at[ticket] } else { none } }
  if not @goes_wrong() { @replies.push(reply) }
  if @goes_wrong() { @replies.push(Reply { ..reply, at: at + @rng.below(90) }) }
}

// A cook starts a ticket the first time that it's heard, and after that only says how it's going.
fn Rehearsal.cook_hears(edit self, ticket: Str) {
  if @done_at.get(ticket) is some(at) {
    return @send(if at <= @now { "done" } else { "ack" }, ticket, @now)
  }

  takes = @referee.banquet.job(ticket).takes
  at = @now + if @goes_wrong() { 1 + @rng.below(3 * takes) } else { takes }
  @done_at[ticket] = at
  @send("ack", ticket, @now)
  @send("done", ticket, at)
}

fn Rehearsal.deliver_replies(edit self) {
  now = @now
  for reply in @replies.filter(reply => reply.at <= now) {
    time = if reply.finished is some(at) { " {clock_text(at)}" } else { "" }
    @caller.hear("{reply.verb} {reply.ticket}{time}", 1s * now)
    @referee.see_reply(reply.verb, reply.ticket, reply.finished else now, now)
    @model.hear_reply(reply.verb, reply.ticket, reply.finished else now)
  }

  @replies.retain(reply => reply.at > now)
}

fn Rehearsal.run_until(edit self, end: Int) {
  while @now < end and not @caller.is_finished() {
    @deliver_replies()
    lines = @caller.advance(1s * @now)
    expect lines.sorted() == @model.calls(@now)
    for line in lines {
      @referee.see_call(line, @now)
      if line.words().list() is [_, _, "fire" | "repeat" | "check", ticket, ..]
          and not @goes_wrong() {
        @cook_hears(ticket)
      }
    }

    @now += 1
  }
}

// The captain delays one of the courses that are still to come.
fn Rehearsal.delay(edit self) {
  served = @referee.served_at.size
  left = @referee.room_ready.size - served
  if left == 0 { return }

  course = served + @rng.below(left)
  (until, slip) = if @rng.below(2) == 0 {
    length = 1 + @rng.below(90)
    (@model.serving_times(@now)[course] + length, "{length}s")
  } else {
    // This may end an earlier delay, or name a time that has passed.
    on_menu = @referee.banquet.serve_at[course]
    time = max(max(@now, on_menu) - 30 + @rng.below(120), on_menu)
    (time, clock_text(time))
  }

  @caller.hear("delay course{course} {slip}", 1s * @now)
  @referee.room_ready[course] = until
  @model.hear_delay(course, until)
}

fn Rehearsal.finish(edit self) {
  @run_until(3600)
  @referee.see_end()
}

test "with punctual cooks, every dish is ready just as its course is due" (seed: u32) {
  var rehearsal = Rehearsal.new(seed)
  rehearsal.finish()
  referee = rehearsal.referee
  expect referee.served_at == referee.banquet.serve_at
  expect referee.longest_wait == 0 and referee.remakes.is_empty()
}

test "one delay spoils no dish more than once" (seed: u32) {
  var rehearsal = Rehearsal.new(seed)
  rehearsal.run_until(rehearsal.referee.banquet.serve_at[0] - rehearsal.rng.below(30))
  rehearsal.delay()
  rehearsal.finish()
  expect rehearsal.referee.remakes.all((_, count) => count == 1)
}

test "the rules hold when lines are lost or repeated and nobody keeps time" (seed: u32) {
  var rehearsal = Rehearsal { ..Rehearsal.new(seed), chaos_until: 700 }
  for end in 200..700 by 50 {
    rehearsal.run_until(end)
    if rehearsal.rng.below(3) == 0 { rehearsal.delay() }
  }

  rehearsal.finish()
}

test "if the cooks keep to their times, a course goes out when the captain was told" (seed: u32) {
  var rehearsal = Rehearsal.new(seed)
  rehearsal.run_until(rehearsal.referee.banquet.serve_at[0] - rehearsal.rng.below(30))
  rehearsal.delay()
  rehearsal.run_until(rehearsal.now + 1)
  promised = copy rehearsal.referee.promised
  rehearsal.finish()

  // The captain isn't told of a move of less than a minute, which only later courses can make.
  served_at = rehearsal.referee.served_at
  expect served_at[0] == promised[0]
  expect promised.all((course, at) => (served_at[course] - at).abs() < 60)
}
