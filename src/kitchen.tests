// The cooks and the captain of a random banquet. All that they hear is checked, by a referee for
// the rules and by a model for the timing.
import random { Rng }
import ./banquet { Banquet, Referee, clock_text }
import ./model { Model }

pub data Reply { at: Int, verb: Text, ticket: Text, finished: Int? }

pub data Kitchen {
  rng: Rng,
  referee: Referee,
  model: Model,
  now: Int = 0,
  // Until then, lines are lost, late or repeated, and cooks are slow or quick.
  chaos_until: Int = 0,
  really_takes: Map<Text, Int> = Map(),  // for the jobs that the menu is wrong about
  done_at: Map<Text, Int> = Map(),       // for each ticket that a cook has started
  replies: List<Reply> = [],
  refused: List<Text> = [],  // the lines that the worker must ignore, since they may have waited
}

pub fn Kitchen.new(seed: u32, chaos_until: Int = 0) -> Kitchen {
  var rng = random.new(seed)
  chosen = Banquet.random(edit rng)
  Kitchen { rng, referee: Referee.new(chosen), model: Model.new(chosen), chaos_until }
}

pub fn Kitchen.is_finished(self) -> Bool {
  @referee.served_at.size == @referee.banquet.serve_at.size
}

// From now on, about half of the jobs always take some other time than the menu gives.
pub fn Kitchen.ignore_menu(edit self) {
  for job in @referee.banquet.jobs {
    if @rng.below(2) == 0 { @really_takes[job.name] = 1 + @rng.below(90) }
  }
}

fn Kitchen.goes_wrong(edit self) -> Bool { @now < @chaos_until and @rng.below(3) == 0 }

fn Kitchen.send(edit self, verb: Str, ticket: Str, at: Int) {
  gives_time = verb == "done" and @rng.below(2) == 0
  reply = Reply { at, verb, ticket, finished: if gives_time { @done_at[ticket] } else { none } }
  if not @goes_wrong() { @replies.push(reply) }
  if @goes_wrong() { @replies.push(Reply { ..reply, at: at + @rng.below(90) }) }
}

// A cook starts a ticket the first time that it's heard, and after that only says how it's going.
fn Kitchen.cook_hears(edit self, ticket: Str) {
  if @done_at.get(ticket) is some(at) {
    return @send(if at <= @now { "done" } else { "ack" }, ticket, @now)
  }

  job = @referee.banquet.job(ticket)
  takes = @really_takes.get(job.name) else job.takes
  at = @now + if @goes_wrong() { 1 + @rng.below(3 * takes) } else { takes }
  @done_at[ticket] = at
  @send("ack", ticket, @now)
  @send("done", ticket, at)
}

// The cooks' lines that reach the worker now, after it has been away for this many seconds.
pub fn Kitchen.deliver_replies(edit self, away_for: Int = 0) -> List<Text> {
  now = @now
  var lines = List<Text>()
  for reply in @replies.filter(reply => reply.at <= now) {
    time = if reply.finished is some(at) { " {clock_text(at)}" } else { "" }
    lines.push("{reply.verb} {reply.ticket}{time}")
    if away_for > 5 and reply.verb == "done" and reply.finished is none {
      @refused.push("done {reply.ticket}")
      continue
    }

    @referee.see_reply(reply.verb, reply.ticket, reply.finished else now, now)
    @model.hear_reply(reply.verb, reply.ticket, reply.finished else now)
  }

  @replies.retain(reply => reply.at > now)
  lines
}

// Checks all that the worker said in one turn, and passes it on to the cooks.
pub fn Kitchen.hear_calls(edit self, lines: [Text]) {
  expect lines.sorted() == @model.calls(@now)
  for line in lines {
    @referee.see_call(line, @now)
    if line.words().list() is [_, _, "fire" | "repeat" | "check", ticket, ..]
        and not @goes_wrong() {
      @cook_hears(ticket)
    }
  }
}

// The captain's line that delays one of the courses that are still to come.
pub fn Kitchen.delay(edit self) -> Text {
  served = @referee.served_at.size
  course = served + @rng.below(@referee.room_ready.size - served)
  (until, slip) = if @rng.below(2) == 0 {
    length = 1 + @rng.below(90)
    (@model.serving_times(@now)[course] + length, "{length}s")
  } else {
    // This may end an earlier delay, or name a time that has passed.
    on_menu = @referee.banquet.serve_at[course]
    time = max(max(@now, on_menu) - 30 + @rng.below(120), on_menu)
    (time, clock_text(time))
  }

  @referee.room_ready[course] = until
  @model.hear_delay(course, until)
  "delay course{course} {slip}"
}
