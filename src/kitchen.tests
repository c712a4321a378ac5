// The cooks, the chef and the captain of a random banquet. All that they hear is checked, by a
// referee for the rules and by a model for the timing.
import random { Rng }
import ./banquet { Banquet, Referee, clock_text }
import ./model { Model }

// It reaches the worker at `at`. A `done` or a `due` may give the time when its work ends.
pub data Reply { at: Int, verb: Text, ticket: Text, ends_at: Int? }

pub data Kitchen {
  rng: Rng,
  referee: Referee,
  model: Model,
  now: Int = 0,
  // Until then, lines are lost, late or repeated, and cooks are slow or quick.
  chaos_until: Int = 0,
  omits_seconds: Bool = false,  // from every `done` with a time, until the worker asks for them
  really_takes: Map<Text, Int> = Map(),  // for the jobs that the menu is wrong about
  done_at: Map<Text, Int> = Map(),  // for each ticket that a cook has started
  replies: List<Reply> = [],
  refused: List<Text> = [],  // what the worker must say of the lines that it ignores
}

pub fn Kitchen.new(seed: u32, chaos_until: Int = 0, is_crowded: Bool = false) -> Kitchen {
  var rng = random.new(seed)
  chosen = Banquet.random(edit rng, is_crowded)
  Kitchen { rng, referee: Referee.new(chosen), model: Model.new(chosen), chaos_until }
}

pub fn Kitchen.is_finished(self) -> Bool {
  @referee.served_at.size == @referee.banquet.serve_at.size
}

// From now on, about half of the jobs always take some other time than the menu gives.
pub fn Kitchen.ignore_menu(edit self) {
  for job in @referee.banquet.jobs {
    if @rng.below(2) == 0 { @really_takes[job.name] = 1 + @rng.below(90) }
  }
}

fn Kitchen.goes_wrong(edit self) -> Bool { @now < @chaos_until and @rng.below(3) == 0 }

fn Kitchen.send(edit self, verb: Str, ticket: Str, at: Int) {
  gives_time = verb == "due" or (verb == "done" and @rng.below(2) == 0)
  error = if verb == "due" and @goes_wrong() { @rng.below(41) - 20 } else { 0 }
  ends_at = if gives_time { @done_at[ticket] + error } else { none }
  reply = Reply { at, verb, ticket, ends_at }
  if not @goes_wrong() { @replies.push(reply) }
  if @goes_wrong() { @replies.push(Reply { ..reply, at: at + @rng.below(90) }) }
}

fn Kitchen.word_for_started(edit self) -> Text {
  if @rng.below(4) == 0 { "due" } else { "ack" }
}

// A cook starts a ticket the first time that it's heard, and after that only says how it's going.
fn Kitchen.cook_hears(edit self, ticket: Str) {
  if @done_at.get(ticket) is some(at) {
    verb: Text = if at <= @now { "done" } else { @word_for_started() }
    return @send(verb, ticket, @now)
  }

  job = @referee.banquet.job(ticket)
  takes = @really_takes.get(job.name) else job.takes
  at = @now + if @goes_wrong() { 1 + @rng.below(3 * takes) } else { takes }
  @done_at[ticket] = at
  @send(@word_for_started(), ticket, @now)
  if @rng.below(4) == 0 { @send("due", ticket, @now + @rng.below(at - @now)) }
  @send("done", ticket, at)
}

fn Kitchen.line_for(edit self, reply: Reply) -> Text {
  start = "{reply.verb} {reply.ticket}"
  at = reply.ends_at else return start
  is_length = reply.verb == "due" and at > @now and @rng.below(2) == 0
  if is_length { "{start} {at - @now}s" } else { "{start} {clock_text(at)}" }
}

pub fn ignored(line: Str, reason: Str) -> Text { "ignored \"{line}\": {reason}\n" }

pub fn too_old(line: Str) -> Text {
  ignored(line, "it may have waited more than 5s for the worker, so say when it was done")
}

// Sends a `done` with just the hour and the minute, and returns whether the worker has to take it.
fn Kitchen.give_minute(edit self, ticket: Str, at: Int, edit lines: List<Text>) -> Bool {
  line = "done {ticket} {clock_text(at).cut_last(':').0}"
  lines.push(line)
  if @referee.needs_seconds(ticket) {
    @refused.push(ignored(line, "its dish holds less than 2m, so give the time with seconds"))
    return false
  }

  @referee.see_reply("done", ticket, at - at % 60, @now)
  @model.hear_reply("done", ticket, at - at % 60)
  true
}

// The cooks' lines that reach the worker now, after it has been away for this many seconds.
pub fn Kitchen.deliver_replies(edit self, away_for: Int = 0) -> List<Text> {
  now = @now
  var lines = List<Text>()
  for reply in @replies.filter(reply => reply.at <= now) {
    if reply.verb == "done" and reply.ends_at is some(at) and (@omits_seconds or @goes_wrong()) {
      // If it's refused, the cook sends it again with the seconds, unless that line is lost.
      if @give_minute(reply.ticket, at, edit lines) or @goes_wrong() { continue }
    }

    line = @line_for(reply)
    lines.push(line)
    if away_for > 5 and reply.verb == "done" and reply.ends_at is none {
      @refused.push(too_old(line))
      continue
    }

    if reply.verb == "due" and reply.ends_at is some(at) and at < now {
      @refused.push(ignored(line, "that time has passed (past midnight is 24:30)"))
      continue
    }

    if reply.verb == "undo" and @referee.objection_to_undo(reply.ticket) is some(reason) {
      @refused.push(ignored(line, reason))
      continue
    }

    @referee.see_reply(reply.verb, reply.ticket, reply.ends_at else now, now)
    @model.hear_reply(reply.verb, reply.ticket, reply.ends_at else now)
  }

  @replies.retain(reply => reply.at > now)
  lines
}

// Checks all that the worker said in one turn, and passes it on to the cooks.
pub fn Kitchen.hear_calls(edit self, lines: [Text]) {
  expect lines.sorted() == @model.calls(@now)
  for line in lines {
    @referee.see_call(line, @now)
    if line.words().list() is [_, _, "fire" | "repeat" | "check", ticket, ..]
        and not @goes_wrong() {
      @cook_hears(ticket)
    }
  }
}

// The captain's line that delays one of the courses that are still to come.
pub fn Kitchen.delay(edit self) -> Text {
  served = @referee.served_at.size
  course = served + @rng.below(@referee.room_ready.size - served)
  (until, given) = if @rng.below(2) == 0 {
    length = 1 + @rng.below(90)
    (@model.start_of_delay(course, @now) + length, "{length}s")
  } else {
    // This may end an earlier delay, or name a time that has passed.
    on_menu = @referee.banquet.serve_at[course]
    time = max(max(@now, on_menu) - 30 + @rng.below(120), on_menu)
    (time, clock_text(time))
  }

  @referee.room_ready[course] = until
  @model.hear_delay(course, until)
  "delay course{course} {given}"
}

// The chef's line that scraps some dish's latest batch, or by mistake the one before or after.
pub fn Kitchen.scrap(edit self) -> Text {
  plate = @referee.banquet.plates[@rng.below(@referee.banquet.plates.size)]
  batch = @referee.batch(plate.name) + if @rng.below(3) == 0 { @rng.below(3) - 1 } else { 0 }
  line = "scrap {plate.name}#{batch}"
  if plate.course < @referee.served_at.size {
    @refused.push(ignored(line, "that course has been served"))
  } else if not @referee.was_started(plate, batch) {
    @refused.push(ignored(line, "no task of that batch has been fired"))
  } else if @referee.see_scrap(plate, batch) {
    @model.hear_scrap(plate)
  }

  line
}

// A cook sends `done` for the wrong ticket and soon takes it back, or sends `undo` for any ticket.
pub fn Kitchen.slip_up(edit self) {
  job = @referee.banquet.jobs[@rng.below(@referee.banquet.jobs.size)]
  batch = @referee.batch(job.dish) + if @rng.below(4) == 0 { @rng.below(3) - 1 } else { 0 }
  undo = Reply { at: @now, verb: "undo", ticket: "{job.name}#{batch}", ends_at: none }
  if @referee.fired.has(undo.ticket) and @rng.below(3) > 0 {
    @replies.push(Reply { ..undo, verb: "done" })
    @replies.push(Reply { ..undo, at: @now + @rng.below(20) })
  } else {
    @replies.push(undo)
  }
}
