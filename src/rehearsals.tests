// Whole banquets, with these tests playing the cooks, the chef, the captain and the clock.
import ./banquet { clock_text }
import ./caller { Caller }
import ./fixtures { read_menu }
import ./kitchen { Kitchen, ignored }
import ./model { Hurry, patience }

type Rehearsal { kitchen: Kitchen, caller: Caller, refused: List<Text> = [] }

fn Rehearsal.new(seed: u32, chaos_until: Int = 0, is_crowded: Bool = false) -> Rehearsal {
  staff = Kitchen.new(seed, chaos_until, is_crowded)
  menu = read_menu(staff.referee.banquet.json())
  Rehearsal { kitchen: staff, caller: Caller.new(menu, 1s * patience) }
}

fn Rehearsal.say(edit self, line: Str) {
  @caller.hear(line, 1s * @kitchen.now, waited: 0s) catch refusal {
    @refused.push(ignored(line, "{refusal.message}"))
  }
}

fn Rehearsal.run_until(edit self, end: Int) {
  while @kitchen.now < end and not @caller.is_finished() {
    for line in @kitchen.deliver_replies() { @say(line) }
    expect @refused == @kitchen.refused
    @kitchen.hear_calls(@caller.advance(1s * @kitchen.now))
    @kitchen.now += 1
  }
}

// Stops in the half minute before the first course.
fn Rehearsal.run_until_nearly_served(edit self) {
  early = @kitchen.rng.below(30)
  @run_until(@kitchen.referee.banquet.serve_at[0] - early)
}

fn Rehearsal.delay(edit self) {
  if not @kitchen.is_finished() {
    @caller.hear(@kitchen.delay(), 1s * @kitchen.now, waited: 0s)
  }
}

fn Rehearsal.scrap(edit self) {
  line = @kitchen.scrap()
  @say(line)
}

fn Rehearsal.delay_until(edit self, course: Int, time: Int) {
  @kitchen.referee.room_ready[course] = time
  @kitchen.model.hear_delay(course, time)
  @say("delay course{course} {clock_text(time)}")
}

// The captain answers within the second whose calls were the last to be made.
fn Rehearsal.obey(edit self, course: Int, limit: Int) {
  @kitchen.now -= 1
  @delay_until(course, limit)
}

// Plays a banquet with delays and scraps, until one of the hurries that they bring.
fn Rehearsal.run_until_hurried(edit self) -> Hurry? {
  for end in 250..700 {
    @run_until(end)
    if @kitchen.is_finished() { break }
    if @kitchen.rng.choice(@kitchen.model.hurries) is some(hurry) and @kitchen.rng.below(3) > 0 {
      return hurry
    }

    if @kitchen.rng.below(25) == 0 { @delay() }
    if @kitchen.rng.below(50) == 0 { @scrap() }
  }

  none
}

fn Rehearsal.finish(edit self) {
  @run_until(3600)
  @kitchen.referee.see_end()
}

test "with punctual cooks, every dish is ready just as its course is due" (seed: u32) {
  var rehearsal = Rehearsal.new(seed)
  rehearsal.finish()
  referee = rehearsal.kitchen.referee
  expect referee.served_at == referee.banquet.serve_at
  expect referee.longest_wait == 0 and referee.remakes.is_empty()
}

test "one delay spoils no dish more than once" (seed: u32) {
  var rehearsal = Rehearsal.new(seed)
  rehearsal.run_until_nearly_served()
  rehearsal.delay()
  rehearsal.finish()
  expect rehearsal.kitchen.referee.remakes.all((_, count) => count == 1)
}

test "a delay that's asked for in two parts costs the guests no more than in one" (seed: u32) {
  var rehearsal = Rehearsal.new(seed, chaos_until: 700)
  for end in 250..700 by 25 {
    rehearsal.run_until(end)
    if rehearsal.kitchen.is_finished() { break }

    var in_parts = copy rehearsal.caller, at_once = copy rehearsal.caller
    edit rng = rehearsal.kitchen.rng
    served = at_once.board.served.size
    course = served + rng.below(at_once.board.menu.courses.size - served)
    (first, second) = (1 + rng.below(60), 1 + rng.below(60))
    for part in [first, second] { in_parts.hear("delay course{course} {part}s", 1s * end, 0s) }
    at_once.hear("delay course{course} {first + second}s", 1s * end, 0s)
    expect in_parts.advance(1s * end) == at_once.advance(1s * end)
    if rng.below(3) == 0 { rehearsal.delay() }
  }
}

test "the rules hold when lines are lost or repeated and nobody keeps time" (seed: u32) {
  var rehearsal = Rehearsal.new(seed, chaos_until: 700)
  for end in 200..700 by 50 {
    rehearsal.run_until(end)
    if rehearsal.kitchen.rng.below(3) == 0 { rehearsal.delay() }
  }

  rehearsal.finish()
}

test "if the cooks keep to their times, a course goes out when the captain was told" (seed: u32) {
  var rehearsal = Rehearsal.new(seed)
  rehearsal.run_until_nearly_served()
  rehearsal.delay()
  rehearsal.run_until(rehearsal.kitchen.now + 1)
  promised = copy rehearsal.kitchen.referee.promised
  rehearsal.finish()

  // The captain isn't told of a move of less than a minute, which only later courses can make.
  served_at = rehearsal.kitchen.referee.served_at
  expect served_at[0] == promised[0]
  expect promised.all((course, at) => (served_at[course] - at).abs() < 60)
}

test "if the cooks keep to their times, no dish spoils without a warning" (seed: u32) {
  var rehearsal = Rehearsal.new(seed)
  for end in 250..700 by 20 {
    rehearsal.run_until(end)
    if rehearsal.kitchen.rng.below(3) == 0 { rehearsal.delay() }
  }

  rehearsal.finish()
  expect rehearsal.kitchen.referee.surprises == 0
}

test "a hurry that's obeyed at any time up to its answer time saves all that it was about" (
  seed: u32,
  is_crowded: Bool,
) {
  var rehearsal = Rehearsal.new(seed, is_crowded: is_crowded)
  hurry = rehearsal.run_until_hurried() else return
  before = copy rehearsal.kitchen.referee
  time_to_answer = hurry.answer_by - (rehearsal.kitchen.now - 1)
  expect time_to_answer >= 0

  // The captain answers at once, at some later time, or in the last second.
  early = each(time_to_answer, rehearsal.kitchen.rng.below(time_to_answer + 1), 0)
  rehearsal.run_until(hurry.answer_by - early + 1)
  rehearsal.obey(hurry.course, hurry.limit)
  rehearsal.finish()

  after = rehearsal.kitchen.referee
  expect after.served_at[hurry.course] == hurry.limit
  for plate in after.banquet.plates.filter(plate => hurry.course <= plate.course <= hurry.last) {
    expect after.batch(plate.name) == before.batch(plate.name)
  }
}

test "the right course is hurried, whichever courses are delayed and cooking" (
  seed: u32,
  is_noisy: Bool,
) {
  var rehearsal = Rehearsal.new(seed, chaos_until: if is_noisy { 700 } else { 0 }, is_crowded: true)
  for end in 270..400 by 2 {
    rehearsal.run_until(end)

    // The room is ready after all, so that the next delays bring fresh warnings.
    for course in rehearsal.kitchen.referee.served_at.size..rehearsal.kitchen.model.room_ready.size {
      rehearsal.delay_until(course, rehearsal.kitchen.referee.banquet.serve_at[course])
    }

    rehearsal.run_until(end + 1)
    while rehearsal.kitchen.rng.below(2) == 0 { rehearsal.delay() }
  }
}

test "every course goes out, however wrong the menu's lengths are" (seed: u32) {
  var rehearsal = Rehearsal.new(seed)
  rehearsal.kitchen.ignore_menu()
  for end in 200..1000 by 100 {
    rehearsal.run_until(end)
    if rehearsal.kitchen.rng.below(3) == 0 { rehearsal.delay() }
  }

  rehearsal.finish()
}

test "dishes that hold less than 2m go out, though their cooks only give seconds when asked" (
  seed: u32,
) {
  var rehearsal = Rehearsal.new(seed)
  rehearsal.kitchen.ignore_menu()
  rehearsal.kitchen.omits_seconds = true
  rehearsal.run_until(1000)

  // A dish that holds longer is never asked for them, and then nothing is promised.
  if rehearsal.kitchen.referee.banquet.plates.any(plate => plate.holds >= 120) {
    rehearsal.kitchen.omits_seconds = false
  }

  rehearsal.finish()
}

test "every course goes out once the scraps end, however wrong the menu is" (
  seed: u32,
  is_noisy: Bool,
) {
  var rehearsal = Rehearsal.new(seed, chaos_until: if is_noisy { 700 } else { 0 })
  rehearsal.kitchen.ignore_menu()
  for end in 200..700 by 10 {
    rehearsal.run_until(end)
    while rehearsal.kitchen.rng.below(3) == 0 { rehearsal.scrap() }
    if rehearsal.kitchen.rng.below(15) == 0 { rehearsal.delay() }
  }

  rehearsal.finish()
}

test "the rules hold through stray dones and undos, and every course goes out once they end" (
  seed: u32,
  is_noisy: Bool,
) {
  var rehearsal = Rehearsal.new(seed, chaos_until: if is_noisy { 700 } else { 0 })
  rehearsal.kitchen.ignore_menu()
  for end in 200..700 by 2 {
    rehearsal.run_until(end)
    while rehearsal.kitchen.rng.below(3) == 0 { rehearsal.kitchen.slip_up() }
    if rehearsal.kitchen.rng.below(30) == 0 { rehearsal.scrap() }
    if rehearsal.kitchen.rng.below(75) == 0 { rehearsal.delay() }
  }

  rehearsal.finish()
}

test "a stop at any second reports the whole kitchen" (seed: u32) {
  var rehearsal = Rehearsal.new(seed, chaos_until: 700)
  for end in 200..700 {
    rehearsal.run_until(end)
    if rehearsal.kitchen.is_finished() { break }
    while rehearsal.kitchen.rng.below(30) == 0 { rehearsal.scrap() }
    expect rehearsal.caller.handover(1s * end).sorted() == rehearsal.kitchen.model.handover(end)
    if rehearsal.kitchen.rng.below(150) == 0 { rehearsal.delay() }
    if rehearsal.kitchen.rng.below(10) == 0 { rehearsal.kitchen.slip_up() }
  }
}
