// Reports the state of the kitchen when the worker stops. It changes nothing.
part of caller

// What a chef needs to take over by hand: the state of all that has been fired and not yet served.
pub fn Caller.handover(self, now: Time) -> List<Text> {
  (@take_stock(now) + @report_scrapped()).map(call => call.line(@board.menu, now))
}

fn Caller.take_stock(self, now: Time) -> List<Call> {
  claim every call in result { is_accurate(call, @board, now) }

  // Nothing is left on a stove, or under a heat lamp, without the chef knowing of it.
  claim every id, task in @board.menu.tasks {
    if task.course >= @board.served.size and @board.stages[id] is not :waiting {
      any call in result { reports_task(call, id) }
    }
  }

  claim every id, dish in @board.menu.dishes {
    if dish.course >= @board.served.size and is_cooked(dish, @board.stages) {
      any call in result { reports_dish(call, id) }
    }
  }

  next_course = @board.served.size
  var unserved = List<Size>()
  for course in next_course..@board.menu.courses.size { unserved.push(course) }

  var calls: List<Call> = [:stopped(unserved)]
  for task, stage in @board.stages {
    if @board.menu.tasks[task].course < next_course { continue }
    if task_report(@board.ticket(task), stage) is some(call) { calls.push(call) }
  }

  for id, dish in @board.menu.dishes {
    if dish.course >= next_course and @board.keeps_until(id) is some(limit) {
      calls.push(if now <= limit { :holding(@batch(id), limit) } else { :spoiled(@batch(id)) })
    }
  }

  calls
}

// The batches that the kitchen hasn't yet been told to drop, so its stations are still at work.
fn Caller.report_scrapped(self) -> List<Call> {
  var calls = List<Call>()
  for scrap in @untold_scraps {
    for each_one in scrap.tickets {
      if task_report(each_one.ticket, each_one.stage) is some(call) { calls.push(call) }
    }
  }

  var batches = @untold_scraps.map(scrap => scrap.batch)
  batches.sort_by_int(batch => batch.dish)
  for batch in batches { calls.push(:spoiled(batch)) }
  calls
}

fn task_report(ticket: Ticket, stage: Stage) -> Call? {
  match stage {
    :waiting => none
    :fired(work) if work.is_acknowledged => :cooking(ticket, work.due)
    :fired(_) => :unanswered(ticket)
    :done(_) => :finished(ticket)
  }
}
