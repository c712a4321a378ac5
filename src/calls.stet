// Makes each round of calls: all that has fallen due since the last.
part of caller

// Slow cooks move a course a second at a time, and the captain needn't hear of each.
const drift_worth_telling = 1m

// Does all that's due, and returns the lines to say. Call it at each tick, and after hearing news.
pub fn Caller.advance(edit self, now: Time) -> List<Text> {
  calls = @make_calls(now)
  calls.map(call => call.line(@board.menu, now))
}

fn Caller.make_calls(edit self, now: Time) -> List<Call> {
  // A dish that was scrapped or has waited too long gets exactly one order, for a new batch. No
  // other gets any.
  claim every dish in 0..@board.menu.dishes.size {
    result.count(call => orders_remake(call, dish))
      == if is_scrapped(old @untold_scraps, dish) or needs_remake(old @board, dish, now) {
        1
      } else {
        0
      }
  }

  claim every dish, batch in old @board.batches {
    @board.batches[dish] == if needs_remake(old @board, dish, now) { batch + 1 } else { batch }
  }

  // Scrapped work that was under way is canceled, and no other. Nothing is left to be called twice.
  claim canceled_tickets(result) == tickets_to_cancel(old @untold_scraps)
  claim @untold_scraps.is_empty()

  // No call ends work that's under way, or moves its due time once it's acknowledged.
  claim every task, stage in old @board.stages {
    if stage is :fired(was) {
      @board.stages[task] is :fired(work)
        and (not was.is_acknowledged or work.is_acknowledged and work.due == was.due)
    }
  }

  // Nor does any call take back a `done`, except by a remake of its dish.
  claim every task, stage in old @board.stages {
    if stage is :done(_) and @board.stages[task] != stage {
      @board.menu.tasks[task].dish is some(dish)
        and @board.batches[dish] > (old @board.batches)[dish]
    }
  }

  // A station that owes a reply is asked again, under the same ticket.
  claim every task, stage in old @board.stages {
    if owes_reply(stage, now, @patience) {
      any call in result { asks_after(call, old @board, task) }
    }
  }

  // Nobody is told to cook what isn't ready to be cooked, or to serve what isn't fit to eat.
  claim every call in result { is_safe(call, @board, now) }

  // The warnings are always brought up to date, and those on record are the last that were given.
  claim Caller.follow_plan returned _
  claim are_told(result, old @warnings.last_risks, @warnings.last_risks)

  // A course counts as served only if the captain is told to take it out.
  claim @board.served.size == old @board.served.size + result.count(call => call is :serve(_, _))

  // The board issues each ticket once in a whole run, and only those tickets are fired.
  claim @board.issued == old @board.issued + fired_tickets(result)

  scraps = replace(edit @untold_scraps, [])
  cancels = @cancel_scrapped(scraps)
  remakes = @order_remakes(scraps, now)
  reminders = @remind(now)
  planned = @follow_plan(now)
  prove canceled_tickets(remakes + reminders + planned).is_empty()
  prove every call in cancels { is_safe(call, @board, now) }
  prove every call in reminders { is_safe(call, @board, now) }
  prove fired_tickets(cancels + remakes + reminders).is_empty()
  prove every dish in 0..@board.menu.dishes.size {
    cancels.count(call => orders_remake(call, dish)) == 0
      and reminders.count(call => orders_remake(call, dish)) == 0
      and planned.count(call => orders_remake(call, dish)) == 0
  }

  prove every dish in 0..@board.menu.dishes.size {
    (cancels + remakes + reminders).count(call => warns_of(call, dish)) == 0
  }

  cancels + remakes + reminders + planned
}

// Makes a plan, and the calls that follow from it.
fn Caller.follow_plan(edit self, now: Time) -> List<Call> {
  proved require @untold_scraps.is_empty()
  claim every call in result {
    call is not :cancel(_) | :remake(_) and is_safe(call, @board, now)
  }

  claim @board.served.size == old @board.served.size + result.count(call => call is :serve(_, _))
  claim @board.issued == old @board.issued + fired_tickets(result)
  claim @board.batches == old @board.batches
  claim every task, stage in old @board.stages { stage is :waiting or @board.stages[task] == stage }
  claim are_told(result, old @warnings.last_risks, @warnings.last_risks)

  // While a batch is at risk, its last warning is a `risk`, with a time no later than its limit.
  claim every id, dish in @board.menu.dishes {
    planned = plan.make(old @board, now).serve_at[dish.course]
    if dish.course >= @board.served.size and spoils_before(planned, dish, @board.stages, now) {
      @warnings.last_risks[id] is some(risk)
        and risk.batch == @batch(id)
        and keeps_until(risk.until, dish, @board.stages, now)
    }
  }

  // Serving a course at its planned time leaves the rest of the plan as it is. So does firing a
  // dish's last task, which ends just as its course is due, and so can't put it at risk.
  timing = plan.make(@board, now)
  serving = @serve(timing, now)
  news = @announce(timing)
  alerts = @warnings.update(@board, timing)
  fires = @fire_tasks(timing, now)

  // These come after the fires, since an answer time leaves out what was just fired.
  hurry_calls = hurries.calls_for(alerts, @board, timing)

  // The warnings came before the fires, so show that no dish at risk has just had a task fired.
  prove every id, task in @board.menu.tasks {
    if (old @board.stages)[id] is :waiting and @board.stages[id] is :fired(work) {
      not is_last(@board.menu, id) or work.due >= timing.serve_at[task.course]
    }
  }

  prove every dish in @board.menu.dishes {
    if spoils_before(timing.serve_at[dish.course], dish, @board.stages, now) {
      every task in dish.first..dish.end { @board.stages[task] == (old @board.stages)[task] }
    }
  }

  prove every dish in 0..@board.menu.dishes.size {
    (serving + news).count(call => warns_of(call, dish)) == 0
      and hurry_calls.count(call => warns_of(call, dish)) == 0
      and fires.count(call => warns_of(call, dish)) == 0
  }

  prove every call in serving { is_safe(call, @board, now) }
  prove (news + alerts + hurry_calls).count(call => call is :serve(_, _)) == 0
    and fires.count(call => call is :serve(_, _)) == 0
  prove fired_tickets(serving + news + alerts + hurry_calls).is_empty()
  serving + news + alerts + hurry_calls + fires
}

fn Caller.cancel_scrapped(self, scraps: [Scrap]) -> List<Call> {
  proved require every scrap in scraps {
    every each_one in scrap.tickets { is_dropped(each_one.ticket, @board) }
  }

  claim every call in result { call is :cancel(ticket) and is_dropped(ticket, @board) }
  claim canceled_tickets(result) == tickets_to_cancel(scraps)

  var calls = List<Call>()
  for scrap in scraps {
    for each_one in scrap.tickets {
      if each_one.stage is :fired(_) { calls.push(:cancel(each_one.ticket)) }
    }
  }

  calls
}

fn Caller.order_remakes(edit self, scraps: [Scrap], now: Time) -> List<Call> {
  proved require @untold_scraps.is_empty()
  proved require every scrap in scraps { scrap.batch.dish < @board.menu.dishes.size }

  // No spoiled dish is overlooked.
  claim every dish in @board.menu.dishes {
    dish.course < @board.served.size or not has_outlasted(dish, @board.stages, now)
  }

  claim every dish in 0..@board.menu.dishes.size {
    result.count(call => orders_remake(call, dish))
      == if is_scrapped(scraps, dish) or needs_remake(old @board, dish, now) { 1 } else { 0 }
  }

  claim every dish, batch in old @board.batches {
    @board.batches[dish] == if needs_remake(old @board, dish, now) { batch + 1 } else { batch }
  }

  claim every id, task in @board.menu.tasks {
    @board.stages[id] == (old @board.stages)[id]
      or task.dish is some(dish) and @board.batches[dish] > (old @board.batches)[dish]
  }

  claim every call in result { call is :remake(_) and is_safe(call, @board, now) }
  claim every task, stage in old @board.stages {
    if stage is :fired(_) {
      @board.stages[task] == stage
        and batch_of(@board.menu, @board.batches, task)
          == batch_of(@board.menu, old @board.batches, task)
    }
  }

  was_scrapped = scrapped_dishes(scraps, @board.menu.dishes.size)
  var calls = List<Call>()
  for dish in 0..@board.menu.dishes.size {
    invariant identical(@board.menu, old @board.menu) and @board.served == old @board.served
    invariant every call in calls { call is :remake(batch) and batch.dish < dish }
    invariant every call in calls { is_safe(call, @board, now) }
    invariant every id, task in @board.menu.tasks {
      (task.dish is some(owner)
          and owner < dish
          and @board.batches[owner] > (old @board.batches)[owner])
        or @board.stages[id] == (old @board.stages)[id]
    }

    invariant every id, other in @board.menu.dishes {
      id >= dish
        or other.course < @board.served.size
        or not has_outlasted(other, @board.stages, now)
    }

    invariant every other, batch in old @board.batches {
      @board.batches[other]
        == if other < dish and needs_remake(old @board, other, now) { batch + 1 } else { batch }
    }

    invariant every other in 0..@board.menu.dishes.size {
      calls.count(call => orders_remake(call, other))
        == if other < dish
            and (is_scrapped(scraps, other) or needs_remake(old @board, other, now)) {
              1
            } else {
              0
            }
    }

    // A scrapped dish is on its next batch already, so the board leaves it as it is.
    if @board.remake(dish, now) or was_scrapped[dish] {
      calls.push(:remake(@batch(dish)))
      @announced[@board.menu.dishes[dish].course] = none
    }
  }

  calls
}

fn scrapped_dishes(scraps: [Scrap], dish_count: Size) -> List<Bool> {
  proved require every scrap in scraps { scrap.batch.dish < dish_count }
  claim result.size == dish_count
  claim every dish in 0..dish_count { result[dish] == is_scrapped(scraps, dish) }

  var was_scrapped = List.filled(dish_count, false)
  for scrap in scraps { was_scrapped[scrap.batch.dish] = true }
  was_scrapped
}

fn Caller.remind(edit self, now: Time) -> List<Call> {
  claim every task, stage in old @board.stages {
    if owes_reply(stage, now, @patience) {
      any call in result { asks_after(call, old @board, task) }
    }
  }

  claim every call in result {
    call is :repeat(_, _) | :check(_) | :stalled(_) and is_safe(call, @board, now)
  }

  claim every task, stage in old @board.stages {
    if stage is :fired(was) {
      @board.stages[task] is :fired(work)
        and (not was.is_acknowledged or work.is_acknowledged and work.due == was.due)
    } else {
      @board.stages[task] == stage
    }
  }

  var calls = List<Call>()
  for task in 0..@board.stages.size {
    invariant every call in calls {
      call is :repeat(ticket, _) | :check(ticket) | :stalled(ticket)
        and ticket.task < task
        and is_safe(call, @board, now)
    }

    work = @board.remind(task, now, @patience) else continue
    ticket = @board.ticket(task)
    calls.push(if work.is_acknowledged { :check(ticket) } else { :repeat(ticket, work.due) })
    if work.reminders == reminders_to_stall { calls.push(:stalled(ticket)) }
  }

  calls
}

fn Caller.serve(edit self, timing: Plan, now: Time) -> List<Call> {
  claim every call in result { call is :serve(_, _) and is_safe(call, @board, now) }
  claim @board.served.size == old @board.served.size + result.size

  course = @board.served.size
  if @is_finished() or now < timing.serve_at[course] or not @board.serve(now) { return [] }

  var batches = List<Batch>()
  for id, dish in @board.menu.dishes {
    invariant every batch in batches {
      batch.dish < id
        and @board.menu.dishes[batch.dish].course == course
        and batch.number == @board.batches[batch.dish]
    }

    invariant every other in 0..id {
      @board.menu.dishes[other].course != course or any batch in batches { batch.dish == other }
    }

    if dish.course == course { batches.push(@batch(id)) }
  }

  [:serve(course, batches)]
}

fn Caller.announce(edit self, timing: Plan) -> List<Call> {
  claim every call in result { call is :plan(_, _) }

  var calls = List<Call>()
  for course in @board.served.size..timing.serve_at.size {
    at = timing.serve_at[course]
    if @announced[course] is some(told) and (at - told).abs() < drift_worth_telling { continue }
    @announced[course] = at
    calls.push(:plan(course, at))
  }

  calls
}

fn Caller.fire_tasks(edit self, timing: Plan, now: Time) -> List<Call> {
  proved require @untold_scraps.is_empty()
  claim every call in result { call is :fire(_, _) and is_safe(call, @board, now) }
  claim @board.issued == old @board.issued + fired_tickets(result)
  claim every task, stage in old @board.stages {
    @board.stages[task] == stage
      or stage is :waiting
        and @board.stages[task] is :fired(work)
        and work.due == now + @board.lengths[task]
        and task < timing.start_at.size
        and timing.start_at[task] <= now
  }

  var calls = List<Call>()
  for task, start in timing.start_at {
    if start <= now and @board.fire(task, now) is some(ticket) {
      calls.push(:fire(ticket, now + @board.lengths[task]))
    }
  }

  calls
}
