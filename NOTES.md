# Notes

## Open questions
- **Is a cook who is late, but true to a `due`, keeping to time for rule 14?** It's read as no. It only
  matters if an earlier course is waiting on a dish's third or later batch, while the batch before is
  still cooking and will take longer than it was given. Once that's done, the remake is given the longer
  time, the earlier course slips, and an obeyed `hurry` can fail. Closing that would change the plan,
  which would have to foresee a remake's length from a `due`.

## Rules that must always hold
1. No task fires before its prerequisites have finished.
2. A repeated call, or a repeated answer, never gets a dish cooked twice.
3. A batch that has outlasted its holding limit, or has been scrapped, is never served.
4. Each such batch gets exactly one remake order, even if it both spoils and is scrapped, or the
   `scrap` is repeated. No other batch gets any.
5. When a course slips, only unstarted work moves. Started work is called off only by a `scrap` of its
   own batch. Once it's acknowledged, only a `due` for its own ticket moves its due time.
6. A course goes out whole, in its turn, and never while the captain has it delayed.
7. If the cooks keep to their times, every dish of a course is ready just as it's served.
8. If each task takes the same time whenever it's cooked, every call is answered promptly, each `due`
   is true, each `done` time is exact to the second, and the scraps, the `undo`s and the captain's
   delays end, every course goes out, however wrong the menu's lengths are.
9. Time that a reply spent waiting for the worker never makes a dish seem more than 5 seconds fresher
   than it is.
10. While a batch is at risk, the chef's last warning about it is a `risk`, with a time no later than
    its limit.
11. Once a `done` has been taken back, its course isn't served until that task has been reported done
    again, or its dish has been remade.
12. Within a batch, only an `undo` for its own ticket takes back a task's `done`. It changes no other
    task's record.
13. A `done` time without seconds never makes a dish seem fresher than it is.
14. If the cooks keep to their times and nothing else changes, obeying a `hurry` by its answer time saves
    every batch that it was about.
15. A suspend never puts the kitchen's clock ahead.

## Other rules
- "Exactly one remake order" is one for each batch that spoils, so a spoiled remake gets its own.
- A warning changes nothing in the kitchen. Unless the chef scraps a batch, no remake is ordered until
  its limit has passed, even if it's clear that it won't last.
- A batch's risk goes by its course's time in the plan, even if that has moved too little for the
  captain to be told. Lines that are heard together bring only the warnings that hold after the last.
- For a `hurry`, a course still can't go before its time on the menu, or too soon after the course
  before it, which keeps its own delay. So if two courses' delays would each cost a dish, that dish
  brings no `hurry`, even once one of them has been shortened, unless it gets another `risk`.
- A `hurry`'s answer time leaves out a task that's fired in the same round of calls. It counts any other
  unfired prep, even if another course will have that fired sooner, so a later answer sometimes works.
- A `scrap` counts from when it's heard, so a `done` just behind it doesn't save its task from a
  `cancel`. If the worker stops before the `cancel`, its report ends with the batch's tasks as they
  were at the `scrap`, since their stations are still at work, and then the batch as `spoiled`.
- If a batch was scrapped before one of its tickets was fired, a reply about that ticket is refused.
- A `due` can give the present second. One whose time has passed is refused even for a finished task or
  an older batch, and a refused `due` isn't an `ack`.
- Only work in a dish's latest batch, or prep, stands in the way of an `undo`. So prep's `done` can be
  taken back once the batches that were started on it have been scrapped or remade, until the next
  task that needs it is fired.
- An `undo` for a course that has been served is refused even for an older batch, or for prep that a
  later course needs.
- An `undo` counts from when it's heard, however long it waited. It saves a batch that a stray `done`
  has put past its limit, if the remake hasn't been ordered yet. Just behind a `scrap`, it's for an
  older batch, so its task gets no `cancel`.
- A task that was stalled before its `done` is stalled again after an `undo`, and the chef isn't told
  a second time.
- Later courses slip too. Guests get the menu's time between two courses, even if that costs a remake.
- A dish can be served at exactly its holding limit. Times are whole seconds, rounded down.
- A task's length counts from the last call before its `ack`. Finishing early can only bring forward
  a course that's running late.
- In measuring a task for the next batch, an `ack` counts if it was heard while the task wasn't on
  record as done, whatever time its `done` gives. Until the task is done, a plan that foresees its
  dish's remake gives it the length that it has now.
- A `done` is refused if its time is still to come, or before the minute in which its ticket was
  fired, as 7:40 is for 19:40. It's then as if the station hadn't replied. A time with no seconds
  means the start of that minute, even if an earlier report was more exact.
- A `done` that's refused for having no seconds is asked for them even if its time is also impossible,
  and is no `ack`. Prep never needs them.
- The captain hears a course's time after each delay or remake of it, and otherwise only when it has
  moved by a minute or more.
- A delay can't put a course before its time on the menu. A repeated `delay` with a length counts
  twice, and one with a time doesn't.
- The worker won't start once the first course's time has passed. If there's merely too little time,
  it plans the courses later.
- Courses are listed in order, at rising times, and each has a dish. Each dish has a task.
- The kitchen's clock follows the machine's forward, as after a sleep, but never backward.
- Only calls to stations are repeated. Each call carries the time when it was made, which a reader
  that has fallen behind should look at before it acts on a `serve`.
- A reply is timed when it arrives, even while the calls are stuck behind a slow reader. That holds
  for 4,096 waiting lines and 8 more for each task, and any beyond those are timed when there's room.
- A line may have waited since the input was last found empty, which an idle worker checks every
  50 ms. Once that's more than 5 seconds ago, each `done` with no time is refused until the input has
  been quiet for 50 ms. So is one in a flood that keeps the input from ever being empty for 5 seconds.
- After it has been suspended, the worker hears the lines that are waiting, up to that many, before it
  makes any call. But if a signal stops it first, its report leaves them out.
- The worker doesn't wait for standard error. If that's full, up to 1,000 messages are kept for later.
  Any more are dropped, and so are those still waiting when it exits.
- A stop gives up on its report if nobody reads it within 5 seconds of the signal.
