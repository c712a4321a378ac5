# Notes

## Rules that must always hold
1. No task fires before its prerequisites have finished.
2. A repeated call, or a repeated answer, never gets a dish cooked twice.
3. A batch that has outlasted its holding limit, or has been scrapped, is never served. It gets exactly
   one remake order, even if it's a remake itself, it both spoils and is scrapped, or the `scrap` is
   repeated. No other batch gets any.
4. When a course slips, only unstarted work moves. Started work is called off only by a `scrap` of its
   own batch. Once it's acknowledged, only a `due` for its own ticket moves its due time.
5. A course goes out whole, in its turn, and never while the captain has it delayed.
6. If the cooks keep to their times, every dish of a course is ready just as it's served.
7. If each task takes the same time whenever it's cooked, every call is answered promptly, each `due`
   is true, each `done` time is exact to the second, and the scraps, the `undo`s and the captain's
   delays end, every course goes out, however wrong the menu's lengths are.
8. A `done` never makes a dish seem fresher than it is by leaving off the seconds, nor more than
   5 seconds fresher by waiting for the worker.
9. Within a batch, only an `undo` for its own ticket takes back a task's `done`, and it changes no other
   task's record. The course then isn't served until that task has been reported done again, or its
   dish has been remade.
10. While a batch is at risk, the chef's last warning about it is a `risk`, with a time no later than
    its limit.
11. If the cooks keep to their times and nothing else changes, obeying a `hurry` by its answer time saves
    every batch that it was about. A cook who is late isn't keeping to time, even after a true `due`.
12. The kitchen's clock follows the machine's forward, as after a sleep, but never backward. A suspend
    never puts it ahead.

## Other rules
These are the ones that neither SPEC.md nor README.md gives.

### The menu and the plan
- Courses are listed in order, at rising times, and each has a dish. Each dish has a task.
- If there's too little time before the first course, the worker plans the courses later.
- When a course slips, the later ones do too. Guests get the menu's time between two courses, even if
  that costs a remake. Finishing early can only bring forward a course that's running late.
- A dish can be served at exactly its holding limit. Times are whole seconds, rounded down.
- A task's due time counts from the last call before its `ack`.
- In measuring a task for the next batch, an `ack` counts if it was heard while the task wasn't on
  record as done, whatever time its `done` gives. Until the task is done, a plan that foresees its
  dish's remake gives it the length that it has now.

### Replies
- Any reply about a ticket that was never fired is refused, even once its batch has been scrapped.
- A `done` is refused if its time is still to come, or before the minute in which its ticket was
  fired, as 7:40 is for 19:40. If it also lacks seconds that it needs, it's asked for those.
- A `due` can give the present second. One whose time has passed is refused even for a finished task or
  an older batch.
- A `done` or a `due` that's refused is no `ack`. It's as if the station hadn't replied.
- A `scrap` or an `undo` counts from when it's heard, however long it waited. So a `done` just behind a
  `scrap` doesn't save its task from a `cancel`, and an `undo` saves a batch that a stray `done` has put
  past its limit, if the remake hasn't been ordered yet.
- An `undo` for a course that has been served is refused even for an older batch, or for prep that a
  later course needs.
- A `delay` is refused if its course has been served, or it's to before the course's time on the menu.

### Calls
- Only calls to stations are repeated. The chef isn't told again of a stall that an `undo` brings back.
- Each call carries the time when it was made, which a reader that has fallen behind should look at
  before it acts on a `serve`.
- The captain hears a course's time after each delay or remake of it, and otherwise only when it has
  moved by a minute or more. A batch's risk goes by the plan, even if the captain hasn't been told.
- Lines that are heard together bring only the warnings that hold after the last.
- A `hurry`'s answer time leaves out a task that's fired in the same round of calls. It counts any other
  unfired prep, even if another course will have that fired sooner, so a later answer sometimes works.

### Waiting and stopping
- A reply is timed when it arrives, even while the calls are stuck behind a slow reader. That holds
  for 4,096 waiting lines and 8 more for each task, and any beyond those are timed when there's room.
  After a suspend, the worker hears the waiting lines, up to that many, before it makes any call.
- A line may have waited since the input was last found empty, which an idle worker checks every
  50 ms. Once that's more than 5 seconds ago, each `done` with no time is refused until the input has
  been quiet for 50 ms. So is one in a flood that keeps the input from ever being empty for 5 seconds.
- The worker doesn't wait for standard error. If that's full, up to 1,000 messages are kept for later.
  Any more are dropped, and so are those still waiting when it exits.
- If the worker stops between a `scrap` and its calls, the report ends with that batch's tasks as they
  were at the `scrap`, since their stations are still at work, and then the batch itself.
- A stop gives up on its report if nobody reads it within 5 seconds of the signal.
