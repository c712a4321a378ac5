# Banquet Course Caller

Times a banquet kitchen's tasks so that each course finishes together. It works backward from the
serving times, repeats calls that nobody answers, and replans when speeches or cooks run late. It warns
of food that won't last, and orders a remake of any dish that has waited too long or been scrapped.

    stet build
    tmp/main menus/wedding.json --clock 18:15

That rehearses a wedding from 18:15, when the first task fires. Type `ack stock#1`, then
`delay starter 10m`, and then Ctrl-D to stop:

    18:15:00 captain: plan starter 19:00:00
    18:15:00 captain: plan main 19:40:00
    18:15:00 stove: fire stock#1 due 18:45:00
    ack stock#1
    delay starter 10m
    18:15:04 captain: plan starter 19:10:00
    18:15:04 captain: plan main 19:50:00
    18:15:06 chef: stopped before starter main
    18:15:06 chef: cooking stock#1 at stove due 18:45:00

Without `--clock` it keeps the local time. `--repeat 10s` changes how long it waits for a reply
before it asks again, which is 30s otherwise.

## The menu
[menus/wedding.json](menus/wedding.json) shows every field. A course has a `serve_at` time, its
`dishes`, and optionally some `prep`. A dish `holds` for a length of time once all its `tasks` are
done. A task `takes` a length of time at a `station`, and can come `after` other tasks of its dish,
or the prep of its course or an earlier one. Prep never spoils, so a remake doesn't repeat it.

Names are single words, and no two tasks share one. Times carry on past midnight, so write half past
midnight as `24:30`. If the worker is started before 06:00:00, by the local time or by `--clock`,
and the first course is at 24:00 or later, its clock starts 24 hours on. So 00:05 is 24:05, in calls
and replies alike, and a first course that has then passed is refused as usual. At any other start,
times count from the midnight before it.

## Calls and replies
Each is one line. A *ticket*, such as `sear#1`, is a task and the number of its dish's batch. **A
station cooks each ticket once,** however often it's called.

| Call, on standard output | Meaning |
|-|-|
| `grill: fire sear#1 due TIME` | Start this now. |
| `grill: repeat sear#1 due TIME` | No answer came. Start it only if you haven't, and answer either way. |
| `grill: check sear#1` | It's overdue. Report when it's done. If it's done already, say so again, with the time. |
| `grill: cancel sear#1` | Stop, since its batch was scrapped. It's called once, and needs no answer. |
| `chef: stalled sear#1 at grill` | That was the third repeat or check. |
| `chef: remake scallops#2` | Throw out the last batch. The new one's tasks will be fired in their turn. |
| `chef: risk scallops#1 until TIME` | It only keeps until then, which is before its course's planned time. |
| `chef: safe scallops#1` | It's no longer at risk. |
| `captain: plan starter TIME` | The course is now expected at this time. |
| `captain: hurry starter by TIME answer by TIME` | Its delay will cost a dish, unless it goes out by the first time. That `delay` is needed by the answer time. |
| `captain: serve starter soup#1 scallops#2` | Take it out. |

| Reply, on standard input | Meaning |
|-|-|
| `ack sear#1` | The station has started. |
| `due sear#1 19:05` | It will be done then, whether that's earlier or later. The latest line counts. |
| `due sear#1 5m` | It will be done that long after this line is heard. |
| `done sear#1` | It has just finished. |
| `done sear#1 19:02:30` | It finished earlier, so the holding limit counts from then. Of several reports, the earliest time counts. |
| `undo sear#1` | That ticket's `done` was a mistake. |
| `scrap scallops#1` | Throw out that batch, cooked or not. |
| `delay starter 10m` | Serve it that much later than is planned now, or add to an earlier delay. |
| `delay starter 19:25` | The room is ready at that time. This can also shorten an earlier delay. |

Other lines are ignored, with a message on standard error.

**A `done` with no time is refused if it may have waited more than 5 seconds** before the worker
could time it, as during a suspend, a sleep of the machine, or behind a full inbox. Standard error
says so. It's as if the station hadn't replied, so a `check` or a `repeat` follows, and the station
should answer with the time. The worker only sees the wait at its own input, and not any on the way
there.

**A `done` time with no seconds,** such as `19:02`, means the start of that minute. It's refused if its
ticket is under way and its dish holds less than 2m, and the station should send it again with seconds.

**A `due` is also an `ack`.** The plan moves unstarted work to suit, any stall of that task ends, and
its checks start afresh from the new time. It's refused if the time has passed, or the ticket was never
fired. For a finished task or an older batch, it changes nothing.

**A further `delay` with a length** doesn't count the wait for the course's own food. If its last `delay`
put it past its menu time, the length counts from the latest of that delay's time, now, and the menu's
gap after the previous course's planned or served time.

**An `undo`** takes back every `done` on record for its ticket. The task is under way again as it was
before, with the same due time, answer and count toward a stall, and isn't fired again. A `repeat` or
`check` that has fallen due comes at once, and an `ack` or `due` that came in between is still ignored.
Its next `done` counts as its first. It's refused if the ticket was never fired, its course has been
served, or a task that needs it has been fired and not since scrapped or remade. For a task that isn't
done, or an older batch, it changes nothing, so a remake that has been ordered stands.

**A `scrap`** brings a `cancel` for each task of the batch that's fired and not done, and then the usual
`remake`. It's refused for an unknown dish, a course that has been served, or a batch with no task
fired. Otherwise, for an older batch, it changes nothing. If the worker stops before those calls, its
report lists the batch as `spoiled`.

**Warnings.** A batch is at risk when all its tasks have been fired, and its limit is before its
course's planned time. For that limit, a task that isn't done ends at its due time, or now if that's
later. The chef hears `risk` at once, and again whenever the limit becomes earlier than the time last
given. `safe` follows when the risk is over, unless the batch is being remade or served. A warning
changes nothing: unless the chef scraps, or the plan improves, the dish spoils and is remade.

Whenever a course gets any `risk` calls, the captain also hears one `hurry`, with the earliest limit of
its batches at risk, if the course could be planned for that time or sooner but for its own delay.
A `delay` to that time works until the answer time, if the cooks keep to their times. That's the first
time, less the longest chain of unfired tasks that the course needs, including prep.

An earlier unserved course can get the `hurry` instead, for that limit less the menu's time between the
two. It does if a `delay` to that time would be taken, and would alone leave no batch at risk in those
two courses or any between. Its answer time is the earliest that any of them would then need. A course
that's owed several at once gets one, with the earliest of each time.

**A silent station** goes on being called. While a task is stalled, the last task of each dish in its
course and the later ones is held back, so that no more food is finished only to spoil. Anyone, such
as the chef, may answer for the station.

**If the menu's lengths are wrong,** dishes can spoil in turn, each while another is being remade.
So only a dish's first two batches are timed by the menu. From its third on, each of its tasks is
given the length that it took in the batch before, in plans, firing times and `due` times. That runs
from the last call before the task's `ack`, or from its `fire` if no `ack` came before it was done,
to its done time on record, and is at least 1s. A scrapped batch counts too, and a task that wasn't
done in it keeps the length that it had. Prep and holding limits don't change.

With that, every course goes out if each task takes the same time whenever it's cooked, every call
is answered promptly, each `due` is true, each `done` time is exact to the second, and the scraps, the
`undo`s and the captain's delays end. But nobody can know how long the next batch will take, and remakes
have no cap. A task whose time keeps changing, by more than the dishes hold, can still keep its course
from going out.

**To stop,** end the input, or send SIGINT, SIGTERM or SIGHUP. The chef is told which tasks of the
unserved courses are `finished`, `cooking` or `unanswered`, and which dishes are `holding` or
`spoiled`. Nothing is saved, so the chef takes over from that list.

It exits with 0 when all is served, 1 if the input ends first, 2 for a bad menu or option, and 3 if
its calls can't be written. After a signal, it ends by that signal.

## Limits
- A dish's limit counts from its last task. So a part that's done earlier, such as fish that waits for
  its chips, can be served at any age, unless it's a dish of its own.
- A course is only sure to go out if its `done` times are exact to the second. One with no seconds is
  still taken for a dish that holds 2m or more, or as a second report. It can make the dish seem up to
  59s older, and its task that much shorter in the next batch, which can cost remakes.
- A `hurry` goes by the plan for the courses before it. One of those can still slip if a task takes
  longer than it was given, even after a true `due`, since that can lengthen its dish's remake.
- A late `done` with no time in a second batch makes that task too long in the third.
- A stray `done` can't be taken back once it has had a course served, or a task fired that needs it.
  Either can happen at once. The chef can still `scrap` the dish that was started too soon.
- After a stray `done` on prep, a `scrap` can fire the dish again at once on the same prep. The way out
  is `delay`, then `scrap`, then `undo`.
- A task with a stray `done` gets no `cancel` when its batch is scrapped, unless the `undo` comes first.
- Stations have no capacity. To keep two tasks of a dish apart, make one come after the other.
- A course is served when `serve` is called. If that reaches the captain late, as on a paused terminal,
  a dish that spoils meanwhile gets no remake.
- Calls don't wait for an overflowing inbox, or a flood would stop them. So if a line waits behind more
  than 4,096 others, such as a `scrap`, an `undo` or a `done` that corrects an earlier report, the
  course can be served before it's heard.
- A `due` with a length counts from when it's heard, however long it waited, and isn't refused for
  that. So after a suspend, its due time, and a warning that goes by it, can be late until the `done`
  comes.
- A signal sent during a suspend gives a report without the lines that were waiting.
- Summer time isn't followed. For the rest of the night that it changes, the times in calls and replies
  are an hour off the wall clock.
- A restart begins afresh. It fires the first batch's tickets again, knows of no delay or remake, and
  refuses a `done` with a time from before the restart.
- If the machine's clock is set back and then put right, that counts as a sleep. It may cost a remake
  or bring a course forward.

## What's proved
These hold for every menu and every order of events. They go by the menu as it was read, and by what
the kitchen reports: a task counts as done when a `done` says so, even a stray one. The proofs stop
before the lines of text, and nothing proves that a task does get fired or a course does get served.

**The record of the kitchen** (src/board.stet)
- A task fires only when its prerequisites are done, and no ticket is fired twice.
- A repeated `ack` changes no task, and nor does a reply for an old batch. A repeated `done` can only
  make its task's time earlier.
- Work that's under way is called off only by a `scrap` of its own batch. Once it's acknowledged, only
  a `due` for its own ticket moves its due time. A delay changes no task's state.
- Prep and a dish's first two batches are given the menu's lengths. In a later batch, each task is
  given the time that the record says it took in the one before, or 1s if that's more. If a `scrap`
  came before it was done, it keeps its length.
- A course is served only in its turn, when the room is ready, with every task done and no dish past
  its holding limit. Its tasks then stay done.
- Once a `done` has been taken back, its course isn't served until that ticket has been reported done
  again, or its dish has gone on to a new batch.

**The calls** (src/caller.stet), each time that the worker decides what to call
- Each `fire` is for a new ticket, whose prerequisites are done. Each `repeat` is for a ticket that
  has been fired and not acknowledged. Only a latest batch's tickets are repeated, checked or stalled.
- Each task that was fired and not done when its batch was scrapped gets one `cancel`, and no other
  task gets any.
- Every station whose reply is overdue gets a `repeat` or a `check` for that ticket. That an
  unanswered `fire` gets the `repeat` is only tested.
- Each batch that has been scrapped, or is unserved and past its limit, gets exactly one `remake`, and
  no other batch gets any.
- While a batch is at risk, the chef's last warning about it is a `risk`, with a time no later than its
  limit.
- No call finishes work that's under way, or takes back a `done` except by a remake of its dish.
- A course counts as served just when its `serve` is called. That call names its dishes' latest
  batches, so never one that was scrapped.
- A stop's report lists every fired task and every cooked dish of the unserved courses, each with its
  ticket or batch, its state and any time, as the record has them. That it lists a batch that has just
  been scrapped is only tested.

**The replies** (src/caller.stet). What's proved is the rule for each kind of reply. That every line
reaches its rule, with the time that it gave, is only tested.
- A `done` with no time is refused if it may have waited more than 5 seconds, and otherwise stands
  for the time when it was heard. Finding how long it may have waited is only tested.
- A `done` with no seconds is refused if its ticket is under way and its dish holds less than 2m. Where
  it's taken for the latest batch, its task is on record as done no later than the start of that minute.
  Telling whether a time has seconds is only tested.
- Any other `done` for a fired task of the latest batch is taken, unless its time is impossible. The
  task is then on record as done no later than that.
- A `due` for work that's under way is taken, unless its time has passed. It acknowledges the work,
  ends its stall, and starts the wait for its next `check` from that time. No other `due` changes a task.
- An `undo` for a fired task of the latest batch is taken, unless its course has been served, or a task
  that needs it has been fired and not since scrapped or remade. The task is then under way just as it
  was before its `done`, and no other task changes. One for an older batch changes nothing.
- Within a batch, no other line takes back a `done`, and only a `done` for its own ticket finishes a task.
- A `scrap` of the latest batch is taken, unless its course has been served or none of it has been
  fired. It drops that batch at once, and one for an older batch changes nothing.
- A `delay` until a time is taken, unless the course has been served or that's before its time on the
  menu. One with a length, if it's taken, counts from the time that's given above.
- A line that's refused changes nothing.

**The plan** (src/plan.stet)
- No course is planned for the past, before the room is ready, before its fired work is due, or
  sooner after the previous course than the menu has it.
- Apart from a stall, each task is planned to end before what needs it, and the last tasks of a
  course to end together, just as it's served. That the plan leaves enough time for the tasks that
  haven't been fired is only tested.
- A stall puts off the last tasks of the dishes in its course and the later ones, and nothing else.

## What's checked at run time
A menu's tasks are in order, and need no part of another dish. The proofs rely on that, and it's
checked once, when the menu has been read. Indexes that aren't proved are checked where they're used.

## What's only tested
- That a course is planned no later than it has to be, and around its remakes, and that tasks are
  fired and courses served at their planned times.
- That every course goes out, however wrong the menu's lengths are, if the cooks are consistent.
- What the captain is told of the plan, including each `hurry` and that obeying it in time saves its
  batches, and when the chef is told of a stall.
- That a `risk` gives the exact limit, and that a warning comes only when it's called for.
- That a reply is refused if a `scrap` kept its ticket from being fired, and when an `undo` for an older
  batch is refused.
- Reading menus and replies, and writing the calls.
- The clock and its start, that a suspend counts once wherever it falls, the timing of replies behind a
  slow reader, hearing the lines that waited while the worker was suspended, and stopping.

The tests play random banquets with lost, late and repeated lines, true and false `due`s, stray
`done`s, times with no seconds, `undo`s, scraps, delays and stops, both against the caller and through
the whole command, which they also suspend. A referee checks the rules from the lines alone, and a plain
model says just which calls are due in each second.

Scripts serve a menu of 200,000 tasks, take back a `done` for as many, scrap 100,000 dishes that are at
risk, save as many courses with one `hurry`, stop the program while its output is stuck, run it while its
standard error is, and suspend it while replies wait in a pipe or a terminal. That a station cooks a
ticket once is up to it.
