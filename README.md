# Banquet Course Caller

This command calls the tasks of a banquet's kitchen, so that all the dishes of each course are ready
together. The chef gives it a menu. It works backward from the serving times, tells each station when
to start, and repeats calls that nobody answers. When speeches or cooks run late, it makes a new plan.
It warns of food that won't last, and orders a remake of any dish that has waited too long or been
scrapped.

## Running it
It writes its calls to standard output, and reads the kitchen's replies from standard input. This
example serves a breakfast that takes eight seconds to cook, with the shell playing the cooks:

    stet build
    {
      sleep 2; echo 'ack fry#1'; echo 'done brown#1'
      sleep 4; echo 'done fry#1'; echo 'done butter#1'
      sleep 4
    } | tmp/main menus/breakfast.json --clock 07:59:52

It prints these calls, and exits with 0:

    07:59:52 captain: plan breakfast 08:00:00
    07:59:52 stove: fire fry#1 due 08:00:00
    07:59:52 grill: fire brown#1 due 07:59:56
    07:59:56 pass: fire butter#1 due 08:00:00
    08:00:00 captain: serve breakfast egg#1 toast#1

To *fire* a task is to tell its station to start. These cooks are a little quick, but the butter and
the course still wait for their times. The last `sleep` keeps the input open, since its end would stop
the worker.

For a real banquet, run `tmp/main MENU`, which keeps the local time, and type the replies or pipe them
in. `--clock` starts the kitchen's clock at another time, for a rehearsal. `--repeat 10s` changes how
long it waits for a reply before it asks again, which is 30s otherwise and has to be at least 1s.

## The menu
[menus/wedding.json](menus/wedding.json) shows every field. A course has a `serve_at` time, its
`dishes`, and optionally some `prep`. A dish `holds` for a length of time once all its `tasks` are
done. A task `takes` a length of time at a `station`, and can come `after` other tasks of its dish,
or the prep of its course or an earlier one. Prep never spoils, so a remake doesn't repeat it.

Names are single words, and no two tasks share one. Times carry on past midnight, so write half past
midnight as `24:30`. If the worker is started before 06:00:00, by the local time or by `--clock`,
and the first course is at 24:00 or later, its clock starts 24 hours on. So 00:05 is 24:05, in calls
and replies alike. At any other start, times count from the midnight before it. Either way, the worker
won't start once the first course's time has passed.

## Calls and replies
Each is one line. A *ticket*, such as `sear#1`, is a task and the number of its dish's batch. **A
station cooks each ticket once,** however often it's called.

| Call, on standard output | Meaning |
|-|-|
| `grill: fire sear#1 due TIME` | Start this now. |
| `grill: repeat sear#1 due TIME` | No answer came. Start it only if you haven't, and answer either way. |
| `grill: check sear#1` | It's overdue. Report when it's done. If it's done already, say so again, with the time. |
| `grill: cancel sear#1` | Stop, since its batch was scrapped. It's called once, and needs no answer. |
| `chef: stalled sear#1 at grill` | That was the third repeat or check. |
| `chef: remake scallops#2` | Throw out the last batch. The new one's tasks will be fired in their turn. |
| `chef: risk scallops#1 until TIME` | It only keeps until then, which is before its course's planned time. |
| `chef: safe scallops#1` | It's no longer at risk. |
| `captain: plan starter TIME` | The course is now expected at this time. |
| `captain: hurry starter by TIME answer by TIME` | Its delay will cost a dish, unless it goes out by the first time. That `delay` is needed by the answer time. |
| `captain: serve starter soup#1 scallops#2` | Take it out. |

| Reply, on standard input | Meaning |
|-|-|
| `ack sear#1` | The station has started. |
| `due sear#1 19:05` | It will be done then, whether that's earlier or later. The latest line counts. |
| `due sear#1 5m` | It will be done that long after this line is heard. |
| `done sear#1` | It has just finished. |
| `done sear#1 19:02:30` | It finished earlier, so the holding limit counts from then. Of several reports, the earliest time counts. |
| `undo sear#1` | That ticket's `done` was a mistake. |
| `scrap scallops#1` | Throw out that batch, cooked or not. |
| `delay starter 10m` | Serve it that much later than is planned now, or add to an earlier delay. |
| `delay starter 19:25` | The room is ready at that time. This can also shorten an earlier delay. |

Other lines are ignored, with a message on standard error.

**A `done` with no time is refused if it may have waited more than 5 seconds** before the worker
could time it, as during a suspend, a sleep of the machine, or behind a full inbox. Standard error
says so. It's as if the station hadn't replied, so a `check` or a `repeat` follows, and the station
should answer with the time. The worker only sees the wait at its own input, and not any on the way
there.

**A `done` time with no seconds,** such as `19:02`, means the start of that minute. It's refused if its
ticket is under way and its dish holds less than 2m, and the station should send it again with seconds.

**A `due` is also an `ack`.** The plan moves unstarted work to suit, any stall of that task ends, and
its checks start afresh from the new time. It's refused if the time has passed, or the ticket was never
fired. For a finished task or an older batch, it changes nothing.

**A further `delay` with a length** doesn't count the wait for the course's own food. If its last `delay`
put it past its menu time, the length counts from the latest of that delay's time, now, and the menu's
gap after the previous course's planned or served time.

**An `undo`** takes back every `done` on record for its ticket. The task is under way again as it was
before, with the same due time, answer and count toward a stall, and isn't fired again. A `repeat` or
`check` that has fallen due comes at once, and an `ack` or `due` that came in between is still ignored.
Its next `done` counts as its first. It's refused if the ticket was never fired, its course has been
served, or a task that needs it has been fired and not since scrapped or remade. For a task that isn't
done, or an older batch, it changes nothing, so a remake that has been ordered stands.

**A `scrap`** brings a `cancel` for each task of the batch that's fired and not done, and then the usual
`remake`. It's refused for an unknown dish, a course that has been served, or a batch with no task
fired. Otherwise, for an older batch, it changes nothing. If the worker stops before those calls, its
report lists the batch as `spoiled`.

**Warnings.** A batch is at risk when all its tasks have been fired, and its limit is before its
course's planned time. For that limit, a task that isn't done ends at its due time, or now if that's
later. The chef hears `risk` at once, and again whenever the limit becomes earlier than the time last
given. `safe` follows when the risk is over, unless the batch is being remade or served. A warning
changes nothing: unless the chef scraps, or the plan improves, the dish spoils and is remade.

Whenever a course gets any `risk` calls, the captain also hears one `hurry`, with the earliest limit of
its batches at risk, if the course could be planned for that time or sooner but for its own delay.
A `delay` to that time works until the answer time, if the cooks keep to their times. That's the first
time, less the longest chain of unfired tasks that the course needs, including prep.

An earlier unserved course can get the `hurry` instead, for that limit less the menu's time between the
two. It does if a `delay` to that time would be taken, and would alone leave no batch at risk in those
two courses or any between. Its answer time is the earliest that any of them would then need. A course
that's owed several at once gets one, with the earliest of each time.

**A silent station** goes on being called. While a task is stalled, the last task of each dish in its
course and the later ones is held back, so that no more food is finished only to spoil. Anyone, such
as the chef, may answer for the station.

**If the menu's lengths are wrong,** dishes can spoil in turn, each while another is being remade.
So only a dish's first two batches are timed by the menu. From its third on, each of its tasks is
given the length that it took in the batch before, in plans, firing times and `due` times. That runs
from the last call before the task's `ack`, or from its `fire` if no `ack` came before it was done,
to its done time on record, and is at least 1s. A scrapped batch counts too, and a task that wasn't
done in it keeps the length that it had. Prep and holding limits don't change.

With that, every course goes out if each task takes the same time whenever it's cooked, every call
is answered promptly, each `due` is true, each `done` time is exact to the second, and the scraps, the
`undo`s and the captain's delays end. But nobody can know how long the next batch will take, and remakes
have no cap. A task whose time keeps changing, by more than the dishes hold, can still keep its course
from going out.

**To stop,** end the input, or send SIGINT, SIGTERM or SIGHUP. The chef is told which tasks of the
unserved courses are `finished`, `cooking` or `unanswered`, and which dishes are `holding` or
`spoiled`. Nothing is saved, so the chef takes over from that list.

It exits with 0 when all is served, 1 if the input ends first, 2 for a bad menu or option, and 3 if
its calls can't be written. After a signal, it ends by that signal.

## Limits
- A dish's limit counts from its last task. So a part that's done earlier, such as fish that waits for
  its chips, can be served at any age, unless it's a dish of its own.
- A course is only sure to go out if its `done` times are exact to the second. One with no seconds is
  still taken for a dish that holds 2m or more, or as a second report. It can make the dish seem up to
  59s older, and its task that much shorter in the next batch, which can cost remakes.
- A `hurry` goes by the plan for the courses before it. One of those can still slip if a task takes
  longer than it was given, even after a true `due`, since that can lengthen its dish's remake.
- A late `done` with no time in a second batch makes that task too long in the third.
- A stray `done` can't be taken back once it has had a course served, or a task fired that needs it.
  Either can happen at once. The chef can still `scrap` the dish that was started too soon.
- After a stray `done` on prep, a `scrap` can fire the dish again at once on the same prep. The way out
  is `delay`, then `scrap`, then `undo`.
- A task with a stray `done` gets no `cancel` when its batch is scrapped, unless the `undo` comes first.
- Stations have no capacity. To keep two tasks of a dish apart, make one come after the other.
- A course is served when `serve` is called. If that reaches the captain late, as on a paused terminal,
  a dish that spoils meanwhile gets no remake.
- Calls don't wait for an overflowing inbox, or a flood would stop them. So if a line waits behind more
  than 4,096 others, such as a `scrap`, an `undo` or a `done` that corrects an earlier report, the
  course can be served before it's heard.
- A `due` with a length counts from when it's heard, however long it waited, and isn't refused for
  that. So after a suspend, its due time, and a warning that goes by it, can be late until the `done`
  comes.
- A signal sent during a suspend gives a report without the lines that were waiting.
- Summer time isn't followed. For the rest of the night that it changes, the times in calls and replies
  are an hour off the wall clock.
- A restart begins afresh. It fires the first batch's tickets again, knows of no delay or remake, and
  refuses a `done` with a time from before the restart.
- If the machine's clock is set back and then put right, that counts as a sleep. It may cost a remake
  or bring a course forward.

## What's proved, and what's only tested
A proof holds for every menu and every order of events. It goes by the menu as it was read, and by what
the kitchen reports, so a task counts as done when a `done` says so, even a stray one. Reading the menu
and the replies, writing the calls and keeping time are only tested.

### The brief's rules
- **No task fires before its prerequisites finish.** This is proved.
- **A repeated call never gets a dish cooked twice.** It's proved that no ticket is fired twice, and that
  a `repeat` names a ticket that has already been fired. Cooking each ticket once is up to the station.
- **When a course slips, only unstarted work moves.** It's proved that started work stays put. Only a
  `scrap` of its batch calls it off, and once it's acknowledged, only its own `due` moves its due time.
  That the unstarted work moves to the right times is only tested.
- **A dish that outlasts its holding limit is never served.** This is proved.
- **It gets exactly one remake order.** This is proved, and so is that only a batch that has spoiled or
  been scrapped gets one.
- **The course is retimed around the remake.** This is only tested.
- **Every dish in a course is ready at the same moment.** It's proved that, apart from a stall, a
  course's last tasks are planned to end just as it's served. That the plan can be met, and that tasks
  are fired and courses served on time, or at all, is only tested.
- **Calls that go unacknowledged are repeated.** It's proved that every station whose reply is overdue
  is asked again, by a `repeat` or a `check`. That an unanswered `fire` gets the `repeat` is only tested.

### The rules that this program adds
- **Serving.** It's proved that a course goes out whole, in its turn, never before the room is ready and
  never with a scrapped batch.
- **Wrong lengths.** It's proved that each batch is given the lengths that are described above, going by
  the record. That every course then goes out is only tested.
- **Replies.** It's proved when a `done`, `due` or `undo` for a fired task of the latest batch is taken,
  and what it does to the record. The same goes for a `scrap`, and for a `delay` until a time. It's also
  proved that a refused line changes nothing, and that a repeated `ack` changes no task. That each line
  reaches its rule, and how long it may have waited, are only tested.
- **Scraps.** It's proved that each task that was under way gets one `cancel`, and no other task gets any.
- **Warnings.** It's proved that while a batch is at risk, the chef's last warning about it is a `risk`,
  with a time no later than its limit. That a warning comes only when it's called for is only tested, and
  so is everything that the captain hears by a `plan` or a `hurry`.
- **A silent station.** It's proved that a stall puts off the last tasks of the dishes in its course and
  the later ones, and no others. When the chef is told of it is only tested.
- **Stopping.** It's proved that a stop's report lists every fired task and cooked dish of the unserved
  courses, as the record has them. Listing a batch that has just been scrapped, and the signals, are only
  tested.

The proofs rely on a menu's tasks being in order, and needing no part of another dish. That's checked
when the menu is read. Indexes that aren't proved are checked where they're used.

### Running the checks
`stet prove` proves the claims, which stand beside the code in src/, and `stet prove --list-claims` lists
them all. `stet test --scripts` runs these tests:
- The files in src/caller_tests/ play evenings line by line, with one file for each subject.
- src/rehearsals.tests and src/main.tests play random banquets, with lost, late and mistaken lines, delays,
  scraps and stops. A referee checks the rules from the lines alone, and a plain model says just which
  calls are due in each second.
- The scripts in test/ run the built program on menus of up to 200,000 tasks. They also suspend it, and
  leave its output unread.
