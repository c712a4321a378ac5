# Banquet Course Caller

Times a banquet kitchen's tasks so that each course finishes together. It works backward from the
serving times, repeats calls that nobody answers, replans when speeches run long, and orders a remake
of any dish that has waited too long.

    stet build
    tmp/main menus/wedding.json --clock 18:15

That rehearses a wedding from 18:15, when the first task fires. Type `ack stock#1`, then
`delay starter 10m`, and then Ctrl-D to stop:

    18:15:00 captain: plan starter 19:00:00
    18:15:00 captain: plan main 19:40:00
    18:15:00 stove: fire stock#1 due 18:45:00
    ack stock#1
    delay starter 10m
    18:15:04 captain: plan starter 19:10:00
    18:15:04 captain: plan main 19:50:00
    18:15:06 chef: stopped before starter main
    18:15:06 chef: cooking stock#1 at stove due 18:45:00

Without `--clock` it keeps the local time. `--repeat 10s` changes how long it waits for a reply
before it asks again, which is 30s otherwise.

## The menu
[menus/wedding.json](menus/wedding.json) shows every field. A course has a `serve_at` time, its
`dishes`, and optionally some `prep`. A dish `holds` for a length of time once all its `tasks` are
done. A task `takes` a length of time at a `station`, and can come `after` other tasks of its dish,
or the prep of its course or an earlier one. Prep never spoils, so a remake doesn't repeat it.

Names are single words, and no two tasks share one. Write half past midnight as `24:30`.

## Calls and replies
Each is one line. A *ticket*, such as `sear#1`, is a task and the number of its dish's batch. **A
station cooks each ticket once,** however often it's called.

| Call, on standard output | Meaning |
|-|-|
| `grill: fire sear#1 due TIME` | Start this now. |
| `grill: repeat sear#1 due TIME` | No answer came. Start it only if you haven't, and answer either way. |
| `grill: check sear#1` | It's overdue. Report when it's done. If it's done already, say so again, with the time. |
| `chef: stalled sear#1 at grill` | That was the third repeat or check. |
| `chef: remake scallops#2` | Throw out the last batch. The new one's tasks will be fired in their turn. |
| `captain: plan starter TIME` | The course is now expected at this time. |
| `captain: serve starter soup#1 scallops#2` | Take it out. |

| Reply, on standard input | Meaning |
|-|-|
| `ack sear#1` | The station has started. |
| `done sear#1` | It has just finished. |
| `done sear#1 19:02` | It finished earlier, so the holding limit counts from then. |
| `delay starter 10m` | Serve it that much later than is planned now. |
| `delay starter 19:25` | The room is ready at that time. This can also shorten an earlier delay. |

Other lines are ignored, with a message on standard error.

**A silent station** goes on being called. While a task is stalled, the last task of each dish in its
course and the later ones is held back, so that no more food is finished only to spoil. Anyone, such
as the chef, may answer for the station.

**To stop,** end the input, or send SIGINT, SIGTERM or SIGHUP. The chef is told which tasks of the
unserved courses are `finished`, `cooking` or `unanswered`, and which dishes are `holding` or
`spoiled`. Nothing is saved, so the chef takes over from that list.

It exits with 0 when all is served, 1 if the input ends first, 2 for a bad menu or option, and 3 if
its calls can't be written. After a signal, it ends by that signal.

## What's proved
These hold for the record of the kitchen in src/board.stet, whatever the plan asks of it, and going by
the times that it's given:

- A task fires only when its prerequisites are done, and no ticket is fired twice.
- A repeated `done`, or one for an old batch, changes no task.
- A course is served only in its turn, when the room is ready, with every task done and no dish past
  its holding limit.
- A dish is remade only if it's unserved and past its limit, and then starts again as a new batch, so
  one batch can't be remade twice. The check for spoiled dishes misses none.
- Work that's under way is never called off, and a delay changes no task's state.

The rest is only tested: the timing, including that dishes finish together and that every course gets
served; repeats and stalls; reading menus and replies; writing the calls; the clock; and stopping.
The tests play random banquets with lost, late and repeated lines before a referee who sees only the
lines, and a script serves a menu of 200,000 tasks. That a station cooks a ticket once is up to it.
