# Reviews

## 2027-01-06, of 978d847
**No bug found.**

### What was tried
- **The built program:** `undo` with repeats, warnings, a suspend and a signal; odd names, lines, lengths
  and time zones; a menu that's cut short or piped in; closed, full and shared streams; and its output
  piped into its input. Menus of 100,000 courses or chained tasks start in under a second.
- **Lost lines:** 300,000 from a file, and 34,000 sent in pieces through pipes, terminals and sockets,
  with short suspends. Each was heard once, in order.
- **The caller on a simulated clock,** with cooks written for this review: 1,500 random banquets with
  wrong lengths, slow answers, delays and scraps. Every course went out, no ticket fired twice or before
  its prerequisites, and nothing stale was served.
- **Not tried:** a sleep of the machine, a change of its clock, and summer time.

### For the owner to decide
None of these breaks a written rule, but each could hurt. Times are for the sample menu, run from 18:15.

1. **A `scrap` doesn't mend a stray `done` on prep.** This adds to the open question in NOTES.md. The
   stock is late, and a stray `done stock#1` comes at 18:44:50, so `simmer#1` fires at 18:45 and
   `undo stock#1` is refused. `scrap soup#1` at 18:45:20 brings `fire simmer#2` in the same second, on
   the same unfinished stock, and the `undo` is refused again. Sending `delay starter 2m`, then the
   `scrap`, then the `undo` does work, but README.md doesn't say so.
2. **A second `delay` with a length also counts the wait for a remake.** `delay starter 5m` at 18:57 plans
   the starter for 19:19:01, around new scallops. `delay starter 2m` at 18:58 makes that 19:35:01, and the
   soup is remade too. The same seven minutes as `delay starter 19:07` serve it at 19:19:01, with the
   first soup. Should a length count from when the room was to be ready?
3. **A `hurry` lapses without a word.** `delay main 15m` at 19:36 brings `hurry main by 19:50:00`. The
   captain sends `delay main 19:50` at 19:48, but the greens take 3 minutes and have been put off. The beef
   is remade, and the main goes out at 20:20:01. Nothing said that the answer was needed by 19:47.
4. **A stop after a suspend can report a `done` that was taken back.** If an `undo` and then SIGTERM are
   sent while the worker is suspended, its report says `finished` and `holding` for food that's still
   cooking. NOTES.md allows that, but the chef takes over from that list.
5. **A task with a stray `done` gets no `cancel`.** After a stray `done sear#1` at 18:56:10 and
   `scrap scallops#1`, the grill is never told to stop.

These are already under Limits in README.md, and happen as it says:
- After `delay main 2h` at 19:30, a roast that was done at 19:35 is served at 21:40 with no warning,
  though the beef holds 10m.
- A stray `done` for a course's last task has it served at once, while that task is still cooking.
- An `undo` behind 12,000 other lines isn't heard before the course is served.
- A `serve` on a paused terminal is shown after its dish has spoiled.
- A `due` with a length that waited through a suspend is late by that wait.
- A restart fires the same tickets again.

## 2027-01-06, of b220403
**Two bugs found.** This looked where the review above didn't.

### Bugs
1. **A course never goes out if its cooks give their `done` times without seconds.**
   - **Input:** this menu, with `--clock 18:56:58`. Each task really takes 1 minute, every time. Each
     `fire` gets an `ack` at once, and each `check` a true `due`. Each `done` is sent as the task ends,
     with the hour and minute, as README.md shows it. So at 19:00:31 it's `done bake#2 19:00`.

         {"courses": [{"name": "dessert", "serve_at": "19:00", "dishes": [
           {"name": "souffle", "holds": "90s", "tasks": [{"name": "bake", "station": "oven", "takes": "3m"}]},
           {"name": "crepe", "holds": "90s", "tasks": [{"name": "fry", "station": "stove", "takes": "2m"}]}]}]}

   - **Right answer:** the dessert is served. Every condition of rule 8 in NOTES.md is met, and README.md
     makes the same promise. With seconds in the `done`s, it goes out at 19:01:31.
   - **What it did:** it remade the two dishes in turn, one a minute, until the input was ended at
     19:14:57, at `souffle#9` and `crepe#9`. No line was refused. On a simulated clock, started at 18:57,
     it was still at it after 24 hours and 1,437 remakes.
   - **One dish is enough** if it holds under a minute. With `holds` 30s, a true `takes` of 1m and
     `--clock 18:59:40`, nine batches in a row were thrown out in the second that they were done.
   - **How often:** of 500 random menus with wrong lengths, 238 were unfinished after 20 hours when the
     dishes held 30s, 14 at 1m, 8 at 90s and none at 2m. With seconds, all were served. The sample menu
     was served in all of 300 runs. NOTES.md does say that such a time means the start of its minute, but
     neither it nor README.md makes that an exception to rule 8.
2. **A suspend at the wrong instant is counted twice, and the kitchen's clock stays ahead.** This is very
   rare. It took a debugger to see it, and 1,920 SIGSTOPs at random times never did.
   - **Input:** the sample menu with `--clock 12:00`, under gdb. Break on `__vdso_clock_gettime`, send a
     blank line, and hold the worker for 10 seconds between a read of the wall clock and the next read of
     the steady one. End the input 22 seconds after the start. Only some such pairs of reads show it, so
     try each in turn. It showed at 2 of 12, and at 6 of 32 when this was done again with a new script.
   - **Right answer:** a report stamped 12:00:21, as in the other runs, since no more time has passed.
   - **What it did:** it stamped it 12:00:31, with no warning. Courses and holding limits go by that clock.

### What was tried
- **The built program:** summer time beginning and ending during a run; ten values of `TZ`; menus with
  repeated keys, repeated names, cycles, other encodings and odd lengths; and ten idle minutes on a pipe,
  a terminal and a socket, in which its memory and descriptors stayed level.
- **The whole command on a simulated machine:** 30 pairs of sleeps and changes of the clock, with a `done`
  just behind. The time was right in each, and a `done` that may have waited through a sleep was refused.
- **The caller on a simulated clock:** several thousand random banquets, with dishes that hold as little
  as 1s. In 1,190, the captain answered a `hurry` at once, and the course went out in time with no remake.
- **Huge numbers in replies:** three `delay`s of 292 years each add up rightly. Lengths and batch numbers
  far beyond that are refused, with no panic.
- **Not tried:** a real sleep of the machine, and a run of several real hours.

### For the owner to decide
These follow the written rules, but each could hurt.

1. **A delay that costs a later course's dish brings no `hurry`.** Make the sample's beef a single 2h
   roast, and run from 17:30. `delay starter 11m` at 18:30 moves the main from 19:40 to 21:50:01, for a new
   roast. The chef hears `risk` and the captain the new time, but nobody is told that a starter one minute
   sooner would save two hours.
2. **When summer time begins, a time read from the wall is taken as an hour later.** Just after the change,
   a `delay` and a `due` for five minutes on were both taken as 65 minutes on, and a `done` with the present
   time was refused. When summer time ends, all three are refused. README.md gives this as a limit, but the
   worker says nothing when it happens.
3. **A second batch's late `done` becomes the third's length.** On the sample menu, scrap `scallops#1` at
   18:56. The grill is silent about `sear#2`, fired at 19:06, until a `done` at 19:31, and the chef scraps that
   batch too. `sear#3` is then given 25 minutes, takes its usual 5 and spoils. The starter goes out at
   20:05:01, where it could have at 19:46.
