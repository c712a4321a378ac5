# Reviews

## 2027-01-06, of 978d847
**No bug found.**

### What was tried
- **The built program:** `undo` with repeats, warnings, a suspend and a signal; odd names, lines, lengths
  and time zones; a menu that's cut short or piped in; closed, full and shared streams; and its output
  piped into its input. Menus of 100,000 courses or chained tasks start in under a second.
- **Lost lines:** 300,000 from a file, and 34,000 sent in pieces through pipes, terminals and sockets,
  with short suspends. Each was heard once, in order.
- **The caller on a simulated clock,** with cooks written for this review: 1,500 random banquets with
  wrong lengths, slow answers, delays and scraps. Every course went out, no ticket fired twice or before
  its prerequisites, and nothing stale was served.
- **Not tried:** a sleep of the machine, a change of its clock, and summer time.

### For the owner to decide
None of these breaks a written rule, but each could hurt. Times are for the sample menu, run from 18:15.

1. **A `scrap` doesn't mend a stray `done` on prep.** This adds to the open question in NOTES.md. The
   stock is late, and a stray `done stock#1` comes at 18:44:50, so `simmer#1` fires at 18:45 and
   `undo stock#1` is refused. `scrap soup#1` at 18:45:20 brings `fire simmer#2` in the same second, on
   the same unfinished stock, and the `undo` is refused again. Sending `delay starter 2m`, then the
   `scrap`, then the `undo` does work, but README.md doesn't say so.
2. **A second `delay` with a length also counts the wait for a remake.** `delay starter 5m` at 18:57 plans
   the starter for 19:19:01, around new scallops. `delay starter 2m` at 18:58 makes that 19:35:01, and the
   soup is remade too. The same seven minutes as `delay starter 19:07` serve it at 19:19:01, with the
   first soup. Should a length count from when the room was to be ready?
3. **A `hurry` lapses without a word.** `delay main 15m` at 19:36 brings `hurry main by 19:50:00`. The
   captain sends `delay main 19:50` at 19:48, but the greens take 3 minutes and have been put off. The beef
   is remade, and the main goes out at 20:20:01. Nothing said that the answer was needed by 19:47.
4. **A stop after a suspend can report a `done` that was taken back.** If an `undo` and then SIGTERM are
   sent while the worker is suspended, its report says `finished` and `holding` for food that's still
   cooking. NOTES.md allows that, but the chef takes over from that list.
5. **A task with a stray `done` gets no `cancel`.** After a stray `done sear#1` at 18:56:10 and
   `scrap scallops#1`, the grill is never told to stop.

These are already under Limits in README.md, and happen as it says:
- After `delay main 2h` at 19:30, a roast that was done at 19:35 is served at 21:40 with no warning,
  though the beef holds 10m.
- A stray `done` for a course's last task has it served at once, while that task is still cooking.
- An `undo` behind 12,000 other lines isn't heard before the course is served.
- A `serve` on a paused terminal is shown after its dish has spoiled.
- A `due` with a length that waited through a suspend is late by that wait.
- A restart fires the same tickets again.
