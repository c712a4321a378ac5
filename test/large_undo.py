#!/usr/bin/env python3
# Takes back a stray `done` for each of 100,000 dishes and as much prep, in the built program. The cook
# only sends the true `done` when asked, which only happens if the `undo` was taken.
import json, os, signal, subprocess, time

DISHES = PREP = 100_000

def task(name):
    return {"name": name, "station": "stove", "takes": "1s"}

prep = [task(f"p{number}") for number in range(PREP)]
dishes = [{"name": f"d{number}", "holds": "10m", "tasks": [task(f"t{number}")]}
          for number in range(DISHES)]
with open("menu.json", "w") as file:
    json.dump({"courses": [{"name": "feast", "serve_at": "19:00", "prep": prep, "dishes": dishes}]}, file)

signal.alarm(120)  # A deadlock fails the test.
started = time.monotonic()
worker = subprocess.Popen([os.environ["PROGRAM"], "menu.json", "--clock", "18:59:58", "--repeat", "3s"],
                          stdin=subprocess.PIPE, stdout=subprocess.PIPE, text=True, bufsize=1)
fired, checked, served = [], set(), []
for line in worker.stdout:
    now, _, verb, subject, *rest = line.split()
    if verb == "fire":
        fired.append(subject)
        worker.stdin.write(f"ack {subject}\ndone {subject} {now}\nundo {subject}\n")
    elif verb == "check" and subject not in checked:
        checked.add(subject)
        worker.stdin.write(f"done {subject} {now}\n")
    elif verb == "serve":
        served += rest

assert worker.wait() == 0
assert len(fired) == DISHES + PREP and set(fired) == checked
assert served == [f"d{number}#1" for number in range(DISHES)]
print(f"served in {time.monotonic() - started:.1f} s")
