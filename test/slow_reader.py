#!/usr/bin/env python3
# Stops the built program while its calls are stuck in a full pipe. A reader who comes back within
# the 5 seconds' grace gets the whole report, and one who never does can't keep it from ending.
import json, os, select, signal, subprocess, time

DISHES = 40_000  # Their calls are 1.8 MB, and a pipe holds at most 1 MB.

with open("menu.json", "w") as file:
    dishes = [{"name": f"d{number}", "holds": "10m",
               "tasks": [{"name": f"t{number}", "station": "stove", "takes": "1h"}]}
              for number in range(DISHES)]
    json.dump({"courses": [{"name": "feast", "serve_at": "19:00", "dishes": dishes}]}, file)

def stuck_worker():
    worker = subprocess.Popen([os.environ["PROGRAM"], "menu.json", "--clock", "18:00"],
                              stdin=subprocess.PIPE, stdout=subprocess.PIPE, text=True, bufsize=1)
    select.select([worker.stdout], [], [])
    return worker

signal.alarm(60)  # A worker that never ends fails the test.
read_late, never_read = stuck_worker(), stuck_worker()
read_late.stdin.write("done t0#1\n")
time.sleep(1)
signaled = time.monotonic()
read_late.terminate()
never_read.terminate()

time.sleep(2)
calls = [line.split()[2:4] for line in read_late.stdout]
assert read_late.wait() == -signal.SIGTERM
tickets = [f"t{number}#1" for number in range(DISHES)]
assert calls == ([["plan", "feast"]] + [["fire", ticket] for ticket in tickets]
                 + [["stopped", "before"], ["finished", "t0#1"]]
                 + [["unanswered", ticket] for ticket in tickets[1:]] + [["holding", "d0#1"]])

assert never_read.wait() == -signal.SIGTERM
waited = time.monotonic() - signaled
assert 4.9 <= waited < 15, waited
print(f"gave up after {waited:.1f} s")
