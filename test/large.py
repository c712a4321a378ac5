#!/usr/bin/env python3
# Serves a menu far larger than any banquet's with the built program: 100,000 dishes of 2 tasks each.
# The cook answers before reading on, so both pipes fill up.
import json, os, signal, subprocess, time

DISHES, STEPS = 100_000, 2

def dish(number):
    tasks = [{"name": f"t{number}.{step}", "station": f"s{number % 20}", "takes": "1s",
              "after": [f"t{number}.{step - 1}"] if step else []} for step in range(STEPS)]
    return {"name": f"d{number}", "holds": "10m", "tasks": tasks}

with open("menu.json", "w") as file:
    dishes = [dish(number) for number in range(DISHES)]
    json.dump({"courses": [{"name": "feast", "serve_at": "19:00", "dishes": dishes}]}, file)

signal.alarm(120)  # A deadlock fails the test.
started = time.monotonic()
worker = subprocess.Popen([os.environ["PROGRAM"], "menu.json", "--clock", "18:59:55"],
                          stdin=subprocess.PIPE, stdout=subprocess.PIPE, text=True, bufsize=1)
fired, served = [], []
for line in worker.stdout:
    _, _, verb, subject, *rest = line.split()
    if verb == "fire":
        fired.append(subject)
        worker.stdin.write(f"ack {subject}\ndone {subject}\n")
    elif verb == "serve":
        served += rest

assert worker.wait() == 0
assert len(fired) == len(set(fired)) == DISHES * STEPS
assert served == [f"d{number}#1" for number in range(DISHES)]
print(f"served in {time.monotonic() - started:.1f} s")
