#!/usr/bin/env python3
# Puts a dish of each of 100,000 courses at risk, in the built program, by delaying a course before
# them all. The captain obeys the one `hurry`, which has to save every dish.
import json, os, signal, subprocess, time

COURSES = 100_000

def clock(seconds):
    return f"{seconds // 3600:02}:{seconds // 60 % 60:02}:{seconds % 60:02}"

# The courses are a second apart from 19:00. Every task but the first is fired at once, at 18:00.
def course(number):
    task = {"name": f"t{number}", "station": "oven", "takes": f"{3600 + number}s" if number else "1m"}
    return {"name": f"c{number}", "serve_at": clock(19 * 3600 + number),
            "dishes": [{"name": f"d{number}", "holds": "10m", "tasks": [task]}]}

with open("menu.json", "w") as file:
    json.dump({"courses": [course(number) for number in range(COURSES + 1)]}, file)

signal.alarm(120)  # A deadlock fails the test.
started = time.monotonic()
worker = subprocess.Popen([os.environ["PROGRAM"], "menu.json", "--clock", "18:00", "--repeat", "5m"],
                          stdin=subprocess.PIPE, stdout=subprocess.PIPE, text=True, bufsize=1)
fired, hurries, at_risk, safe = 0, [], [], []
for line in worker.stdout:
    now, _, verb, subject, *rest = line.split()
    if verb == "fire":
        fired += 1
        if fired == COURSES:
            # A slow start fires every task that much later, and so its dish keeps that much longer.
            late = sum(int(part) * unit for part, unit in zip(now.split(":"), (3600, 60, 1))) - 18 * 3600
            limit = 19 * 3600 + 600 + late
            worker.stdin.write("delay c0 20:00\n")
    elif verb == "risk":
        at_risk.append(subject)
    elif verb == "hurry":
        hurries.append(" ".join([subject] + rest))
        worker.stdin.write(f"delay {subject} {rest[1]}\n")
    elif verb == "safe":
        safe.append(subject)
        if len(safe) == COURSES:
            worker.stdin.close()

assert worker.wait() == 1
assert hurries == [f"c0 by {clock(limit)} answer by {clock(limit - 60)}"], hurries[:3]
assert at_risk == safe == [f"d{number}#1" for number in range(1, COURSES + 1)]
print(f"saved in {time.monotonic() - started:.1f} s")
