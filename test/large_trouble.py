#!/usr/bin/env python3
# Puts all 100,000 dishes of a course at risk, in the built program. The chef scraps each one that
# it's warned of, and the cook answers every call with a `due`.
import collections, json, os, signal, subprocess, time

DISHES = 100_000

def dish(number):
    task = {"name": f"t{number}", "station": f"s{number % 20}", "takes": "1s"}
    return {"name": f"d{number}", "holds": "10m", "tasks": [task]}

with open("menu.json", "w") as file:
    dishes = [dish(number) for number in range(DISHES)]
    json.dump({"courses": [{"name": "feast", "serve_at": "19:00", "dishes": dishes}]}, file)

signal.alarm(120)  # A deadlock fails the test.
started = time.monotonic()
worker = subprocess.Popen([os.environ["PROGRAM"], "menu.json", "--clock", "18:59:58", "--repeat", "5m"],
                          stdin=subprocess.PIPE, stdout=subprocess.PIPE, text=True, bufsize=1)
heard, served = collections.defaultdict(list), []
for line in worker.stdout:
    now, _, verb, subject, *rest = line.split()
    heard[verb].append(subject)
    is_last = len(heard[verb]) == DISHES
    if verb == "fire":
        worker.stdin.write(f"due {subject} 1s\n")
        if subject.endswith("#2"):
            worker.stdin.write(f"done {subject} {now}\n")
        elif is_last:
            worker.stdin.write("delay feast 20:00\n")
    elif verb == "risk":
        worker.stdin.write(f"scrap {subject}\n")
    elif verb == "remake" and is_last:
        worker.stdin.write("delay feast 19:00\n")
    elif verb == "serve":
        served += rest

def each(prefix, batch):
    return [f"{prefix}{number}#{batch}" for number in range(DISHES)]

assert worker.wait() == 0
assert heard["risk"] == each("d", 1) and heard["hurry"] == ["feast"] and not heard["safe"]
assert heard["cancel"] == each("t", 1) and heard["remake"] == each("d", 2)
assert heard["fire"] == each("t", 1) + each("t", 2) and served == each("d", 2)
print(f"served in {time.monotonic() - started:.1f} s")
