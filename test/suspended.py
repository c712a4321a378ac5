#!/usr/bin/env python3
# Suspends the built program, as Ctrl-Z does, while the captain delays a course that's ready to go.
import json, os, signal, subprocess, time

with open("menu.json", "w") as file:
    toast = {"name": "toast", "holds": "1h",
             "tasks": [{"name": "brown", "station": "grill", "takes": "4s"}]}
    json.dump({"courses": [{"name": "tea", "serve_at": "16:00", "dishes": [toast]}]}, file)

signal.alarm(60)  # A worker that's stuck fails the test.
worker = subprocess.Popen([os.environ["PROGRAM"], "menu.json", "--clock", "15:59:56"],
                          stdin=subprocess.PIPE, stdout=subprocess.PIPE, text=True, bufsize=1)
next(line for line in worker.stdout if "fire" in line)
worker.stdin.write("done brown#1\n")
time.sleep(0.5)

worker.send_signal(signal.SIGSTOP)
time.sleep(0.5)
worker.stdin.write("delay tea 16:10\n")
time.sleep(4)
worker.send_signal(signal.SIGCONT)
call = worker.stdout.readline()
assert call.endswith("captain: plan tea 16:10:00\n"), call
worker.communicate()
