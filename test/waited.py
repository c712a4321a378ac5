#!/usr/bin/env python3
# Suspends the built program for 6 seconds, while the grill reports its toast done with no time.
import json, os, pty, signal, subprocess, threading, time
from concurrent.futures import ThreadPoolExecutor

with open("menu.json", "w") as file:
    toast = {"name": "toast", "holds": "3s",
             "tasks": [{"name": "brown", "station": "grill", "takes": "1s"}]}
    json.dump({"courses": [{"name": "tea", "serve_at": "16:00", "dishes": [toast]}]}, file)

def suspend(channel, lines_ahead):
    source, sink = channel
    worker = subprocess.Popen(
        [os.environ["PROGRAM"], "menu.json", "--clock", "15:59:59", "--repeat", "2s"],
        stdin=source, stdout=subprocess.PIPE, stderr=subprocess.PIPE, text=True)
    replies = open(sink, "w", buffering=1)
    next(line for line in worker.stdout if "fire" in line)
    replies.write("ack brown#1\n")
    time.sleep(0.5)

    worker.send_signal(signal.SIGSTOP)
    time.sleep(0.2)
    grill = threading.Thread(target=replies.writelines,
                             args=[["ack brown#1\n"] * lines_ahead + ["done brown#1\n"]])
    grill.start()
    time.sleep(6)
    worker.send_signal(signal.SIGCONT)
    call = worker.stdout.readline()
    assert call.endswith("grill: check brown#1\n"), call
    message = worker.stderr.readline()
    assert '"done brown#1": it may have waited more than 5s' in message, message

    grill.join()
    replies.write("done brown#1 16:00:00\n")
    call = next(line for line in worker.stdout if "remake" in line or "serve" in line)
    assert call.endswith("chef: remake toast#2\n"), call
    worker.terminate()
    worker.wait()

signal.alarm(60)  # A worker that's stuck fails the test.

# The line waits in a pipe, in a terminal that gives a line at a time, and behind a pipe that's full.
channels = [os.pipe(), reversed(pty.openpty()), os.pipe()]
with ThreadPoolExecutor(3) as pool:
    list(pool.map(suspend, channels, [0, 3, 20_000]))
