#!/usr/bin/env python3
# Sends the built program lines that it ignores, while nobody is reading its standard error.
import json, os, pty, signal, subprocess, termios, time

with open("menu.json", "w") as file:
    toast = {"name": "toast", "holds": "2s",
             "tasks": [{"name": "brown", "station": "grill", "takes": "1s"}]}
    json.dump({"courses": [{"name": "tea", "serve_at": "16:00", "dishes": [toast]}]}, file)

def start(clock, output, errors):
    return subprocess.Popen([os.environ["PROGRAM"], "menu.json", "--clock", clock],
                            stdin=subprocess.PIPE, stdout=output, stderr=errors, text=True, bufsize=1)

def read_until(lines, *verbs):
    return next(line for line in lines if line.split()[2] in verbs)

signal.alarm(60)  # A worker that's stuck fails the test.

# The terminal is paused, as by Ctrl-S. The toast is reported done, and spoils during the pause.
screen, terminal = pty.openpty()
worker = start("15:59:59", terminal, terminal)
with open(screen) as lines:
    read_until(lines, "fire")
    termios.tcflow(terminal, termios.TCOOFF)
    worker.stdin.write("on it\n")
    time.sleep(1.5)
    worker.stdin.write("done brown#1\n")
    time.sleep(5)
    termios.tcflow(terminal, termios.TCOON)
    call = read_until(lines, "serve", "remake")
    assert call < "16:00:04" or "remake" in call, call
    worker.communicate()

# The errors go to a pipe that fills up, and is never read. The tea is served all the same.
worker = start("15:59:58", subprocess.PIPE, subprocess.PIPE)
worker.stdin.write("on it\n" * 20_000)
read_until(worker.stdout, "fire")
worker.stdin.write("done brown#1\n")
assert read_until(worker.stdout, "serve", "remake").endswith("serve tea toast#1\n")
assert worker.wait() == 0

# A reader who falls behind by less than 1,000 lines gets them all in the end, in order.
worker = start("15:00:00", subprocess.DEVNULL, subprocess.PIPE)
sent = [f"line {number} {'x' * 500}" for number in range(900)]
worker.stdin.write("\n".join(sent) + "\n")
time.sleep(1)
assert [worker.stderr.readline().split('"')[1] for _ in sent] == sent
worker.communicate()
