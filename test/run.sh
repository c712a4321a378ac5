#!/bin/sh
# Serves a short menu with the built program, $PROGRAM, on the real clock and real pipes.
set -eu

cat > menu.json <<'END'
{"courses": [{"name": "tea", "serve_at": "16:00", "dishes": [
  {"name": "toast", "holds": "1m", "tasks": [
    {"name": "brown", "station": "grill", "takes": "1s"},
    {"name": "butter", "station": "pass", "takes": "1s", "after": ["brown"]}]}]}]}
END

# A cook who finishes each task as soon as it's fired.
cook() {
  while read -r _ _ verb ticket rest; do
    echo "$verb $ticket $rest" >> calls
    if [ "$verb" = fire ]; then echo "done $ticket"; fi
  done
}

mkfifo replies
{ "$PROGRAM" menu.json --clock 15:59:57 < replies; echo $? > code; } | cook > replies
test "$(cat code)" = 0
test "$(grep -v ^plan calls | cut -d ' ' -f 1,2 | tr '\n' ,)" = 'fire brown#1,fire butter#1,serve tea,'

# SIGTERM stops it, with a report. Holding the pipe open keeps its input from ending first.
exec 3<> replies
"$PROGRAM" menu.json --clock 15:59:58 < replies > out &
worker=$!
for _ in $(seq 100); do
  if grep -q fire out; then break; fi
  sleep 0.1
done
kill -TERM $worker
code=0
wait $worker || code=$?
test $code = 143
grep -q 'chef: unanswered brown#1 at grill$' out
