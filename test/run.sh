#!/bin/sh
# Tests the output and exit codes of the built program, $PROGRAM. It runs in an empty folder.
set -eu

echo '{"confirm_within_days": 7, "lifetime_days": 365, "topics": {"news": {}}}' > policy.json
cat > events.jsonl <<'END'
{"id":"1","at":"2026-03-01T10:00:00Z","address":"ann@example.com","type":"sign_up","topic":"news"}
{"id":"2","at":"2026-03-01T10:05:00Z","address":"ann@example.com","type":"confirm","sign_up":"1"}
END

"$PROGRAM" policy.json events.jsonl --at 2026-06-01T00:00:00Z > out
grep -qF '"may_send":true' out

# The events may come through a pipe.
cat events.jsonl | "$PROGRAM" policy.json /dev/stdin --at 2027-06-01T00:00:00Z > out
grep -qF '"reason":"expired"' out

# A list that couldn't be written in full is never reported as a success.
if [ -w /dev/full ]; then
  code=0
  "$PROGRAM" policy.json events.jsonl --at 2026-06-01T00:00:00Z > /dev/full 2> err || code=$?
  [ "$code" = 3 ]
  grep -qF 'the output is incomplete' err
fi
