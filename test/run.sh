#!/bin/sh
# Tests the output and exit codes of the built program, $PROGRAM. It runs in an empty folder.
set -eu

# Runs a command, saves what it prints in the files out and err, and checks its exit code.
expect_exit() {
  expected_code=$1
  shift
  code=0
  "$@" > out 2> err || code=$?
  if [ "$code" != "$expected_code" ]; then
    echo "$*: expected exit code $expected_code, but got $code: $(cat err)"
    exit 1
  fi
}

expect_text() {
  grep -qF -- "$2" "$1" || { echo "expected '$2' in $1, but got: $(cat "$1")"; exit 1; }
}

examples="$(dirname "$0")/../examples"
expect_exit 0 "$PROGRAM" "$examples/orbit.json"
diff "$examples/orbit.txt" out

expect_exit 4 "$PROGRAM" "$examples/orbit.json" --progress "$examples/progress.json"
diff "$examples/forecast.txt" out

echo '{"horizon": 0, "equipment": {}, "activities": []}' | expect_exit 0 "$PROGRAM" -
expect_text out 'Old waits'

echo '{"horizon": 0,' | expect_exit 1 "$PROGRAM" -
expect_text err 'must be JSON'

expect_exit 2 "$PROGRAM" missing
expect_text err 'no such file or folder'

expect_exit 2 "$PROGRAM" "$examples/orbit.json" --no-such-option
expect_text err 'no-such-option'

expect_exit 3 sh -c '"$@" > /dev/full' sh "$PROGRAM" "$examples/orbit.json"
expect_text err 'the output is incomplete'

# Lost output counts for more than the forecast's trouble.
echo '{"now": 71, "activities": []}' > late.json
expect_exit 4 "$PROGRAM" "$examples/orbit.json" --progress - < late.json
expect_text out 'north-pass  missed'
expect_exit 3 sh -c '"$@" > /dev/full' sh "$PROGRAM" "$examples/orbit.json" --progress late.json
expect_exit 2 "$PROGRAM" "$examples/orbit.json" --progress .

# The Python needs far more than three seconds for this timeline, so the system kills it, as it would
# if memory ran out.
python3 -c '
import json
activities = [dict(name=f"a{at}", start=at, duration=1, uses={"dish": 1}) for at in range(50_000)]
print(json.dumps(dict(horizon=50_000, equipment={"dish": 1}, activities=activities)))' > long.json
expect_exit 3 sh -c 'ulimit -c 0; ulimit -t 3; "$@"' sh "$PROGRAM" long.json
expect_text err 'the old module failed, which --no-compare avoids'
[ ! -s out ]

expect_exit 0 "$PROGRAM" --help
expect_text out usage
