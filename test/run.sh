#!/bin/sh
# Tests the output and exit codes of the built program, $PROGRAM. It runs in an empty folder.
set -eu

# Runs a command, saves what it prints in the files out and err, and checks its exit code.
expect_exit() {
  expected_code=$1
  shift
  code=0
  "$@" > out 2> err || code=$?
  if [ "$code" != "$expected_code" ]; then
    echo "$*: expected exit code $expected_code, but got $code: $(cat err)"
    exit 1
  fi
}

expect_text() {
  grep -qF -- "$2" "$1" || { echo "expected '$2' in $1, but got: $(cat "$1")"; exit 1; }
}

cat > scenario.json <<'END'
{"machines": [{"name": "m1", "cpus": 2, "memory": 2}],
 "teams": [{"name": "web", "cpus": 1, "memory": 1, "tasks": 1, "duration": 3}]}
END
expect_exit 0 "$PROGRAM" scenario.json
expect_text out 'offer 1.1 goes to web: 2 cpus and 2 GB on m1'

echo '{' > broken.json
expect_exit 1 "$PROGRAM" broken.json

expect_exit 2 "$PROGRAM" missing
expect_text err 'no such file or folder'

# Output that can't be written, because it's closed or the disk is full.
expect_exit 3 sh -c '"$PROGRAM" scenario.json >&-'
expect_text err 'fair-offers: the output is incomplete'
if [ -c /dev/full ]; then
  # A short output fails when it's flushed at the end, and a long one partway through.
  for ticks in 10 100000; do
    expect_exit 3 sh -c '"$PROGRAM" scenario.json --every 1 --ticks "$0" > /dev/full' "$ticks"
    expect_text err 'the output is incomplete: "standard output": the disk is full'
  done
fi

expect_exit 0 "$PROGRAM" --help
expect_text out usage
