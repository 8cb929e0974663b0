#!/bin/sh
# A tick's work has to grow with the scenario's size, and not with its square. Each run here takes a
# second or two, and would take minutes if a list were searched once for each item of another.
set -eu
ulimit -t 20  # seconds of processor time, for each run
status=0

# Takes the number of machines, each one's cpus, the number of teams, the number of cuts and the
# run's length. Every cpu has to be in use by the end. The cuts come later, so they lose nothing.
fill() {
  awk -v machines="$1" -v cpus="$2" -v teams="$3" -v cuts="$4" -v ticks="$5" 'BEGIN {
    printf "{\"ticks\": %d, \"machines\": [", ticks
    for (i = 0; i < machines; i++)
      printf "%s{\"name\": \"m%d\", \"cpus\": %d, \"memory\": %d}", i ? "," : "", i, cpus, cpus
    printf "], \"teams\": ["
    for (i = 0; i < teams; i++)
      printf "%s{\"name\": \"t%d\", \"cpus\": 1, \"memory\": 1, \"tasks\": %d, \"duration\": %d}",
        i ? "," : "", i, machines * cpus, ticks
    printf "], \"cuts\": ["
    for (i = 0; i < cuts; i++)
      printf "%s{\"node\": \"m%d\", \"at\": %d, \"ticks\": 1}", i ? "," : "", i % machines, ticks + i
    printf "]}"
  }' > scenario.json

  code=0
  "$PROGRAM" --quiet --every "$5" scenario.json > out || code=$?
  full=$(grep -cE "^m[0-9]+ +0/0 +0/0 +$2/$2 " out || true)
  if [ "$code" != 0 ] || [ "$full" != "$1" ]; then
    echo "fill $*: exit code $code, with $full of $1 machines full"
    status=1
  fi
}

# Takes the number of machines, each one's cpus, the number of teams of each size and the run's
# length. Each large team needs a whole machine, avoids all but the last, and has to end up saving it.
save() {
  awk -v machines="$1" -v cpus="$2" -v teams="$3" -v ticks="$4" 'BEGIN {
    printf "{\"ticks\": %d, \"timing\": {\"patience\": 1}, \"machines\": [", ticks
    for (i = 0; i < machines; i++)
      printf "%s{\"name\": \"m%d\", \"cpus\": %d, \"memory\": %d}", i ? "," : "", i, cpus, cpus
    task = "{\"name\": \"%s\", \"cpus\": %d, \"memory\": 1, \"tasks\": %d, \"duration\": %d, \"arrives\": %d"
    printf "], \"teams\": [" task "}", "long", 1, machines * cpus, 10 * ticks, 0
    for (i = 0; i < teams; i++) {
      printf "," task ", \"avoids\": [", "large" i, cpus, 1, 1, ticks / 2
      for (j = 0; j < machines - 1; j++) printf "%s\"m%d\"", j ? "," : "", j
      printf "]}," task "}", "short" i, 1, 1000, 1, ticks / 2 + 6
    }
    printf "]}"
  }' > scenario.json

  code=0
  "$PROGRAM" --quiet --every "$4" scenario.json > out || code=$?
  savers=$(grep -c "^m$(($1 - 1)) is saved for large" out || true)
  if [ "$code" != 0 ] || [ "$savers" != "$3" ]; then
    echo "save $*: exit code $code, with $savers of $3 savings"
    status=1
  fi
}

# Takes the number of machines, the number of teams and the run's length. The allocator restarts once
# every machine is full. All but the first are missing from then on, and every second one joins again
# near the end.
miss() {
  awk -v machines="$1" -v teams="$2" -v ticks="$3" 'BEGIN {
    printf "{\"ticks\": %d, \"timing\": {\"report_timeout\": 3}, \"machines\": [", ticks
    for (i = 0; i < machines; i++)
      printf "%s{\"name\": \"m%d\", \"cpus\": 1, \"memory\": 1}", i ? "," : "", i
    printf "], \"teams\": ["
    for (i = 0; i < teams; i++)
      printf "%s{\"name\": \"t%d\", \"cpus\": 1, \"memory\": 1, \"tasks\": %d, \"duration\": %d}",
        i ? "," : "", i, machines, ticks
    printf "], \"crashes\": [{\"at\": 10, \"ticks\": 0}], \"cuts\": ["
    for (i = 1; i < machines; i++)
      printf "%s{\"node\": \"m%d\", \"at\": 10, \"ticks\": %d}", (i > 1) ? "," : "", i, i % 2 ? ticks : ticks - 20
    printf "]}"
  }' > scenario.json

  code=0
  "$PROGRAM" --every "$3" scenario.json > out || code=$?
  full=$(grep -cE '^m[0-9]+ +0/0 +0/0 +1/1 ' out || true)
  missing=$(grep '^The books are still missing' out | tr , '\n' | grep -c . || true)
  if [ "$code" != 0 ] || [ "$full" != $(($1 / 2)) ] || [ "$missing" != $(($1 / 2)) ]; then
    echo "miss $*: exit code $code, with $full machines full and $missing missing"
    status=1
  fi
}

# Takes one machine's cpus and the run's length. It dies once it's full, and has to stay full in the
# books, though its tasks are soon due to have ended.
die() {
  cat > scenario.json <<END
{"ticks": $2, "timing": {"heartbeat": 1000}, "machines": [{"name": "m", "cpus": $1, "memory": $1}],
 "teams": [{"name": "t", "cpus": 1, "memory": 1, "tasks": $1, "duration": $((4 * $1))}],
 "cuts": [{"node": "m", "at": $((3 * $1)), "ticks": $2}]}
END

  code=0
  "$PROGRAM" --quiet scenario.json > out || code=$?
  if [ "$code" != 0 ] || ! grep -qE "^m +0/0 +0/0 +$1/$1 " out; then
    echo "die $*: exit code $code, and the output ends with: $(tail -1 out)"
    status=1
  fi
}

#    machines cpus teams cuts   ticks
fill 1        8000 1     0      16010
fill 80000    4    1     0      20
fill 2        20   80000 0      50
fill 10000    20   2     100000 50

#    machines cpus teams ticks
save 1        8000 1     16000
save 80000    20   1     20
save 2        40   40000 50

#    machines teams ticks
miss 80000    1     50
miss 4        40000 50

#   cpus ticks
die 8000 4000000

exit "$status"
