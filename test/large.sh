#!/bin/sh
# Runs 1,000 machines and 100 teams through a lossy network and two crashes. Every task has to
# finish, and all of every machine has to be free again at the end.
set -eu

awk 'BEGIN {
  printf "{\"ticks\": 1500, \"machines\": ["
  for (i = 0; i < 1000; i++)
    printf "%s{\"name\": \"m%d\", \"cpus\": 32, \"memory\": 128}", i ? "," : "", i
  printf "], \"teams\": ["
  for (i = 0; i < 100; i++)
    printf "%s{\"name\": \"t%d\", \"cpus\": %d, \"memory\": %d, \"tasks\": 400, \"duration\": %d, \"per_offer\": 3}",
      i ? "," : "", i, 1 + i % 4, 1 + i * 7 % 16, 50 + i
  printf "], \"network\": {\"loss_percent\": 10, \"duplicate_percent\": 5, \"max_delay\": 3},"
  printf "\"crashes\": [{\"at\": 80, \"ticks\": 10}, {\"at\": 200, \"ticks\": 0}]}"
}' > large.json

"$PROGRAM" --quiet large.json > out

teams=$(grep -cE '^t[0-9]+ +400 +400 +400 ' out || true)
machines=$(grep -cE '^m[0-9]+ +32/128 +0/0 +0/0 +32/128$' out || true)
if [ "$teams" != 100 ] || [ "$machines" != 1000 ]; then
  echo "$teams of 100 teams finished, and $machines of 1000 machines are free"
  exit 1
fi
