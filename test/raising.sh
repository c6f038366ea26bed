#!/bin/sh
# Checks that raising a limit costs little memory or time, whatever is open or recycled. Each run is
# a process of its own, since a process's peak memory never comes down.
set -eu

folder=$(mktemp -d)
trap 'rm -r "$folder"' EXIT
stet build tests/raising.stet -o "$folder/raising"
status=0

# A run may take three times its baseline's memory, and ten times its time. The shortest take a few
# ms, so they get 100 more for a busy machine.
is_cheap() {
  kind=$1 number=$2
  raised=$("$folder/raising" "$kind" "$number" raised) || exit
  baseline=$("$folder/raising" "$kind" "$number" baseline) || exit
  raised_ms=${raised% *} raised_kb=${raised#* }
  baseline_ms=${baseline% *} baseline_kb=${baseline#* }
  echo "$kind $number: $raised_ms ms and $raised_kb KB, against $baseline_ms ms and $baseline_kb KB"
  [ "$raised_ms" -le $((10 * baseline_ms + 100)) ] && [ "$raised_kb" -le $((3 * baseline_kb)) ]
}

# Every 10 s, Linux may merge some process's pages into 16 MB of huge ones, so a run gets two tries.
compare() {
  if ! is_cheap "$@" && ! is_cheap "$@"; then
    echo "  That's too much."
    status=1
  fi
}

for number in 0 1 2 3 4; do compare case $number; done
for number in $(seq 20); do compare seed $number; done
for number in $(seq 0 8); do compare creep $number; done
exit $status
