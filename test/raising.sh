#!/bin/sh
# Checks that raising a limit costs little memory or time, whatever is open or recycled. Each run is
# a process of its own, since a process's peak memory never comes down.
set -eu

folder=$(mktemp -d)
trap 'rm -r "$folder"' EXIT
stet build bench/raising.stet -o "$folder/raising"
status=0

# A run may take three times its baseline's memory, and ten times its time. The shortest take a few
# ms, so they get 100 more for a busy machine.
is_cheap() {
  raised=$("$folder/raising" "$1" "$2" raised) || exit
  baseline=$("$folder/raising" "$1" "$2" baseline) || exit
  set -- "$1 $2" $raised $baseline
  echo "$1: $2 ms and $3 KB, against $4 ms and $5 KB"
  [ "$2" -le $((10 * $4 + 100)) ] && [ "$3" -le $((3 * $5)) ]
}

# Every 10 s, Linux may merge some process's pages into 16 MB of huge ones, so a run gets two tries.
compare() {
  if ! is_cheap "$@" && ! is_cheap "$@"; then
    echo "  That's too much."
    status=1
  fi
}

for number in 0 1 2 3 4; do compare case $number; done
for number in $(seq 20); do compare seed $number; done
for number in $(seq 0 8); do compare creep $number; done
exit $status
