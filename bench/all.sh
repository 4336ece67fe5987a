#!/bin/sh
# Runs every load, and prints the median of three times and of their peak memory.
#     stet build bench/main.stet -o tmp/bench && bench/all.sh tmp/bench [players]
set -eu
program=$1
form=${2:-pairs}

median() { sort -n | sed -n 2p; }

row() {
  printf '%-7s %5s ms' "$1" "$2"
  for workers in 1 2 3 4; do
    runs=$(for _ in 1 2 3; do
      /usr/bin/time -f 'peak %M' "$program" --form "$form" --load "$1" --time-ms "$2" \
        --workers $workers 2>&1
    done)
    ms=$(echo "$runs" | awk '/^took/ { print $2 }' | median)
    mb=$(echo "$runs" | awk '/^peak/ { print int($2 / 1024 + 0.5) }' | median)
    printf ' | %5s ms %3s MB' "$ms" "$mb"
  done
  echo " | $(echo "$runs" | awk '/checksum/ { print $NF }' | sort -u)"
}

echo 'load    limit    | 1 worker        | 2               | 3               | 4               | checksum'
row chunks 250
row frames 250
row chunks 5000
row frames 5000
row minutes 5000
row season 500
row tiny 500
row noise 250
