#!/bin/sh
# Writes a byte every 16 MiB, or every 4, of a real TiB. Each order takes under 64 MiB of memory.
# The arguments are the orders to try with 4 MiB. slow/sparse.sh has the others.
set -e
if ! env time -f %M true 2>/dev/null; then
  echo "it needs GNU time, to measure memory" >"${SKIP_FILE:-/dev/stderr}"
  exit 0
fi

out=$(mktemp -d)
trap 'rm -r "$out"' EXIT
stet build bench/sparse/main.stet -o "$out/sparse"

check() {
  answer=$(env time -f %M -o "$out/peak" "$out/sparse" "$1" "$2")
  echo "$1 MiB, $2: $answer, and takes $(cat "$out/peak") KiB"
  test "$answer" = "$3"
  test "$(cat "$out/peak")" -lt 65536
}

for order in up down zeros; do
  check 16 "$order" "size 1099494850561, root 8835279122044501121, saves to 2822414 bytes"
done

for order in ${*:-up}; do
  check 4 "$order" "size 1099507433473, root 7899100633221827488, saves to 8720564 bytes"
done
