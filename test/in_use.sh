#!/bin/sh
# While another process has the demo's image open, it's in use. Once that's killed, it opens.
set -e
out=$(mktemp -d)
holder=
trap 'test -z "$holder" || kill "$holder"; rm -r "$out"' EXIT
stet build demo/journal/hold.stet -o "$out/hold"
mkdir "$out/image"

"$out/hold" "$out/image" hello 2>"$out/log" &
holder=$!
until grep -qs holding "$out/log"; do
  kill -0 "$holder"
  sleep 0.1
done

before=$(cksum "$out"/image/*)
if "$out/hold" "$out/image" 2>"$out/refusal"; then
  echo "the image opened while it was in use"
  exit 1
fi
grep "is in use" "$out/refusal"
test "$(cksum "$out"/image/*)" = "$before"

kill -9 "$holder"
wait "$holder" || true
holder=
test "$("$out/hold" "$out/image")" = hello
