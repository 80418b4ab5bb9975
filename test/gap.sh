#!/bin/sh
# Writes a TiB past the end of a real file. The file and its saved tree each take less than a MiB.
set -e
out=$(mktemp -d)
trap 'rm -r "$out"' EXIT
stet build bench/gap/main.stet -o "$out/gap"
"$out/gap" "$out" >"$out/answers"
diff - "$out/answers" <<END
size 1099511627779, root 15467945707505585255, ends in [0, 0, 101, 110, 100]
END
test "$(du -k "$out/image" | cut -f1)" -lt 1024
test "$(wc -c <"$out/sums")" -lt 1048576
