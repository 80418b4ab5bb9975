#!/bin/sh
# Guards an image of 64 MiB that grows to a sparse TiB. The expected answers are from the version
# of this package that stored every sum.
set -e
out=$(mktemp -d)
trap 'rm -r "$out"' EXIT
stet build bench/image/main.stet -o "$out/image"
"$out/image" 64 1024 30000 >"$out/answers"
diff - "$out/answers" <<END
size 71737289, root ca0006d504099969, read 3862227
6016 blocks changed, whose numbers add up to 59485101
size 1099515594472, root 8953f2accb04451b, read 345
7102 blocks changed, whose numbers add up to 1113956589555
END
