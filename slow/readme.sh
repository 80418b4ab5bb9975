#!/bin/sh
# Follows README.md's steps for its first program, which has to print what README.md shows.
set -e
package=$(cd "$(dirname "$0")/.." && pwd)
user=$(mktemp -d)
trap 'rm -r "$user"' EXIT
cd "$user"

# Prints README.md's block of code in one language.
block() { sed -n '/^```'"$1"'$/,/^```$/p' "$package/README.md" | sed '1d;$d'; }

block sh | sed 's/DIR/"$1"/' | sh -es "$package"
sed -i -e '/^limits /a\  may edit example.img, example.sums' \
  -e '/^package local\/sumtree/a\  may use files' package.stet
block stet >src/main.stet
stet run >answers
block text | diff - answers
