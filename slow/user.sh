#!/bin/sh
# Adds the package to a new program that makes every call on each kind of file, and releases that.
# The package's own proofs can pass while this fails (see the `must` line in sumtree.stet).
set -e
package=$(cd "$(dirname "$0")/.." && pwd)
user=$(mktemp -d)
trap 'rm -r "$user"' EXIT
cd "$user"
stet new . tool empty >/dev/null
stet add "$package" local/sumtree
sed -i -e '/^limits /a\  may edit disk.img' -e '/^package local\/sumtree/a\  may use files' package.stet

cat >src/main.stet <<'END'
import io
import local/sumtree { Memory, Source, Storage, Tree }

// A user's own file, which says nothing of its bytes for proofs.
data Small { file: Memory = Memory {} }
data Full {}

Small is Source {
  fn read_at(self, at: Size, edit into: [u8]) -> Size fails Full { @file.read_at(at, edit into) }
}

Small is Storage {
  fn write_at(edit self, at: Size, data: [u8]) fails Full {
    if at > 1 << 20 { fail Full {} }
    @file.write_at(at, data)
  }

  fn resize(edit self, size: Size) fails Full { @file.resize(size) }
}

fn try_out<S: Storage>(edit file: S) {
  var tree = Tree.build(file, 4)
  tree.append(edit file, "hello, world")
  tree.refresh()
  before = copy tree
  tree.write(edit file, 0, "J")
  tree.append_zeros(edit file, 100_000)
  tree.write(edit file, 200_000, "far")
  tree.truncate(edit file, 12)
  tree.rebuild_nodes()
  loaded = Tree.from_bytes(tree.to_bytes())
  loaded.verify(file, 0, loaded.size)
  Console.print("{loaded.read(file, 0, 5).utf8_lossy()} {loaded.differing_blocks(before)}")

  var journal = tree.checkpoint(), reopened = Tree.new(4)
  journal += tree.notice_of_truncation(file, 12) + tree.notice_of_write(file, 12, 1)
  tree.append(edit file, "!")
  replay = reopened.replay(journal)
  reopened.recover(file, replay.in_doubt)
  reopened.recover_appended(file)
  Console.print(reopened.read(file, 7, 6).utf8_lossy())
}

fn main() {
  var memory = Memory {}, small = Small {}, real = io.open_to_write("disk.img")
  try_out(edit memory)
  try_out(edit small)
  try_out(edit real)
}
END

stet release
out/main >answers
diff - answers <<END
Jello [0]
world!
Jello [0]
world!
Jello [0]
world!
END
