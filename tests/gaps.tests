// Writes that start past the end of the file.

import sumtree { Damage, Memory, Node, OutOfRange, Source, Storage, Tree }
import ../core/plain
import ./fakes { Bottomless }
import ./samples { alphabet, letters_a, noise, noisy_file, tree_of_letters, with_damaged_sum }

fn zeros(count: Size) -> List<u8> { List.filled(count, u8(0)) }

test "the gap reads as zeros, and the data follows it" {
  var (tree, file) = alphabet()
  tree.write(edit file, 33, "XYZ")
  expected = concat(["yz", zeros(7), "XYZ"])
  expect tree.size == 36 and tree.needs_refresh() and tree.read(file, 24, 12) == expected
  expect tree.refresh() == 2268730837057834307 and tree.read(file, 24, 12) == expected
  expect tree.differing_blocks(alphabet().0) == [6, 7, 8]
}

test "a gap can be inside the last block" {
  var (tree, file) = alphabet()
  tree.write(edit file, 27, "!")
  expect tree.size == 28 and tree.read(file, 24, 4) == concat(["yz", zeros(1), "!"])
  expect tree.refresh() == 8994857777160767893
}

test "pieces can arrive in any order" {
  var file = Memory {}, tree = Tree.new(4)
  for (at, piece) in [(21, "vwxyz"), (7, "hijklmn"), (0, "abcdefg"), (14, "opqrstu")] {
    tree.write(edit file, at, piece)
    expect tree.size == 26
  }

  expect file == alphabet().1 and tree.refresh() == 5897335920028228764
}

test "an empty write past the end changes nothing, and nor does a call that's out of range" {
  var (tree, file) = alphabet()
  for at in [100, 1 << 56] { tree.write(edit file, at, "") }
  for (at, size) in [(-1, 1), (-1, 0), (1 << 56, 1), ((1 << 56) - 1, 2), ((1 << 56) + 1, 0)] {
    expect tree.write(edit file, at, noise(size)) fails OutOfRange { at, size, file_size: 26 }
  }

  expect tree.read(file, 26, 1) fails OutOfRange { .. }
  expect tree.verify(file, 26, 1) fails OutOfRange { .. }
  expect tree.truncate(edit file, 27) fails OutOfRange { .. }
  expect tree.size == 26 and not tree.needs_refresh()
  expect file == alphabet().1 and tree.to_bytes() == alphabet().0.to_bytes()
}

test "a damaged node on the old last block's path refuses the write" {
  var file = letters_a(), tree = with_damaged_sum(tree_of_letters(), 299)
  expect tree.write(edit file, 310, "X") fails Damage.node(Node { level: 1, index: 18 })
  tree.write(edit file, 310, "")
  expect tree.size == 300 and file.bytes.size == 300
}

test "a damaged node elsewhere doesn't stop the write, and is still found" {
  var file = letters_a(), tree = with_damaged_sum(tree_of_letters(), 1)
  tree.write(edit file, 310, "X")
  if each(false, true) { tree.refresh() }
  expect tree.read(file, 299, 12) == concat(["a", zeros(10), "X"])
  expect tree.read(file, 1, 1) fails Damage.node(Node { level: 1, index: 0 })
}

test "the file, the tree and the checkpoint are those of appending the zeros and then the data" {
  var file = noisy_file(each(0, 1, 3, 48)), tree = Tree.build(file, 3)
  var other_file = copy file, other = copy tree
  gap = each(1, 2, 3, 4, 50, 40_000)  // The longest is enough to start tiles.
  data = noise(each(1, 3, 7), seed: 2)
  tree.write(edit file, tree.size + gap, data)
  other.append_zeros(edit other_file, gap)
  other.append(edit other_file, data)
  expect file == other_file and tree.refresh() == other.refresh()
  expect tree.root() == plain.root(file.bytes, 3)
  expect tree.to_bytes() == other.to_bytes() and tree.checkpoint() == other.checkpoint()
}

test "the write replaces any bytes that the file has past the tree's size" {
  var (tree, file) = alphabet()
  file.bytes.extend("left by a crash")
  tree.write(edit file, 30, "X")
  expect file.bytes == concat([alphabet().1.bytes, zeros(4), "X"])
  expect tree.read(file, 0, 31) == file.bytes
}

test "a damaged last block stays damaged" {
  var (tree, file) = alphabet()
  file.bytes[25] ^= 1
  tree.write(edit file, each(27, 33), "XYZ")
  tree.refresh()
  expect tree.read(file, 25, 1) fails Damage.block(6)
  expect tree.read(file, 28, tree.size - 28) == file.bytes[28..]
}

// A file that can't be read, or written past its end. It counts the bytes that are written.
data Strict { size: Size, written: Int = 0 }
data Refused {}

Strict is Source {
  fn read_at(self, _at: Size, edit _into: [u8]) -> Size fails Refused { fail Refused {} }
}

Strict is Storage {
  fn write_at(edit self, at: Size, data: [u8]) fails Refused {
    if at > @size { fail Refused {} }
    @size = max(@size, at + data.size)
    @written += data.size
  }

  fn resize(edit self, size: Size) { @size = size }
}

test "none of the file is read, and only the data is written" {
  var file = Strict { size: 26 }, tree = alphabet().0
  at = each(27, 100_000)
  tree.write(edit file, at, "XYZ")
  expect file == Strict { size: at + 3, written: 3 }
}

test "a write past the end can reach the largest size" {
  var file = Bottomless {}, tree = Tree.new(1 << 26)
  tree.write(edit file, (1 << 56) - 1, "X")
  expect tree.size == 1 << 56 and file.writes == 1
}
