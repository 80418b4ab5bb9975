import sumtree { BlockSizesDiffer, DamagedTree, Memory, NeedsRefresh, Node, Tree }
import ./samples { noisy_file, with_damaged_sum }

test "files of different sizes differ from where the shorter one ends" {
  long = Memory { bytes: List.filled(600, u8(0)) }
  size = each(0, 1, 2, 32, 33, 512, 599, 600)
  short = Tree.build(Memory { bytes: long.bytes[..size] }, 2)
  expected = List.filled_by(300 - size / 2, count => Size(size / 2 + count))
  expect short.differing_blocks(Tree.build(long, 2)) == expected
  expect Tree.build(long, 2).differing_blocks(short) == expected
}

test "trees are compared only if they're fresh and have one block size" {
  var file = noisy_file(10), tree = Tree.build(file, 4)
  expect tree.differing_blocks(Tree.build(file, 5)) fails BlockSizesDiffer { this: 4, other: 5 }
  before = copy tree
  tree.write(edit file, 0, "x")
  expect tree.differing_blocks(before) fails NeedsRefresh {}
  expect before.differing_blocks(tree) fails NeedsRefresh {}
}

test "a damaged sum isn't listed as a block that differs" {
  var file = noisy_file(600)
  good = Tree.build(file, 2)
  file.bytes[40] ^= 1
  damaged = with_damaged_sum(Tree.build(file, 2), 21)
  expect damaged.differing_blocks(good) fails DamagedTree.this(Node { level: 1, index: 1 })
  expect good.differing_blocks(damaged) fails DamagedTree.other(Node { level: 1, index: 1 })
}

test "an outdated sum doesn't hide a changed block from a shorter tree" {
  // The backup's top is node 0 on this level of the longer tree, and this word of its array.
  (size, level, word) = each((16, 1, 20), (256, 2, 260 + 17))
  var file = noisy_file(size), tree = Tree.build(file, 1)
  backup = copy tree
  tree.append(edit file, "more")
  tree.refresh()
  earlier = tree.to_bytes()
  tree.write(edit file, 5, [~file.bytes[5]])
  tree.refresh()
  expect tree.differing_blocks(backup) == [5, size, size + 1, size + 2, size + 3]

  // The disk loses the write of that one sum.
  var saved = tree.to_bytes()
  saved.store_le64(8 * word, earlier.load_le64(8 * word))
  damaged = Tree.from_bytes(saved)
  parent = Node { level: level + 1, index: 0 }
  expect damaged.differing_blocks(backup) fails DamagedTree.this(parent)
  expect backup.differing_blocks(damaged) fails DamagedTree.other(parent)
}
