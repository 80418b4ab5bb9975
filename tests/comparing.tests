import sumtree { BlockSizesDiffer, DamagedTree, Memory, NeedsRefresh, Node, Tree }
import ./samples { noisy_file, with_damaged_sum }

test "files of different sizes differ from where the shorter one ends" {
  long = Memory { bytes: List.filled(600, u8(0)) }
  size = each(0, 1, 2, 32, 33, 512, 599, 600)
  short = Tree.build(Memory { bytes: long.bytes[..size] }, 2)
  expected = List.filled_by(300 - size / 2, count => Size(size / 2 + count))
  expect short.differing_blocks(Tree.build(long, 2)) == expected
  expect Tree.build(long, 2).differing_blocks(short) == expected
}

test "trees are compared only if they're fresh and have one block size" {
  var file = noisy_file(10), tree = Tree.build(file, 4)
  expect tree.differing_blocks(Tree.build(file, 5)) fails BlockSizesDiffer { this: 4, other: 5 }
  before = copy tree
  tree.write(edit file, 0, "x")
  expect tree.differing_blocks(before) fails NeedsRefresh {}
  expect before.differing_blocks(tree) fails NeedsRefresh {}
}

test "a damaged sum isn't listed as a block that differs" {
  var file = noisy_file(600)
  good = Tree.build(file, 2)
  file.bytes[40] ^= 1
  damaged = with_damaged_sum(Tree.build(file, 2), 21)
  expect damaged.differing_blocks(good) fails DamagedTree.this(Node { level: 1, index: 1 })
  expect good.differing_blocks(damaged) fails DamagedTree.other(Node { level: 1, index: 1 })
}
