// Files that are mostly zeros. With blocks of one byte, a tile covers 4,096 bytes.

import sumtree { Damage, LoadError, Memory, Tree }
import ../core/plain
import ./samples { noise, noisy_file }

// Returns some noise, and then zeros with a few bytes written in them.
fn sparse_file() -> (Tree, Memory) {
  var file = noisy_file(100), tree = Tree.build(file, 1)
  tree.append_zeros(edit file, 12_900)
  tree.write(edit file, 8190, "abcd")
  tree.append(edit file, "end")
  tree.refresh()
  (tree, file)
}

// The flat levels have 4,096, 256, 16, 4 and 1 sums.
const entries_start = 8 * (4096 + 256 + 16 + 4 + 1)

test "a sparse file's saved tree has only the sums that aren't those of zeros" {
  (tree, file) = sparse_file()
  levels = plain.levels(file.bytes.chunks(1).map(plain.block_sum))
  var expected = List<u8>()
  for level, count in [4096, 256, 16, 4, 1] {
    for sum in levels[level][..count] { expected.put_le64(sum) }
  }

  // Each is a position in a tile, and the level and the index of its sum.
  entries = [
    (15, 2, 31),
    (271, 1, 511),
    (4366, 0, 8190),
    (4367, 0, 8191),
    (0, 2, 32),
    (16, 1, 512),
    (272, 0, 8192),
    (273, 0, 8193),
    (2, 2, 50),
    (60, 1, 812),
    (984, 0, 13_000),
    (985, 0, 13_001),
    (986, 0, 13_002),
  ]

  for (position, level, index) in entries {
    expected.put_le16(u16(position))
    expected.put_le64(levels[level][index])
  }

  for count in [4, 4, 5, 4, 4, 5] { expected.put_le16(u16(count)) }
  for word in [4096, 13_003, 1, plain.root(file.bytes, 1)] { expected.put_le64(word) }
  expected.extend("sumtree2")

  expect tree.to_bytes() == expected
  expect Tree.build(file, 1).to_bytes() == expected
  expect Tree.from_bytes(expected).read(file, 0, 13_003) == file.bytes
}

test "a sparse file's tree still loads from the format that has every sum" {
  (tree, file) = sparse_file()
  loaded = Tree.from_bytes(plain.saved(file.bytes, 1))
  expect loaded.read(file, 0, loaded.size) == file.bytes
  expect loaded.to_bytes() == tree.to_bytes()
}

test "a file that isn't mostly zeros is saved in the format that has every sum" {
  var file = noisy_file(9000), tree = Tree.build(file, 1)
  tree.append_zeros(edit file, each(0, 7500))
  tree.refresh()
  expect tree.to_bytes() == plain.saved(file.bytes, 1)
}

test "damage to a saved tile or to its count never passes, and spares the other tiles" {
  (good, file) = sparse_file()
  saved = good.to_bytes()
  for bit in 0..8 * (13 * 10 + 12) by 3 {
    var bytes = copy saved
    bytes[entries_start + bit / 8] ^= u8(1) << (bit % 8)
    tree = Tree.from_bytes(bytes)
    damaged_tile = [4, 8, 13].find_where(end => bit / 80 < end)
    for tile, (at, size) in [(8190, 2), (8192, 2), (13_000, 3)] {
      if tile == damaged_tile {
        expect tree.verify(file, at, size) fails Damage.node(_)
      } else {
        expect tree.read(file, at, size) == file.bytes[at..at + size]
      }
    }
  }
}

test "a saved tree with tiles is refused if its start is lost or its footer is damaged" {
  saved = sparse_file().0.to_bytes()
  for lost in [1, 8, 10, 40, entries_start, saved.size - 40, saved.size - 32] {
    expect Tree.from_bytes(saved[lost..]) fails :wrong_size
  }

  for bit in 0..8 * 40 {
    var bytes = copy saved
    bytes[saved.size - 1 - bit / 8] ^= u8(1) << (bit % 8)
    expect Tree.from_bytes(bytes) fails LoadError(_)
  }
}

test "a rebuild mends the last nodes of a tile that has lost their entries" {
  var file = Memory {}, good = Tree.new(1)
  good.append_zeros(edit file, 13_003)
  root = good.refresh()

  // The only entries are for the last nodes on levels 2 and 1, which aren't full. A load drops an
  // entry whose position is past the end of its tile.
  var bytes = good.to_bytes()
  for entry in 0..each(1, 2) { bytes[entries_start + 10 * entry + 1] = 0x7f }
  var tree = Tree.from_bytes(bytes)
  expect tree.read(file, 13_002, 1) fails Damage.node(_)
  expect tree.rebuild_nodes() == root
  expect tree.read(file, 0, 13_003) == file.bytes
}

test "no bytes in the saved tiles can make a call panic" (changes: List<(u8, u8)>) {
  var (tree, file) = sparse_file()
  var bytes = tree.to_bytes()
  for (place, byte) in changes { bytes[entries_start + Int(place) % 150] = byte }
  tree = Tree.from_bytes(bytes) catch LoadError(_) { return }
  tree.verify(file, 4096, tree.size - 4096) catch Damage(_) {}
  tree.rebuild_nodes()
  tree.append_zeros(edit file, 5000)
  tree.write(edit file, 4096, noise(9000))
  tree.refresh()
  expect tree.read(file, 4096, 9000) == noise(9000)
}

test "in a tile, damage to zeros is found, and so is data that has turned to zeros" {
  var file = Memory {}, tree = Tree.new(2)
  tree.append_zeros(edit file, 20_001)
  tree.write(edit file, 9000, "ab")
  if each(false, true) { tree.refresh() }
  expect tree.read(file, 8999, 11_002) == file.bytes[8999..]

  at = each(8192, 9000, 12_001, 20_000)
  if at == 9000 { file.bytes[9000..9002].fill(0) } else { file.bytes[at] = 1 }
  expect tree.read(file, at, 1) fails Damage.block(at / 2)
  expect tree.verify(file, 0, tree.size) fails Damage.block(at / 2)
}

test "short gaps give the same tree whether they're written upward or downward, or replayed" {
  var file = Memory {}, upward = Tree.new(1), other_file = Memory {}, downward = Tree.new(1)
  for at in 0..100_000 by 1000 {
    upward.write(edit file, at, "x")
    downward.write(edit other_file, 99_000 - at, "x")
  }

  expect upward.refresh() == 878990793635900270 and downward.refresh() == upward.root()
  expect upward.differing_blocks(downward) == []
  saved = upward.to_bytes()
  expect saved.size == 38_154 and downward.to_bytes() == saved

  var replayed = Tree.new(1)
  expect replayed.replay(upward.checkpoint()).fault is none and replayed.to_bytes() == saved

  upward.truncate(edit file, 50_001)
  expect upward.refresh() == 1098238007639500310
}
