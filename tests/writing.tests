import sumtree { Damage, Memory, NeedsRefresh, OutOfRange, Tree }
import ../core/plain
import ./fakes { Bottomless, Disk, Failed }
import ./samples { noise, noisy_file }

test "every write reads back at once, and gives the plain root after a refresh" {
  before = noisy_file(each(47, 48))
  built = Tree.build(before, 3)
  for at in 0..=built.size {
    for size in [0, 1, 2, 3, 4, 7, 50] {
      var file = copy before, tree = copy built
      data = noise(size, seed: 2)
      expected = concat([before.bytes[..at], data, before.bytes[min(at + size, built.size)..]])
      tree.write(edit file, at, data)
      expect file.bytes == expected and tree.read(file, 0, tree.size) == expected
      expect tree.needs_refresh() == (size > 0)
      expect tree.refresh() == plain.root(expected, 3)
    }
  }
}

test "an outdated root is never given out" {
  var file = Memory {}, tree = Tree.new()
  tree.append(edit file, "news")
  expect tree.root() fails NeedsRefresh {}
  root = tree.refresh()
  expect tree.root() == root
}

test "a write can't start before the file, or past the largest size" {
  var file = noisy_file(10), tree = Tree.build(file, 4)
  at = each(-1, 1 << 56, Int.max_value())
  expect tree.write(edit file, at, "x") fails OutOfRange { at, size: 1, file_size: 10 }
  expect file == noisy_file(10)
}

test "a write that would keep part of a damaged block is refused, and a whole one mends it" {
  var file = noisy_file(22), tree = Tree.build(file, 4)
  file.bytes[9] ^= 1
  file.bytes[21] ^= 1
  damaged = copy file
  (at, size) = each((8, 1), (10, 1), (11, 1), (4, 5), (10, 6), (6, 3), (11, 2))
  expect tree.write(edit file, at, noise(size)) fails Damage.block(2)
  expect file == damaged and not tree.needs_refresh()

  tree.write(edit file, 8, "good")
  tree.write(edit file, 20, "ok")
  expect tree.refresh() == plain.root(file.bytes, 4)
}

test "an append leaves a damaged last block damaged" {
  var file = noisy_file(6), tree = Tree.build(file, 4)
  file.bytes[5] ^= 1
  tree.append(edit file, "abcd")
  tree.refresh()
  expect tree.read(file, 5, 1) fails Damage.block(1)
  expect tree.read(file, 8, 2) == "cd".bytes
}

test "a write that the disk lost is noticed, before and after the refresh" {
  var file = noisy_file(20), tree = Tree.build(file, 4)
  tree.write(edit file, 13, "x")
  if each(false, true) { tree.refresh() }
  expect tree.read(noisy_file(20), 0, 20) fails Damage.block(3)
}

test "a torn write spares the bytes beside it, and can be repeated" {
  before = noisy_file(22)
  block_size = each(4, 8)
  var disk = Disk { file: before, fault: :torn_write(each(0..=9)) }
  var tree = Tree.build(before, block_size)
  at = each(2, 4, 18, 22)
  end = min(at + 9, 22)
  expect tree.write(edit disk, at, "new bytes") fails Failed {}
  expect tree.read(disk, 0, at) == before.bytes[..at]
  expect tree.read(disk, end, 22 - end) == before.bytes[end..]

  tree.write(edit disk, at, "new bytes")
  expect disk.file.bytes == concat([before.bytes[..at], "new bytes", before.bytes[end..]])
  expect tree.refresh() == plain.root(disk.file.bytes, block_size)
}

test "every truncation gives the plain root" {
  before = noisy_file(53)
  var file = copy before, tree = Tree.build(file, 3)
  size = each(0..=53)
  tree.truncate(edit file, size)
  expect file.bytes == before.bytes[..size] and tree.read(file, 0, size) == file.bytes
  expect tree.refresh() == plain.root(file.bytes, 3)
}

test "a truncation can drop a damaged block, but can't split it" {
  var file = noisy_file(20), tree = Tree.build(file, 4)
  file.bytes[8] ^= 1
  expect tree.truncate(edit file, 10) fails Damage.block(2)
  expect file.bytes.size == 20
  tree.truncate(edit file, 8)
  expect tree.refresh() == plain.root(file.bytes, 4)
}

test "added zeros give the plain root" {
  before = noisy_file(each(0, 1, 3, 4))
  var file = copy before, tree = Tree.build(file, 4)
  count = each(0, 1, 2, 3, 4, 5, 8, 70)
  tree.append_zeros(edit file, count)
  expect file.bytes == before.bytes + List.filled(count, u8(0))
  expect tree.refresh() == plain.root(file.bytes, 4)
}

test "zeros that follow a torn append are zeros" {
  var disk = Disk { fault: :torn_write(2) }, tree = Tree.new()
  expect tree.append(edit disk, "lost") fails Failed {}
  tree.append_zeros(edit disk, 3)
  expect tree.read(disk, 0, 3) == [0, 0, 0]
}

test "zeros replace any bytes that the file has past the tree's size" {
  var file = Memory { bytes: "unseen".bytes }, tree = Tree.new()
  tree.append_zeros(edit file, 3)
  expect tree.read(file, 0, 3) == [0, 0, 0]
}

test "an impossible size is refused" {
  var file = noisy_file(10), tree = Tree.build(file, 4)
  for size in [-1, 11] {
    expect tree.truncate(edit file, size) fails OutOfRange { .. }
  }

  for count in [-1, 1 << 56, Int.max_value()] {
    expect tree.append_zeros(edit file, count) fails OutOfRange { .. }
  }

  expect file == noisy_file(10)
}

test "a write can reach the largest size, and is refused if it would pass it" {
  size = (1 << 56) - 1
  var file = Bottomless {}, tree = Tree.new(1 << 26)
  tree.append_zeros(edit file, size)
  at = size - each(0, 1)
  expect tree.write(edit file, at, noise(3)) fails OutOfRange { at, size: 3, file_size: size }
  expect file.writes == 0

  tree.write(edit file, size, noise(1))
  expect tree.size == 1 << 56
}
