import sumtree { Damage, Memory, OutOfRange, Tree }
import ./fakes { Fenced }
import ./samples { alphabet, noisy_file }

test "every range reads back, from its own blocks alone" {
  file = noisy_file(70)
  tree = Tree.build(file, 4)
  for start in 0..=70 {
    for end in start..=70 {
      fenced = Fenced { file, start: start / 4 * 4, end: min(end.round_up(4), 70) }
      expect tree.read(fenced, start, end - start) == file.bytes[start..end]
      expect tree.verify(fenced, start, end - start) succeeds
    }
  }
}

test "a flipped bit fails exactly the reads that touch its block" {
  good = noisy_file(35)
  tree = Tree.build(good, 2)
  flipped = each(0..35)
  block = flipped / 2
  var file = copy good
  file.bytes[flipped] ^= 4
  for start in 0..35 {
    for end in start + 1..=35 {
      if start / 2 <= block <= (end - 1) / 2 {
        expect tree.read(file, start, end - start) fails Damage.block(block)
        expect tree.verify(file, start, end - start) fails Damage.block(block)
      } else {
        expect tree.read(file, start, end - start) == good.bytes[start..end]
      }
    }
  }
}

test "a failed read leaves nothing in the buffer" {
  var file = noisy_file(64), buffer = List<u8>()
  tree = Tree.build(file, 8)
  tree.read_into(file, 3, 50, edit buffer)
  tree.read_into(file, 9, 2, edit buffer)
  expect buffer == file.bytes[9..11]

  file.bytes[63] ^= 1
  expect tree.read_into(file, 0, 64, edit buffer) fails Damage.block(7)
  expect buffer.is_empty()
}

test "missing bytes are damage, even if they were zeros" {
  var file = Memory { bytes: List.filled(20, u8(0)) }
  tree = Tree.build(file, 8)
  file.bytes.truncate(15)
  expect tree.read(file, 0, 8) succeeds
  expect tree.read(file, 0, 9) fails Damage.block(1)
  expect tree.read(file, 19, 1) fails Damage.block(2)
}

test "verify reaches each piece of a long range" {
  var file = noisy_file(600_000)
  tree = Tree.build(file, each(1000, 300_000))
  expect tree.verify(file, 0, tree.size) succeeds
  flipped = each(0, 261_999, 262_000, 599_999)
  file.bytes[flipped] ^= 1
  block = flipped / tree.block_size
  expect tree.verify(file, 0, tree.size) fails Damage.block(block)
}

test "a range outside the file is refused" {
  file = noisy_file(10)
  tree = Tree.build(file, 4)
  huge = Int.max_value()
  (at, size) = each((-1, 1), (0, -1), (0, 11), (10, 1), (11, 0), (huge, huge), (1, Int.min_value()))
  expect tree.read(file, at, size) fails OutOfRange { at, size, file_size: 10 }
  expect tree.verify(file, at, size) fails OutOfRange { at, size, file_size: 10 }
}

test "verify blames the first damaged block of its range" {
  var (tree, file) = alphabet()
  for at in [1, 9, 25] { file.bytes[at] = '!' }
  for (at, block) in [(0, 0), (4, 2), (12, 6)] {
    expect tree.verify(file, at, 26 - at) fails Damage.block(block)
  }

  expect tree.verify(file, 12, 12) succeeds
}
