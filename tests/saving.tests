import sumtree { LoadError, NeedsRefresh, Tree }
import ../core/plain
import ./samples { noisy_file }

test "the format is the sums and then the footer" {
  file = noisy_file(6)
  blocks = [plain.block_sum(file.bytes[..4]), plain.block_sum(file.bytes[4..])]
  words = [blocks[0], blocks[1], plain.top_sum(blocks), 6, 4, plain.root(file.bytes, 4)]
  expected = concat([words.flat_map(word => word.le_bytes().list()), "sumtree1"])
  expect Tree.build(file, 4).to_bytes() == expected
  expect Tree.from_bytes(expected).read(file, 0, 6) == file.bytes
}

test "a tree can't be saved before its refresh" {
  var file = noisy_file(6), tree = Tree.build(file, 4)
  tree.truncate(edit file, 4)
  expect tree.to_bytes() fails NeedsRefresh {}
}

test "a saved tree that has lost either end is refused" {
  bytes = Tree.build(noisy_file(70), 4).to_bytes()
  for size in 0..bytes.size { expect Tree.from_bytes(bytes[..size]) fails :not_a_tree }
  for lost in 1..=bytes.size - 32 { expect Tree.from_bytes(bytes[lost..]) fails :wrong_size }
}

test "any flipped bit in the top sum or the footer is refused" {
  saved = Tree.build(noisy_file(each(0, 70)), 4).to_bytes()
  for bit in 0..8 * 40 {
    var bytes = copy saved
    bytes[saved.size - 1 - bit / 8] ^= u8(1) << (bit % 8)
    expect Tree.from_bytes(bytes) fails LoadError(_)
  }
}

test "no sizes in a footer can make a load panic" (size: u64, block_size: u64) {
  signature = each("sumtree1", "sumtree2")
  bytes = concat([size.le_bytes(), block_size.le_bytes(), [u8(0); 8], signature])
  expect Tree.from_bytes(bytes) fails LoadError(_)
}
