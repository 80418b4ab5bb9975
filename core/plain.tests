// A slow and obvious tree, built from scratch, for the tests to compare with. It shares no code
// with the package.

import xxh

// A CRC, a bit at a time.
pub fn block_sum(block: [u8]) -> u64 {
  var register: u64 = 0x703e_c1e2_8730_7059
  for byte in block {
    register ^= u64(byte)
    for _ in 0..8 {
      register = (register >> 1) ^ (if (register & 1) == 1 { 0x8248_e79f_21cc_0c7d } else { 0 })
    }
  }

  register
}

// Returns every sum, level by level from the bottom.
pub fn levels(block_sums: [u64]) -> List<List<u64>> {
  if block_sums.is_empty() { return [[], [hash([], 1)]] }

  var sums = block_sums.list(), all: List<List<u64>> = [sums]
  while all.size == 1 or sums.size > 1 {
    sums = sums.chunks(16).map(children => hash(children, u64(all.size)))
    all.push(sums)
  }

  all
}

pub fn top_sum(block_sums: [u64]) -> u64 {
  all = levels(block_sums)
  all[all.size - 1][0]
}

pub fn root(file: [u8], block_size: Size) -> u64 {
  hash([top_sum(file.chunks(block_size).map(block_sum)), u64(file.size), u64(block_size)], 0)
}

// Returns the tree in the format that has every sum, which was once the only one.
pub fn saved(file: [u8], block_size: Size) -> List<u8> {
  var bytes = List<u8>()
  footer = [u64(file.size), u64(block_size), root(file, block_size)].list()
  for word in levels(file.chunks(block_size).map(block_sum)).flatten() + footer {
    bytes.put_le64(word)
  }

  bytes.extend("sumtree1")
  bytes
}

fn hash(words: [u64], seed: u64) -> u64 {
  var bytes = List<u8>()
  for word in words { bytes.put_le64(word) }
  xxh.xxh64(bytes, seed)
}
