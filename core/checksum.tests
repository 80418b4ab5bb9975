import random
import ./plain

test "a block's sum is the plain CRC, wherever the block is split" {
  var rng = random.new(1)
  block = rng.bytes(each(0, 1, 15, 16, 63, 64, 255, 256, 1000, 4096))
  cut = rng.below(block.size + 1)
  expect block_sum(block) == plain.block_sum(block)
  expect extend_sum(block_sum(block[..cut]), block[cut..]) == plain.block_sum(block)
}

test "runs of one byte have a different sum for each length" {
  run = List<u8>.filled(100, each(0, 255))
  expect Set.of(List.filled_by(100, size => block_sum(run[..size]))).size == 100
}

fn with_own_crc(page: [u8]) -> List<u8> { concat([page, crc.crc64(0, page).le_bytes()]) }

test "pages that end in their own CRC-64 are told apart" {
  before = with_own_crc("balance: 10")
  after = with_own_crc("balance: 99")
  expect crc.crc64(0, before) == crc.crc64(0, after)
  expect block_sum(before) != block_sum(after)
}

test "the sum of zeros is found without reading them" {
  size = each(0, 1, 7, 64, 1000, 4096)
  expect zeros_sum(size) == plain.block_sum(List.filled(size, u8(0)))
}

// These were worked out in Python, as powers of x modulo the polynomial.
test zeros_sum {
  1 << 26       => 0xaf7d_cab6_eca3_dc63
  (1 << 29) + 5 => 0x152c_9378_00e6_b742
  (1 << 32) + 7 => 0x493b_31eb_3286_9dc2
  1 << 48       => 0x0708_5f6a_3ca6_896a
}

test "one byte anywhere keeps a block from being zeros" {
  var block = List<u8>.filled(each(0, 1, 511, 512, 513, 1100), 0)
  expect is_zeros(block)
  for at in 0..block.size {
    block[at] = u8(1) << (at % 8)
    expect not is_zeros(block)
    block[at] = 0
  }
}

test "the CRC keeps the laws that the proofs rest on" (sum: u64, size: u16, cut: u16, seed: Int) {
  var rng = random.new(seed)
  for count in [Int(size), Int(size) * 263 % 70_000] {
    bytes = if seed % 3 == 0 { List.filled(count, u8(0)) } else { rng.bytes(count) }
    expect laws_hold(sum, bytes, Int(cut) * 131 % (count + 1))
  }
}
