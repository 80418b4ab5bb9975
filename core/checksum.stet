// The three kinds of sum in a tree, and the one in a journal. Changing any of the three changes
// every root.

import crc
import xxh

// A primitive polynomial that no standard uses. With a standard one, all the pages that end in
// their own CRC would have the same sum, and one could replace another unnoticed. This is the first
// that follows the top 64 bits of the SHA-256 of "sumtree", with its bits reversed.
const block_crc = crc.Crc64.of(0x8248_e79f_21cc_0c7d)

// The sum of no bytes, which is the next 64 bits of that SHA-256. Zeros don't change the sum of a
// block that so far holds just this number, so it mustn't be a likely one, such as 0 or all ones.
pub const empty_sum: u64 = 0x703e_c1e2_8730_7059

pub fn block_sum(block: [u8]) -> u64 {
  claim result == sum_of(block)

  extend_sum(empty_sum, block)
}

// Returns a block's sum after `more` is added to its end.
pub fn extend_sum(sum: u64, more: [u8]) -> u64 {
  claim result == extended(sum, more)

  block_crc.update_raw(sum, more)
}

// Returns the sum of a block of `size` zeros, in about a microsecond whatever its size.
pub fn zeros_sum(size: Size) -> u64 { block_crc.combine(empty_sum, 0, size) }

// These are the same sums, for a proof's lists, which can be longer than any in memory.
pub spec fn sum_of(block: [u8]) -> u64 { extended(empty_sum, block) }

pub spec fn extended(sum: u64, more: [u8]) -> u64 {
  opaque

  if more.size <= 1 << 48 { block_crc.update_raw(sum, more) } else { 0 }
}

// Any CRC has these laws, but std doesn't prove them for this polynomial. So they're tested, and a
// claim that needs them has `is_lawful` as its condition.
fn laws_hold(sum: u64, bytes: [u8], cut: Size) -> Bool {
  require cut <= bytes.size

  extend_sum(sum, []) == sum
    and extend_sum(extend_sum(sum, bytes[..cut]), bytes[cut..]) == extend_sum(sum, bytes)
    and (zeros_sum(bytes.size) == block_sum(bytes) or bytes.any(byte => byte != 0))
}

// Blocks of this size fit in a list, and the CRC keeps its laws.
pub spec fn is_lawful(block_size: Int) -> Bool {
  opaque

  claim if result { block_size <= 1 << 48 }

  block_size <= 1 << 48 and every sum: u64 {
    every bytes: List<u8> {
      every cut in 0..=bytes.size { laws_hold(sum, bytes, cut) }
    }
  }
}

pub proof fn sum_carries_on(block_size: Int, early: [u8], late: [u8]) {
  require is_lawful(block_size), early.size + late.size <= block_size
  claim extended(sum_of(early), late) == sum_of(early + late) and sum_of([]) == empty_sum

  bytes = early + late
  prove laws_hold(empty_sum, bytes, early.size)
}

pub proof fn sum_of_zeros(block_size: Int, zeros: [u8]) {
  require is_lawful(block_size), zeros.size == block_size, every byte in zeros { byte == 0 }
  claim sum_of(zeros) == zeros_sum(block_size)
}

// This is several times faster than a sum.
pub simd fn is_zeros(bytes: [u8]) -> Bool {
  claim if result {
    every byte in bytes { byte == 0 }
  }

  var at: Size = 0
  while at + 512 <= bytes.size {
    invariant at <= bytes.size and every done in 0..at { bytes[done] == 0 }

    var lanes = [u8(0); 32]
    for row in 0..16 {
      invariant every done in 0..32 * row { lanes[done % 32] != 0 or bytes[at + done] == 0 }

      for k in 0..32 { lanes[k] |= bytes[at + 32 * row + k] }
    }

    var any: u8 = 0
    for k in 0..32 { any |= lanes[k] }

    if any != 0 { return false }
    at += 512
  }

  bytes[at..].all(byte => byte == 0)
}

// `children` holds their sums, in little-endian order. A CRC won't do here: it's linear, so
// swapping child 0 of node 1 with child 1 of node 0 would leave the root as it was.
pub fn node_sum(level: Size, children: [u8]) -> u64 { xxh.xxh64(children, u64(level)) }

pub fn root_sum(top: u64, file_size: Size, block_size: Size) -> u64 {
  var bytes = [u8(0); 24]
  bytes.store_le64(0, top)
  bytes.store_le64(8, u64(file_size))
  bytes.store_le64(16, u64(block_size))
  xxh.xxh64(bytes)
}

// A CRC won't do here either: a record that ends in its own would still pass with zeros after it.
pub fn record_sum(record: [u8]) -> u64 { xxh.xxh64(record) }
