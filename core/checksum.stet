// The three kinds of sum in a tree. Changing any of them changes every root.

import crc
import xxh

// A primitive polynomial that no standard uses. With a standard one, all the pages that end in
// their own CRC would have the same sum, and one could replace another unnoticed. This is the first
// that follows the top 64 bits of the SHA-256 of "sumtree", with its bits reversed.
const block_crc = crc.Crc64.of(0x8248_e79f_21cc_0c7d)

// The sum of no bytes, which is the next 64 bits of that SHA-256. Zeros don't change the sum of a
// block that so far holds just this number, so it mustn't be a likely one, such as 0 or all ones.
pub const empty_sum: u64 = 0x703e_c1e2_8730_7059

pub fn block_sum(block: [u8]) -> u64 { extend_sum(empty_sum, block) }

// Returns a block's sum after `more` is added to its end.
pub fn extend_sum(sum: u64, more: [u8]) -> u64 { block_crc.update_raw(sum, more) }

// Returns the sum of a block of `size` zeros, in about a microsecond whatever its size.
pub fn zeros_sum(size: Size) -> u64 { block_crc.combine(empty_sum, 0, size) }

// This is several times faster than a sum.
pub simd fn is_zeros(bytes: [u8]) -> Bool {
  var at: Size = 0
  while at + 512 <= bytes.size {
    var lanes = [u8(0); 32]
    for row in 0..16 {
      for k in 0..32 { lanes[k] |= bytes[at + 32 * row + k] }
    }

    var any: u8 = 0
    for k in 0..32 { any |= lanes[k] }
    if any != 0 { return false }
    at += 512
  }

  bytes[at..].all(byte => byte == 0)
}

// `children` holds their sums, in little-endian order. A CRC won't do here: it's linear, so
// swapping child 0 of node 1 with child 1 of node 0 would leave the root as it was.
pub fn node_sum(level: Size, children: [u8]) -> u64 { xxh.xxh64(children, u64(level)) }

pub fn root_sum(top: u64, file_size: Size, block_size: Size) -> u64 {
  var bytes = [u8(0); 24]
  bytes.store_le64(0, top)
  bytes.store_le64(8, u64(file_size))
  bytes.store_le64(16, u64(block_size))
  xxh.xxh64(bytes)
}
