// A journal's records, as bytes. Each is a run of little-endian 64-bit words: a signature, the size
// of its body in bytes, the body, and a sum of all of those.
//
// A checkpoint's signature is "sumstep1". Its body has the root that it follows from, the file's
// new size and how many of the old blocks are kept. Next come 1 and the new root if the nodes were
// rebuilt, and otherwise 0 and 0. Then it has a block and its sum for each that's set. Any other
// new block is all zeros.
//
// A notice's signature is "sumnote1". Its body has the offsets at which its bytes start and end.

import ./checksum
import ./sums { BlockSum }

const checkpoint_signature = "sumstep1"
const notice_signature = "sumnote1"
const header_size = 16
const sums_start = 40  // In a checkpoint's body.

pub type Record = checkpoint(Checkpoint) | notice(Notice)

pub data Notice { start: Size, end: Size }

pub data Checkpoint {
  base_root: u64,
  size: Size,
  kept: Size,
  rebuilt_root: u64?,
  sums: List<BlockSum>,
}

pub fn Checkpoint.to_bytes(self) -> List<u8> {
  var bytes = header(checkpoint_signature, sums_start + 16 * @sums.size)
  for word in [@base_root, u64(@size), u64(@kept)] { bytes.put_le64(word) }
  bytes.put_le64(if @rebuilt_root is none { 0 } else { 1 })
  bytes.put_le64(@rebuilt_root else 0)
  for each in @sums {
    bytes.put_le64(u64(each.block))
    bytes.put_le64(each.sum)
  }

  sealed(bytes)
}

pub fn Notice.to_bytes(self) -> List<u8> {
  var bytes = header(notice_signature, 16)
  bytes.put_le64(u64(@start))
  bytes.put_le64(u64(@end))
  sealed(bytes)
}

fn header(signature: [u8], body_size: Size) -> List<u8> {
  var bytes = List<u8>()
  bytes.reserve_exact(header_size + body_size + 8)
  bytes.extend(signature)
  bytes.put_le64(u64(body_size))
  bytes
}

fn sealed(take bytes: List<u8>) -> List<u8> {
  bytes.put_le64(checksum.record_sum(bytes))
  bytes
}

// Returns the record that the bytes start with, and its size. It's none if that's torn or damaged.
pub fn first_record(bytes: [u8]) -> (Record, Size)? {
  claim if result is some((_, size)) { 0 < size <= bytes.size }

  end = header_size + (try size_at(bytes, 8))
  if (try bytes.le64(end)) != checksum.record_sum(bytes[..end]) { return none }
  (try read_record(bytes[..8], bytes[header_size..end]), end + 8)
}

fn read_record(signature: [u8], body: [u8]) -> Record? {
  if signature == checkpoint_signature.bytes { return :checkpoint(try read_checkpoint(body)) }
  if signature != notice_signature.bytes { return none }
  :notice(Notice { start: try size_at(body, 0), end: try size_at(body, 8) })
}

fn read_checkpoint(body: [u8]) -> Checkpoint? {
  var sums = List<BlockSum>()
  for pair in (try body.slice(sums_start, body.size)).chunks(16) {
    sums.push(BlockSum { block: try size_at(pair, 0), sum: try pair.le64(8) })
  }

  Checkpoint {
    base_root: try body.le64(0),
    size: try size_at(body, 8),
    kept: try size_at(body, 16),
    rebuilt_root: if body.le64(24) == 0 { none } else { body.le64(32) },
    sums,
  }
}

fn size_at(bytes: [u8], at: Size) -> Size? { Size.of(try bytes.le64(at)) }
