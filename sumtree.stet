// A flat tree of checksums that verifies any range of a huge file on demand, and stays current
// through writes, appends and truncation. It finds accidents, and is no defense against an
// attacker.

pub module

import io
import ./core/checksum
import ./core/sums { Sums }

part comparing, laws, meaning, reading, saving, storage, writing
part lemmas/blocks

pub type BlockSize = Size where it >= 1

pub const default_block_size: BlockSize = 4096

const max_file_size = 1 << 56  // This is the largest Size.

// A long range is read in pieces of about this size, which are still in the cache when they're
// summed.
const piece_size = 256 * 1024

// The sums of one file. It doesn't hold the file, so pass the same one to each call.
pub type Tree { pub readonly size: Size, pub readonly block_size: BlockSize, sums: Sums }
  claim @sums.block_count() == @size.ceil_div(@block_size)
  claim if checksum.is_lawful(@block_size) and @sums.zero_sum() is some(sum) {
    sum == checksum.zeros_sum(@block_size)
  }

// The tree has changed since its last refresh.
pub data NeedsRefresh {}

NeedsRefresh is Shown {
  fn text(self) -> Text { "the checksum tree has changed since its last refresh" }
}

// Returns the tree of an empty file.
pub fn Tree.new(block_size: BlockSize = default_block_size) -> Tree {
  Tree { size: 0, block_size, sums: Sums.new() }
}

// Reads a file to its end, and returns its tree. Whatever the file holds now is taken to be good.
pub fn Tree.build<S: Source>(file: S, block_size: BlockSize = default_block_size) -> Tree
    fails S.Failure {
  var tree = Tree.new(block_size), piece = List.filled(piece_size, u8(0))
  loop {
    count = file.read_at(tree.size, edit piece)
    tree.record_append(piece[..count])
    if count < piece.size { break }
  }

  tree.sums.shrink_to_fit()
  tree.refresh()
  tree
}

pub fn Tree.block_count(self) -> Size { @sums.block_count() }

pub fn Tree.needs_refresh(self) -> Bool { @sums.needs_refresh() }

// Brings the marked paths up to date, and returns the root. It doesn't read the file.
pub fn Tree.refresh(edit self) -> ignorable u64 {
  @sums.refresh()
  @fresh_root()
}

// Recomputes every node from the blocks' sums, and returns the root. Use it after a node has
// disagreed. If it was a block's own sum that was damaged, the root changes, and that block reads
// as damaged until it's wholly written again.
pub fn Tree.rebuild_nodes(edit self) -> ignorable u64 {
  @sums.mark_all()
  @refresh()
}

// Returns one sum of the file's bytes, its size and the block size.
pub fn Tree.root(self) -> u64 fails NeedsRefresh {
  claim fails == @needs_refresh()

  if @needs_refresh() { fail NeedsRefresh {} }
  @fresh_root()
}

fn Tree.fresh_root(self) -> u64 { checksum.root_sum(@sums.top_sum(), @size, @block_size) }

// Returns where a block starts, which for one after the last may be past the end of the file.
inline fn Tree.offset_of(self, block: Size) -> Int {
  proved require block <= @block_count()
  claim result == @block_start(block) and 0 <= result < @size + @block_size
  claim (result < @size) == (block < @block_count())

  proof block_is_in_file(@size, @block_size, block)
  proof starts_keep_order(block, @block_count(), @block_size)
  proof unfold start_of(block, @block_size)
  block * @block_size
}

// Returns the range of blocks that holds the bytes start..end.
fn Tree.blocks_of(self, start: Size, end: Size) -> (Size, Size) {
  require start < end
  claim result.0 == @block_at(start) and result.1 == @block_at(end - 1) + 1 and result.0 < result.1
  claim @block_start(result.0) <= start < @block_start(result.0) + @block_size
  claim @block_start(result.1) - @block_size < end <= @block_start(result.1)
  claim if end <= @size { result.1 <= @block_count() }
  claim if start < @size { result.0 < @block_count() }

  proof block_holds(start, @block_size)
  proof block_is_in_file(end, @block_size, start / @block_size)
  proof block_is_in_file(@size, @block_size, start / @block_size)
  proof block_is_in_file(@size, @block_size, end.ceil_div(@block_size) - 1)
  proof starts_keep_order(end.ceil_div(@block_size) - 1, end.ceil_div(@block_size), @block_size)
  (start / @block_size, end.ceil_div(@block_size))
}

// The last block's sum is carried on, so its old bytes aren't needed, and any damage to them will
// still show.
fn Tree.record_append(edit self, data: [u8]) {
  if data.is_empty() { return }

  is_partial = @size % @block_size != 0
  sum_before = if is_partial { @sums.block_sum(@block_count() - 1) } else { checksum.empty_sum }
  @record(@size, data, sum_before, [])
}

// Updates the tree for `data` that the file now has at `at`. `sum_before` is the sum of the bytes
// that precede it in its first block, and `after` has those that follow it in its last.
fn Tree.record(edit self, at: Size, data: [u8], sum_before: u64, after: [u8]) {
  require at <= @size, data.size > 0

  block_size = @block_size
  (first, end) = @blocks_of(at, at + data.size)
  @size = max(@size, at + data.size)
  @sums.set_blocks(first, end, block => {
    start = block * block_size - at
    sum = checksum.extend_sum(
      if block == first { sum_before } else { checksum.empty_sum },
      data[max(start, 0)..min(start + block_size, data.size)],
    )

    if block == end - 1 { checksum.extend_sum(sum, after) } else { sum }
  })
}
