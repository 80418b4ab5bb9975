// A flat tree of checksums that verifies any range of a huge file on demand, and stays current
// through writes, appends and truncation. It finds accidents, and is no defense against an
// attacker.

pub module

// A release has to prove every index and sum, whatever a saved tree or a file holds. A user's
// release proves those of the generic functions again, and without the claims. So those functions
// use the file, and leave the indexes to helpers that are neither generic nor inline
// (slow/user.sh).
must only panic explicitly

import io
import ./core/block_ranges
import ./core/block_set { BlockSet }
import ./core/checksum
import ./core/records { Checkpoint, Notice }
import ./core/sums { BlockSum, Patch, Sums }

part comparing, journal, laws, meaning, reading, recovery, saving, storage, writing
part lemmas/blocks, lemmas/changes, lemmas/recovery

pub type BlockSize = Size where it >= 1

pub const default_block_size: BlockSize = 4096

const max_file_size = 1 << 56  // This is the largest Size.

// A long range is read in pieces of about this size, which are still in the cache when they're
// summed.
const piece_size = 256 * 1024

// The sums of one file. It doesn't hold the file, so pass the same one to each call.
pub type Tree {
  pub readonly size: Size,
  pub readonly block_size: BlockSize,
  sums: Sums,
  changes: Changes,
}
  claim @changes.kept <= @sums.block_count() and @changes.lead_to(@sums)
  claim @sums.block_count() == @size.ceil_div(@block_size)
  claim if checksum.is_lawful(@block_size) and @sums.zero_sum() is some(sum) {
    sum == checksum.zeros_sum(@block_size)
  }
  claim every pub method except [checkpoint, replay] { identical(@changes.base, old @changes.base) }

// The tree has changed since its last refresh.
pub data NeedsRefresh {}

NeedsRefresh is Shown {
  fn text(self) -> Text { "the checksum tree has changed since its last refresh" }
}

// Returns the tree of an empty file.
pub fn Tree.new(block_size: BlockSize = default_block_size) -> Tree {
  claim result.block_size == block_size and result.describes([])
  claim result.is_sound() and not result.needs_refresh()
  claim result.has_no_changes()

  Tree.of(0, block_size, Sums.new())
}

fn Tree.of(size: Size, block_size: BlockSize, take sums: Sums) -> Tree {
  proved require sums.block_count() == size.ceil_div(block_size), not sums.needs_refresh()
  proved require sums.zero_sum() is none or sums.zero_sum() == checksum.zeros_sum(block_size)

  base_root = checksum.root_sum(sums.top_sum(), size, block_size)
  changes = Changes { base: proof_only(sums), base_root, kept: sums.block_count() }
  Tree { size, block_size, sums, changes }
}

// Reads a file to its end, and returns its tree. Whatever the file holds now is taken to be good.
pub fn Tree.build<S: Source>(file: S, block_size: BlockSize = default_block_size) -> Tree
    fails S.Failure {
  claim if succeeds {
    result.block_size == block_size and result.is_sound() and not result.needs_refresh()
  }

  claim if succeeds { result.has_no_changes() }
  claim if file.known_bytes() is some(bytes) {
    succeeds and (result.describes(bytes) or not result.is_lawful())
  }

  var tree = Tree.new(block_size), piece = List.filled(piece_size, u8(0)), at = 0
  while at <= max_file_size {
    invariant tree.block_size == block_size and tree.is_sound() and piece.size == piece_size
    invariant if tree.is_lawful() and file.known_bytes() is some(bytes) {
      tree.size <= bytes.size and tree.describes(bytes[..tree.size])
    }

    invariant at == tree.size
    decreases max_file_size - at

    count = file.read_at(tree.size, edit piece)
    require_count_fits(count, piece)

    spec before = tree
    tree.require_room_for(count)
    proof sums.nothing_to_check(tree.sums, tree.block_count() - 1, tree.block_count())
    tree.record_append(piece[..count])
    proof sums.keeps_soundness(before.sums, tree.sums, 0, 0)
    proof if tree.is_lawful() and file.known_bytes() is some(bytes) {
      appended_to(before, tree, bytes[..before.size], piece[..count])
      prove bytes[..before.size] + piece[..count] == bytes[..tree.size]
    }

    if count < piece_size { break }
    at += piece_size
  }

  spec roomy = tree
  tree.sums.shrink_to_fit()
  spec fitted = tree
  root = tree.refresh()
  tree.changes.restart(tree.sums, root)
  proof sums.keeps_soundness(roomy.sums, fitted.sums, 0, 0)
  proof sums.keeps_soundness(fitted.sums, tree.sums, 0, 0)
  proof if file.known_bytes() is some(bytes) { blocks_decide_contents(roomy, tree, bytes) }
  tree
}

pub fn Tree.block_count(self) -> Size { @sums.block_count() }

pub fn Tree.needs_refresh(self) -> Bool { @sums.needs_refresh() }

// Brings the marked paths up to date, and returns the root. It doesn't read the file.
pub fn Tree.refresh(edit self) -> ignorable u64 {
  claim not @needs_refresh() and result == @root()
  claim @has_blocks_of(old self) and @has_damage_of(old self)

  @sums.refresh()
  @fresh_root()
}

// Recomputes every node from the blocks' sums, and returns the root. Use it after a node has
// disagreed. If it was a block's own sum that was damaged, the root changes, and that block reads
// as damaged until it's wholly written again.
pub fn Tree.rebuild_nodes(edit self) -> ignorable u64 {
  claim not @needs_refresh() and result == @root()
  claim @has_blocks_of(old self) and @is_sound()

  @changes.is_rebuilt = true
  @sums.mark_all()
  root = @refresh()
  root
}

// Returns one sum of the file's bytes, its size and the block size.
pub fn Tree.root(self) -> u64 fails NeedsRefresh {
  claim fails == @needs_refresh()

  if @needs_refresh() { fail NeedsRefresh {} }
  @fresh_root()
}

fn Tree.fresh_root(self) -> u64 {
  proved require not @needs_refresh()

  checksum.root_sum(@sums.top_sum(), @size, @block_size)
}

inline fn Tree.require_room_for(self, count: Size) {
  claim @size + count <= max_file_size

  if count > max_file_size - @size { panic("a file can't grow past 2^56 bytes") }
}

// Returns where a block starts, which for one after the last may be past the end of the file.
fn Tree.offset_of(self, block: Size) -> Int {
  proved require block <= @block_count()
  claim result == @block_start(block) and 0 <= result < @size + @block_size
  claim (result < @size) == (block < @block_count())

  block * @block_size
}

// The same, for a block that the file has.
fn Tree.offset_in_file(self, block: Size) -> Size {
  proved require block < @block_count()
  claim result == @block_start(block)

  @offset_of(block)
}

// Returns the range of blocks that holds the bytes start..end.
fn Tree.blocks_of(self, start: Size, end: Size) -> (Size, Size) {
  proved require start < end
  claim result.0 == @block_at(start) and result.1 == @block_at(end - 1) + 1 and result.0 < result.1
  claim @block_start(result.0) <= start < @block_start(result.0) + @block_size
  claim @block_start(result.1) - @block_size < end <= @block_start(result.1)
  claim if end <= @size { result.1 <= @block_count() }
  claim if start < @size { result.0 < @block_count() }

  (start / @block_size, end.ceil_div(@block_size))
}

// The last block's sum is carried on, so its old bytes aren't needed, and any damage to them will
// still show.
fn Tree.record_append(edit self, data: [u8]) {
  proved require @size + data.size <= max_file_size, @is_last_path_sound()
  claim @has_appended(old self, data) and @has_marked(old @size, data.size)
  claim @has_damage_of(old self) and @is_last_path_sound()
  claim if data.is_empty() { identical(self, old self) }

  if data.is_empty() { return }

  is_partial = @size % @block_size != 0
  sum_before = if is_partial { @sums.block_sum(@block_count() - 1) } else { checksum.empty_sum }
  @record(@size, data, sum_before, [])
  proof recorded_append(old self, self, data, sum_before)
  proof last_path_stays_sound(old self, self)
}

// A change of size marks this path, so it has to be checked first.
spec fn Tree.is_last_path_sound(self) -> Bool {
  @block_count() == 0 or @sums.is_sound_over(@block_count() - 1, @block_count())
}

// Updates the tree for `data` that the file now has at `at`. `sum_before` is the sum of the bytes
// that precede it in its first block, and `after` has those that follow it in its last.
fn Tree.record(edit self, at: Size, data: [u8], sum_before: u64, after: [u8]) {
  proved require at <= @size, data.size > 0, at + data.size <= max_file_size

  // A path is never marked until it has passed its check.
  proved require @sums.is_sound_over(@block_at(at), @block_at(at + data.size - 1) + 1)
  claim @has_recorded(old self, at, data, sum_before, after)
  claim @has_damage_of(old self) and @has_marked(at, data.size)

  block_size = @block_size
  (first, end) = @blocks_of(at, at + data.size)
  @size = max(@size, at + data.size)
  @sums.set_blocks(first, end, block => {
    sum = checksum.extend_sum(
      if block == first { sum_before } else { checksum.empty_sum },
      share_of(data, at, block, block_size),
    )

    if block == end - 1 { checksum.extend_sum(sum, after) } else { sum }
  })

  @changes.add(@sums, first, end)
}

// Returns the bytes that fall in a block, of `data` that's written at an offset.
inline fn share_of(data: [u8], at: Size, block: Size, block_size: BlockSize) -> [u8] {
  spec from = start_of(block, block_size) - at
  claim result == part(data, max(from, 0), from + block_size)

  start = block * block_size - at
  data[max(start, 0)..min(start + block_size, data.size)]
}

spec fn Tree.has_recorded(
  self,
  before: Tree,
  at: Int,
  data: [u8],
  sum_before: u64,
  after: [u8],
) -> Bool {
  (first, end) = (@block_at(at), @block_at(at + data.size - 1) + 1)
  @size == max(before.size, at + data.size)
    and @block_size == before.block_size
    and @sums.has_blocks_of_except(before.sums, first, end)
    and every block in first..end {
      from = @block_start(block) - at
      sum = checksum.extended(
        if block == first { sum_before } else { checksum.empty_sum },
        part(data, max(from, 0), from + @block_size),
      )

      @sums.at(0, block) == if block == end - 1 { checksum.extended(sum, after) } else { sum }
    }
}
