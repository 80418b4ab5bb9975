// Checked reads.

part of sumtree

pub type Level = sums.Level

pub type Node = sums.Node

// What disagreed in a check.
pub type Damage =
  | block(Size)  // The path is sound, but this block's bytes are wrong or missing.
  | node(Node)   // This node's sum isn't that of its children, so the tree itself is damaged.

Damage is Shown {
  fn text(self) -> Text {
    match self {
      :block(block) => "block {block} disagrees with its checksum"
      :node(node) => "tree {node} disagrees with its children"
    }
  }
}

// A range that isn't inside the file.
pub data OutOfRange { at: Int, size: Int, file_size: Size }

OutOfRange is Shown {
  fn text(self) -> Text {
    "{@size} bytes at {@at} are out of range for a file of {@file_size}"
  }
}

// Returns `size` bytes from offset `at`, once their blocks and paths have passed the check.
pub fn Tree.read<S: Source>(self, file: S, at: Int, size: Int) -> List<u8>
    fails Damage | OutOfRange | S.Failure {
  claim (fails OutOfRange) == not @has_range(at, size)
  claim if succeeds { @passes(file.known_bytes(), at, size) }
  claim if fails Damage(damage) { @blames(file.known_bytes(), at, size, damage) }
  claim if file.known_bytes() is not none { succeeds or fails Damage or fails OutOfRange }
  claim if succeeds { result.size == size }
  claim if succeeds and @is_lawful() { @vouches_for(result, at) }
  claim if succeeds and file.known_bytes() is some(bytes) { result == part(bytes, at, at + size) }

  var bytes = List<u8>()
  @read_into(file, at, size, edit bytes)
  bytes
}

// Like `read`, but replaces the contents of `into`, so that a loop can use its memory again.
pub fn Tree.read_into<S: Source>(self, file: S, at: Int, size: Int, edit into: List<u8>)
    fails Damage | OutOfRange | S.Failure {
  claim (fails OutOfRange) == not @has_range(at, size)
  claim if succeeds { @passes(file.known_bytes(), at, size) }
  claim if fails Damage(damage) { @blames(file.known_bytes(), at, size, damage) }
  claim if file.known_bytes() is not none { succeeds or fails Damage or fails OutOfRange }
  claim into.size == if succeeds { size } else { 0 }
  claim if succeeds and @is_lawful() { @vouches_for(into, at) }
  claim if succeeds and file.known_bytes() is some(bytes) { into == part(bytes, at, at + size) }

  // The caller gets the buffer back only when all is well.
  var buffer = into.take()
  @check_range(at, size)
  if size > 0 {
    (first, end) = @blocks_of(at, at + size)
    @read_checked(file, first, end, edit buffer)
    @keep_range(at, size, edit buffer)
  } else {
    buffer.clear()
  }

  into = buffer
}

// Cuts the whole blocks that were read for a range down to the range.
fn Tree.keep_range(self, at: Size, size: Size, edit buffer: List<u8>) {
  spec first = @block_at(at)
  spec end = @block_at(at + size - 1) + 1
  spec from = at - @block_start(first)
  proved require size > 0, @has_range(at, size), @has_read(none, first, end, buffer)
  claim buffer.size == size and buffer == part(old buffer, from, from + size) and from >= 0
  claim if @is_lawful() { @vouches_for(buffer, at) }

  skipped = at % @block_size
  if skipped > 0 { buffer.copy_items(skipped, 0, size) }
  buffer.truncate(size)
}

// Checks a range as `read` does, but a piece at a time, and keeps none of it.
pub fn Tree.verify<S: Source>(self, file: S, at: Int, size: Int)
    fails Damage | OutOfRange | S.Failure {
  claim (fails OutOfRange) == not @has_range(at, size)
  claim if succeeds { @passes(file.known_bytes(), at, size) }
  claim if fails Damage(damage) { @blames(file.known_bytes(), at, size, damage) }
  claim if file.known_bytes() is not none { succeeds or fails Damage or fails OutOfRange }

  @check_range(at, size)
  if size == 0 { return }

  (first, end) = @blocks_of(at, at + size)
  @check_paths(first, end)

  var buffer = List<u8>(), next = first
  while next < end {
    invariant first <= next <= end and @file_matches(file.known_bytes(), first, next)
    decreases end - next

    piece_end = min(next + max(1, piece_size / @block_size), end)
    @read_blocks(file, next, piece_end, edit buffer)
    next = piece_end
  }
}

fn Tree.check_range(self, at: Int, size: Int) fails OutOfRange {
  if at < 0 or size < 0 or at > @size - size { fail OutOfRange { at, size, file_size: @size } }
}

fn Tree.check_paths(self, first: Size, end: Size) fails Damage {
  proved require first < end <= @block_count()
  claim succeeds == @sums.is_sound_over(first, end)
  claim if fails damage {
    damage is :node(node) and @sums.is_first_damage(first, end, node)
  }

  if @sums.damage_above(first, end) is some(node) { fail Damage.node(node) }
}

// Reads whole blocks, and checks them and their paths. The paths come second, so that their sums
// reach the cache while the file is read, but a damaged node is still the fault that's reported.
fn Tree.read_checked<S: Source>(self, file: S, first: Size, end: Size, edit buffer: List<u8>)
    fails Damage | S.Failure {
  proved require first < end <= @block_count()
  claim if succeeds {
    @sums.is_sound_over(first, end) and @has_read(file.known_bytes(), first, end, buffer)
  }

  claim if fails Damage(damage) { @is_first_fault(file.known_bytes(), first, end, damage) }
  claim if file.known_bytes() is not none { succeeds or fails Damage }

  @sums.prefetch_path(first)
  @read_blocks(file, first, end, edit buffer) catch failure {
    @check_paths(first, end)
    fail failure
  }

  @check_paths(first, end)
}

// Reads whole blocks, and checks them against their sums. Check their paths too, or a damaged sum
// would be blamed on its block.
fn Tree.read_blocks<S: Source>(self, file: S, first: Size, end: Size, edit buffer: List<u8>)
    fails Damage | S.Failure {
  proved require first < end <= @block_count()
  claim if succeeds { @has_read(file.known_bytes(), first, end, buffer) }
  claim if fails Damage(damage) {
    damage is :block(block) and @is_first_mismatch(file.known_bytes(), first, end, block)
  }

  claim if file.known_bytes() is not none { succeeds or fails Damage }

  @fit_to_blocks(first, end, edit buffer)
  count = file.read_at(@offset_in_file(first), edit buffer)
  proof if file.known_bytes() is some(bytes) {
    blocks_were_read(self, bytes, buffer, count, first, end)
  }

  if @first_mismatch(first, end, buffer, count) is some(block) { fail Damage.block(block) }
}

fn Tree.fit_to_blocks(self, first: Size, end: Size, edit buffer: List<u8>) {
  proved require first < end <= @block_count()
  claim buffer.size == @size_of_blocks(first, end)

  size = min(@offset_of(end), @size) - @offset_of(first)
  buffer.truncate(size)
  buffer.grow_to(size, 0)
}

spec fn Tree.size_of_blocks(self, first: Int, end: Int) -> Int {
  min(@block_start(end), @size) - @block_start(first)
}

// `buffer` is for the blocks first..end, and a read has given its first `count` bytes. This returns
// the first of them that's incomplete, or doesn't match its sum.
fn Tree.first_mismatch(self, first: Size, end: Size, buffer: [u8], count: Size) -> Size? {
  proved require first < end <= @block_count(), buffer.size == @size_of_blocks(first, end)
  claim if result is some(block) { first <= block < end } else { buffer.size <= count }
  claim if @is_lawful() {
    (every block in first..(result else end) { @was_read_right(buffer, count, first, block) })
      and if result is some(block) {
        not @was_read_right(buffer, count, first, block)
      } else {
        true
      }
  }

  @sums.prefetch_entries(first)
  start = @offset_of(first)
  for block in first..end {
    proof starts_keep_order(block, end, @block_size)
    from = @offset_of(block) - start
    to = min(from + @block_size, buffer.size)
    if to > count or @sum_of(block, buffer[from..to]) != @sums.block_sum(block) { return block }
  }

  none
}

spec fn Tree.was_read_right(self, buffer: [u8], count: Int, first: Int, block: Int) -> Bool {
  @block_end(block) <= @block_start(first) + count
    and @block_matches(buffer, @block_start(first), block)
}

// `buffer` has the file's blocks first..end, and they match their sums.
spec fn Tree.has_read(self, file: [u8]?, first: Int, end: Int, buffer: [u8]) -> Bool {
  start = @block_start(first)
  buffer.size == @size_of_blocks(first, end)
    and (not @is_lawful() or @blocks_match(buffer, start, first, end))
    and @file_matches(file, first, end)
    and if file is some(bytes) { buffer == part(bytes, start, start + buffer.size) } else { true }
}

// Returns the sum of the bytes that were read for a block.
inline fn Tree.sum_of(self, block: Size, bytes: [u8]) -> u64 {
  proved require block < @block_count()
  claim if @is_lawful() { result == checksum.sum_of(bytes) }

  if @sums.likely_zero_sum(block) is some(sum)
      and bytes.size == @block_size
      and checksum.is_zeros(bytes) {
    proof if @is_lawful() { checksum.sum_of_zeros(@block_size, bytes) }
    return sum
  }

  checksum.block_sum(bytes)
}
