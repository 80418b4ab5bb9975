// Checked reads.

part of sumtree

pub type Level = sums.Level

pub type Node = sums.Node

// What disagreed in a check.
pub type Damage =
  | block(Size)  // The path is sound, but this block's bytes are wrong or missing.
  | node(Node)   // This node's sum isn't that of its children, so the tree itself is damaged.

Damage is Shown {
  fn text(self) -> Text {
    match self {
      :block(block) => "block {block} disagrees with its checksum"
      :node(node) => "tree {node} disagrees with its children"
    }
  }
}

// A range that isn't inside the file.
pub data OutOfRange { at: Int, size: Int, file_size: Size }

OutOfRange is Shown {
  fn text(self) -> Text {
    "{@size} bytes at {@at} are out of range for a file of {@file_size}"
  }
}

// Returns `size` bytes from offset `at`, once their blocks and paths have passed the check.
pub fn Tree.read<S: Source>(self, file: S, at: Int, size: Int) -> List<u8>
    fails Damage | OutOfRange | S.Failure {
  claim if succeeds { result.size == size }

  var bytes = List<u8>()
  @read_into(file, at, size, edit bytes)
  bytes
}

// Like `read`, but replaces the contents of `into`, so that a loop can use its memory again.
pub fn Tree.read_into<S: Source>(self, file: S, at: Int, size: Int, edit into: List<u8>)
    fails Damage | OutOfRange | S.Failure {
  claim into.size == if succeeds { size } else { 0 }
  claim if succeeds { 0 <= at and at + size <= @size }

  // The caller gets the buffer back only when all is well.
  var buffer = into.take()
  @check_range(at, size)
  if size > 0 {
    (first, end) = @blocks_of(at, at + size)
    @read_checked(file, first, end, edit buffer)
    skipped = at - first * @block_size
    if skipped > 0 { buffer.copy_items(skipped, 0, size) }
  }

  buffer.truncate(size)
  into = buffer
}

// Checks a range as `read` does, but a piece at a time, and keeps none of it.
pub fn Tree.verify<S: Source>(self, file: S, at: Int, size: Int)
    fails Damage | OutOfRange | S.Failure {
  @check_range(at, size)
  if size == 0 { return }

  (first, end) = @blocks_of(at, at + size)
  @check_paths(first, end)

  var buffer = List<u8>(), next = first
  while next < end {
    decreases end - next

    piece_end = min(next + max(1, piece_size / @block_size), end)
    @read_blocks(file, next, piece_end, edit buffer)
    next = piece_end
  }
}

fn Tree.check_range(self, at: Int, size: Int) fails OutOfRange {
  if at < 0 or size < 0 or at > @size - size { fail OutOfRange { at, size, file_size: @size } }
}

fn Tree.check_paths(self, first: Size, end: Size) fails Damage {
  if @sums.damage_above(first, end) is some(node) { fail Damage.node(node) }
}

// Reads whole blocks, and checks them and their paths. The paths come second, so that their sums
// reach the cache while the file is read, but a damaged node is still the fault that's reported.
fn Tree.read_checked<S: Source>(self, file: S, first: Size, end: Size, edit buffer: List<u8>)
    fails Damage | S.Failure {
  @sums.prefetch_path(first)
  @read_blocks(file, first, end, edit buffer) catch failure {
    @check_paths(first, end)
    fail failure
  }

  @check_paths(first, end)
}

// Reads whole blocks, and checks them against their sums. Check their paths too, or a damaged sum
// would be blamed on its block.
fn Tree.read_blocks<S: Source>(self, file: S, first: Size, end: Size, edit buffer: List<u8>)
    fails Damage | S.Failure {
  start = first * @block_size
  size = min(end * @block_size, @size) - start
  buffer.truncate(size)
  buffer.grow_to(size, 0)
  count = file.read_at(start, edit buffer)
  @sums.prefetch_entries(first)

  for block in first..end {
    from = (block - first) * @block_size
    to = min(from + @block_size, size)
    if to > count or @sum_of(block, buffer[from..to]) != @sums.block_sum(block) {
      fail Damage.block(block)
    }
  }
}

// Returns the sum of the bytes that were read for a block.
inline fn Tree.sum_of(self, block: Size, bytes: [u8]) -> u64 {
  if @sums.likely_zero_sum(block) is some(sum)
      and bytes.size == @block_size
      and checksum.is_zeros(bytes) {
    return sum
  }

  checksum.block_sum(bytes)
}
