// Where each sum lies in the array. The levels are flat, apart from the tiles' share of the lowest
// three (tiles.stet).

part of sums

const sum_size = 8

// The sums of a tree. It has one for each node, and knows nothing of marks.
type Array {
  block_count: Size,

  // The sums, level after level from the bottom, and then the tiles' entries. They're bytes so that
  // siblings can be hashed where they lie. Each level may be followed by room to grow.
  bytes: List<u8>,
  starts: Starts,
  upper_room: Size,  // How many blocks the levels from `tile_level` up have room for.

  // The blocks from `flat_count` on are in tiles. If there are any, it's a multiple of a tile's
  // blocks, and isn't 0.
  flat_count: Size,
  tiles: List<Tile> = [],
  entry_count: Size = 0,
  zero_sums: ZeroSums = [0; tile_level + 1],  // These are set only if there are tiles.
}

// Where each level starts in the array, and last, where the levels end.
type Starts = [Int; max_level + 2]

// How many of a level's sums are flat, if those of the first `flat_count` blocks are.
fn flat_width(flat_count: Size, block_count: Size, level: Level) -> Size {
  width(if level < tile_level { flat_count } else { block_count }, level)
}

fn layout(flat_count: Size, block_count: Size) -> Starts {
  var starts = [0; max_level + 2]
  for level in 0..=max_level {
    starts[level + 1] = starts[level] + sum_size * flat_width(flat_count, block_count, level)
  }

  starts
}

// `bytes` starts with flat levels that have no room to grow.
fn Array.of_levels(take bytes: List<u8>, flat_count: Size, block_count: Size) -> Array {
  starts = layout(flat_count, block_count)
  Array { block_count, bytes, starts, upper_room: block_count, flat_count }
}

fn Array.top(self) -> Node { Node { level: top_level(@block_count), index: 0 } }

// Returns the range of a node's children on the level below.
fn Array.children(self, node: Node) -> (Size, Size) {
  first = node.index * fan_out
  (first, min(first + fan_out, width(@block_count, node.level - 1)))
}

fn Array.flat_width(self, level: Level) -> Size { flat_width(@flat_count, @block_count, level) }

inline fn Array.is_flat(self, node: Node) -> Bool {
  @tiles.is_empty() or node.level >= tile_level or node.index < ancestor(@flat_count, node.level)
}

fn Array.offset(self, level: Level, index: Size) -> Int { @starts[level] + sum_size * index }

inline fn Array.sum(self, node: Node) -> u64 {
  if @is_flat(node) { @bytes.load_le64(@offset(node.level, node.index)) } else { @tiled_sum(node) }
}

inline fn Array.set_sum(edit self, node: Node, sum: u64) {
  if not @is_flat(node) { return @set_tiled_sum(node, sum) }
  @bytes.store_le64(@offset(node.level, node.index), sum)
}

inline fn Array.set_flat_sums(
  edit self,
  level: Level,
  first: Size,
  end: Size,
  sum_of: fn(Size) -> u64,
) {
  edit sums = @bytes[@offset(level, first)..@offset(level, end)]
  for index in first..end { sums.store_le64(sum_size * (index - first), sum_of(index)) }
}

// Starts to load a flat sum and its siblings, which may lie across three cache lines.
inline fn Array.prefetch_group(self, level: Level, index: Size) {
  at = @offset(level, index.round_down(fan_out))
  for step in [0, 64, 127] { @bytes.prefetch(at + step) }
}

// Returns the sums of `first` and its later siblings. Only the first `count` mean anything.
inline fn Array.group(self, first: Node, count: Size) -> Group {
  if not @is_flat(first) {
    return @tiled_group(first) else repeated(@zero_sums[first.level])
  }

  var group = repeated(0)
  group[..sum_size * count].copy_from(
    @bytes[@offset(first.level, first.index)..][..sum_size * count]
  )
  group
}

fn Array.sum_of_children(self, node: Node) -> u64 {
  (first, end) = @children(node)
  below = node.level - 1
  if @is_flat(Node { level: below, index: first }) {
    return checksum.node_sum(node.level, @bytes[@offset(below, first)..@offset(below, end)])
  }

  group = @tiled_group(Node { level: below, index: first }) else {
    if end - first == fan_out { return @zero_sums[node.level] }
    repeated(@zero_sums[below])
  }

  checksum.node_sum(node.level, group[..sum_size * (end - first)])
}

// Adds or drops blocks at the end. It sets no sums.
inline fn Array.resize(edit self, block_count: Size) {
  @set_counts(
    if @tiles.is_empty() { block_count } else { min(@flat_count, block_count) },
    block_count,
  )
}

// Changes the number of blocks, and of those that are flat. It sets no sums.
fn Array.set_counts(edit self, flat_count: Size, block_count: Size) {
  @make_room(flat_count, block_count)
  was_cut = block_count < @block_count
  (@flat_count, @block_count) = (flat_count, block_count)
  if flat_count < block_count or not @tiles.is_empty() { @fit_tiles(was_cut) }
  if block_count < @upper_room / 4 { @shrink_to_fit() }
}

fn Array.shrink_to_fit(edit self) {
  @close_gaps()
  @move_levels(@flat_count, @block_count)
  @bytes.shrink_to_fit()
  @tiles.shrink_to_fit()
}

// How many blocks the lower levels have room for.
fn Array.room(self) -> Size { @starts[1] / sum_size }

// Returns a room that's enough for `count` blocks. A large one grows by less, since it's all
// memory.
fn grown(room: Size, count: Size) -> Size {
  if count <= room {
    room
  } else {
    max(count, room + max(room / 16, min(room / 2, tile_blocks)))
  }
}

inline fn Array.make_room(edit self, flat_count: Size, block_count: Size) {
  if flat_count > @room() or block_count > @upper_room {
    @move_levels(grown(@room(), flat_count), grown(@upper_room, block_count))
  }
}

// Lays the array out afresh, with both rooms at least as large as they were, or both at most.
// Level 0, which is nearly all of it, stays in place.
fn Array.move_levels(edit self, room: Size, upper_room: Size) {
  require room >= @flat_count, upper_room >= @block_count

  (before, size_before) = (@starts, @bytes.size)
  entries_size = size_before - @entry_offset(0)
  (@starts, @upper_room) = (layout(room, upper_room), upper_room)
  size = @entry_offset(0) + entries_size
  top = top_level(@block_count)

  // Each part moves before the one that takes its place.
  if size > size_before {
    @bytes.reserve_exact(size - size_before)
    @bytes.grow_to(size, 0)
    @bytes.copy_items(before[max_level + 1], @entry_offset(0), entries_size)
    for level in reverse 1..=top { @move_level(level, before[level]) }
  } else {
    for level in 1..=top { @move_level(level, before[level]) }
    @bytes.copy_items(before[max_level + 1], @entry_offset(0), entries_size)
    @bytes.truncate(size)
  }
}

fn Array.move_level(edit self, level: Level, from: Int) {
  @bytes.copy_items(from, @starts[level], sum_size * @flat_width(level))
}

// Returns a level's flat sums.
fn Array.level_bytes(self, level: Level) -> [u8] {
  @bytes[@offset(level, 0)..@offset(level, @flat_width(level))]
}
