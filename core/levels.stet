// Where each sum lies in the array. The levels are flat, apart from the tiles' share of the lowest
// three (tiles.stet).

part of sums

// Where each level starts in the array, and last, where the levels end.
type Starts = [Int; level_count + 1]

// The levels follow one another, with room for so many flat blocks, and so many in all.
spec fn is_layout(starts: Starts, room: Int, upper_room: Int) -> Bool {
  opaque

  claim if result {
    starts[0] == 0
      and starts[1] == sum_size * room
      and 0 <= room <= max_blocks
      and 0 <= upper_room <= max_blocks
  }

  claim if result { 0 <= starts[level_count] <= level_count << 59 }

  starts[0] == 0
    and 0 <= room <= max_blocks
    and 0 <= upper_room <= max_blocks
    and (every level in 0..=level_count { 0 <= starts[level] <= level * (1 << 59) })
    and every level in 0..level_count {
      starts[level + 1] == starts[level] + sum_size * flat_nodes(room, upper_room, level)
    }
}

// How many of a level's sums are flat, if those of the first `flat_count` blocks are.
fn flat_width(flat_count: Size, block_count: Size, level: Level) -> Size {
  claim result == flat_nodes(flat_count, block_count, level)

  width(if level < tile_level { flat_count } else { block_count }, level)
}

fn layout(flat_count: Size, block_count: Size) -> Starts {
  claim is_layout(result, flat_count, block_count)
  claim every level in 0..=level_count {
    result[level] == level_start(flat_count, block_count, level)
  }

  var starts = [0; level_count + 1]
  for level in 0..level_count {
    invariant every low in 0..=level { starts[low] == level_start(flat_count, block_count, low) }

    starts[level + 1] = starts[level] + sum_size * flat_width(flat_count, block_count, level)
  }

  starts
}

// `bytes` starts with flat levels that have no room to grow.
inline fn Array.of_levels(take bytes: List<u8>, flat_count: Size, block_count: Size) -> Array {
  starts = layout(flat_count, block_count)
  Array { block_count, bytes, starts, upper_room: block_count, flat_count }
}

// `bytes` has every sum, and no room to grow.
fn Array.of_flat_levels(take bytes: List<u8>, block_count: Size) -> Array {
  proved require bytes.size == level_start(block_count, block_count, level_count)
  claim result.is_valid() and result.block_count == block_count and result.tiles.is_empty()
  claim result.has_levels_in(bytes, block_count)

  array = Array.of_levels(bytes, block_count, block_count)
  proof levels_as_saved(array)
  array
}

// `bytes` starts with the flat levels of `flat_count` blocks, with no room between them.
spec fn Array.has_levels_in(self, bytes: [u8], flat_count: Int) -> Bool {
  every level in 0..=max_level {
    every index in 0..flat_nodes(flat_count, @block_count, level) {
      @at(level, index)
        == word_at(bytes, level_start(flat_count, @block_count, level) + sum_size * index)
    }
  }
}

spec fn Array.has_level_in(self, level: Int, bytes: [u8], flat_count: Int) -> Bool {
  opaque

  start = level_start(flat_count, @block_count, level)
  count = flat_nodes(flat_count, @block_count, level)
  0 <= start and start + sum_size * count <= bytes.size and every index in 0..count {
    @at(level, index) == word_at(bytes, start + sum_size * index)
  }
}

// Where a level starts, if there's no room to grow.
spec fn level_start(flat_count: Int, block_count: Int, level: Int) -> Int {
  opaque

  decreases level

  if level <= 0 { return 0 }
  level_start(flat_count, block_count, level - 1)
    + sum_size * flat_nodes(flat_count, block_count, level - 1)
}

fn Array.flat_width(self, level: Level) -> Size {
  claim result == @flat_nodes(level)

  flat_width(@flat_count, @block_count, level)
}

inline fn Array.is_flat(self, node: Node) -> Bool {
  proved require @is_valid()
  claim if @has(node.level, node.index) { result == (node.index < @flat_nodes(node.level)) }
  claim result or (node.level < tile_level and not @tiles.is_empty())

  proof valid_parts(self)
  @tiles.is_empty() or node.level >= tile_level or node.index < ancestor(@flat_count, node.level)
}

fn Array.offset(self, level: Level, index: Size) -> Int {
  proved require @are_levels_laid_out()

  proof level_has_room(self, level)
  @starts[level] + sum_size * index
}

inline fn Array.sum(self, node: Node) -> u64 {
  proved require @is_valid(), @has(node.level, node.index)
  claim result == @at(node.level, node.index)

  if @is_flat(node) { @bytes.load_le64(@offset(node.level, node.index)) } else { @tiled_sum(node) }
}

inline fn Array.set_sum(edit self, node: Node, sum: u64) {
  proved require @is_valid(), @has(node.level, node.index)
  claim @is_valid() and @has_shape_of(old self)
  claim @at(node.level, node.index) == sum
  claim @differs_only_at(old self, node.level, node.index, node.index + 1)

  if not @is_flat(node) { return @set_tiled_sum(node, sum) }

  @bytes.store_le64(@offset(node.level, node.index), sum)
  proof wrote_flat_sums(old self, self, node.level, node.index, node.index + 1)
}

// No sum has changed but those from `first` to `end` on one level.
spec fn Array.differs_only_at(self, before: Array, changed: Int, first: Int, end: Int) -> Bool {
  every level in 0..=max_level {
    every index in 0..nodes_on(@block_count, level) {
      (level == changed and first <= index < end) or @at(level, index) == before.at(level, index)
    }
  }
}

// This may also fill the room after a level.
inline fn Array.set_flat_sums(
  edit self,
  level: Level,
  first: Size,
  end: Size,
  sum_of: fn(Size) -> u64,
) {
  proved require @is_valid(), first <= end, sum_size * end <= @starts[level + 1] - @starts[level]
  claim @is_valid() and identical(self, Array { ..old self, bytes: @bytes })
  claim every index in first..end { @slot(level, index) == sum_of(index) }
  claim @wrote_only(old self, level, first, end)

  proof level_has_room(self, level)
  (from, to) = @slot_range(level, first, end)
  edit sums = @bytes[from..to]
  for index in first..end {
    invariant every done in first..index {
      sums.load_le64(sum_size * (done - first)) == sum_of(done)
    }

    sums.store_le64(sum_size * (index - first), sum_of(index))
  }

  proof wrote_flat_sums(old self, self, level, first, end)
}

// Returns where some of a level's slots are in `bytes`. Claims can't prove a guard in code that
// takes a closure, so `set_flat_sums` has its range tested here.
fn Array.slot_range(self, level: Level, first: Size, end: Size) -> (Int, Int) {
  proved require @are_levels_laid_out(),
    first <= end,
    sum_size * end <= @starts[level + 1] - @starts[level]
  claim 0 <= result.0 <= result.1 <= @bytes.size and result.1 == result.0 + sum_size * (end - first)

  (from, to) = (@offset(level, first), @offset(level, end))
  if not 0 <= from <= to <= @bytes.size { never }
  (from, to)
}

// Nothing has changed but the slots from `first` to `end` on one level.
spec fn Array.wrote_only(self, before: Array, changed: Int, first: Int, end: Int) -> Bool {
  @has_tiles_of(before)
    and @differs_only_at(before, changed, first, min(end, @flat_nodes(changed)))
    and every level in 0..=max_level {
      every index in 0..(@starts[level + 1] - @starts[level]) / sum_size {
        (level == changed and first <= index < end)
          or @slot(level, index) == before.slot(level, index)
      }
    }
}

// Starts to load a flat sum and its siblings, which may lie across three cache lines.
inline fn Array.prefetch_group(self, level: Level, index: Size) {
  proved require @is_valid()

  at = @offset(level, index.round_down(fan_out))
  for step in [0, 64, 127] { @bytes.prefetch(at + step) }
}

// Returns the sums of `first` and its later siblings. Only the first `count` mean anything.
inline fn Array.group(self, first: Node, count: Size) -> Group {
  proved require @is_valid(), first.index % fan_out == 0, 1 <= count <= fan_out
  proved require @has(first.level, first.index + count - 1)
  claim every child in 0..count {
    result.load_le64(sum_size * child) == @at(first.level, first.index + child)
  }

  if not @is_flat(first) {
    return @tiled_group(first) else repeated(@zero_sums[first.level])
  }

  proof flat_siblings(self, first.level, first.index, count)
  var group = repeated(0)
  group[..sum_size * count].copy_from(
    @bytes[@offset(first.level, first.index)..][..sum_size * count]
  )
  group
}

fn Array.sum_of_children(self, node: Node) -> u64 {
  proved require @is_valid(), node.level > 0, @has(node.level, node.index)
  claim result == @due(node.level, node.index)

  proof levels_narrow(@block_count, node.level)
  spec sums = @child_sums(node.level, node.index)
  (first, end) = @children(node)
  below = node.level - 1
  if @is_flat(Node { level: below, index: first }) {
    proof flat_siblings(self, below, first, end - first)
    children = @bytes[@offset(below, first)..@offset(below, end)]
    proof hash_of_bytes(node.level, sums, children)
    return checksum.node_sum(node.level, children)
  }

  group = @tiled_group(Node { level: below, index: first }) else {
    if end - first == fan_out {
      proof hash_of_zeros(@zero_sums, node.level, sums)
      return @zero_sums[node.level]
    }

    repeated(@zero_sums[below])
  }

  proof hash_of_bytes(node.level, sums, group[..sum_size * (end - first)])
  checksum.node_sum(node.level, group[..sum_size * (end - first)])
}

// Adds or drops blocks at the end. It sets no sums.
inline fn Array.resize(edit self, block_count: Size) {
  proved require @is_valid()
  claim @is_valid() and @block_count == block_count and @keeps_sums_of(old self)
  claim @zero_sums == old @zero_sums and (@tiles.is_empty() or not (old @tiles).is_empty())

  @set_counts(
    if @tiles.is_empty() { block_count } else { min(@flat_count, block_count) },
    block_count,
  )
}

// Sets the sums of the blocks first..end, and adds any that are new.
inline fn Array.set_blocks(edit self, first: Size, end: Size, sum_of: fn(Size) -> u64) {
  proved require @is_valid(), first < end
  claim @is_valid() and @block_count == max(old @block_count, end)
  claim @zero_sums == old @zero_sums and (@tiles.is_empty() or not (old @tiles).is_empty())
  claim every block in first..end { @at(0, block) == sum_of(block) }
  claim @keeps_all_but_blocks(old self, first, end)

  @make_room_for_blocks(first, end)
  if end <= @flat_count {
    @set_flat_sums(0, first, end, sum_of)
  } else {
    for block in first..end { @set_sum(Node { level: 0, index: block }, sum_of(block)) }
  }
}

inline fn Array.make_room_for_blocks(edit self, first: Size, end: Size) {
  proved require @is_valid(), first < end
  claim @is_valid() and @block_count == max(old @block_count, end) and @keeps_sums_of(old self)
  claim @zero_sums == old @zero_sums and (@tiles.is_empty() or not (old @tiles).is_empty())

  if end > @block_count { @resize(end) }
  if end > @flat_count { @flatten_if_dense(more: end - max(first, @flat_count)) }
}

// Each node that both arrays have has the same sum in both, apart from the blocks first..end.
spec fn Array.keeps_all_but_blocks(self, other: Array, first: Int, end: Int) -> Bool {
  every level in 0..=max_level {
    every index in 0..nodes_on(@block_count, level) {
      if other.has(level, index) and not (level == 0 and first <= index < end) {
        @at(level, index) == other.at(level, index)
      }
    }
  }
}

// Adds blocks to the tiles, and starts those if there are none.
inline fn Array.add_tiled_zeros(edit self, block_count: Size, zero_sum: u64) {
  proved require @is_valid(), block_count > @block_count
  proved require not @tiles.is_empty() or (@block_count > 0 and @block_count % tile_blocks == 0)
  claim @is_valid()
    and @block_count == block_count
    and not @tiles.is_empty()
    and old @block_count >= tile_blocks
  claim @zero_sums[0] == if (old @tiles).is_empty() { zero_sum } else { (old @zero_sums)[0] }
  claim @keeps_sums_of(old self) and @has_zeros_past(old @block_count)

  proof valid_parts(self)
  if @tiles.is_empty() { @zero_sums = zero_sums_above(zero_sum) }

  @set_counts(@flat_count, block_count)
}

// Changes the number of blocks, and of those that are flat. It sets no sums, but a node that it
// adds to a tile has that of zeros.
fn Array.set_counts(edit self, flat_count: Size, block_count: Size) {
  proved require @is_valid(), flat_count <= block_count
  proved require if flat_count == block_count {
    @tiles.is_empty() or flat_count <= @flat_count
  } else {
    flat_count == @flat_count
      and flat_count > 0
      and flat_count % tile_blocks == 0
      and are_zero_sums(@zero_sums)
  }

  claim @is_valid() and @zero_sums == old @zero_sums
  claim @flat_count == flat_count and @block_count == block_count
  claim @keeps_sums_of(old self)
  claim if flat_count < block_count { @has_zeros_past(old @block_count) }

  @make_room(flat_count, block_count)
  spec roomy = self
  was_cut = block_count < @block_count
  (@flat_count, @block_count) = (flat_count, block_count)
  if flat_count < block_count or not @tiles.is_empty() { @fit_tiles(was_cut) }
  proof changed_counts(roomy, self)
  if block_count < @upper_room / 4 { @shrink_to_fit() }
}

// The low nodes that a tree of `count` blocks lacks have the sums of zeros.
spec fn Array.has_zeros_past(self, count: Int) -> Bool {
  every level in 0..tile_level {
    every index in nodes_on(count, level)..nodes_on(@block_count, level) {
      @at(level, index) == @zero_sums[level]
    }
  }
}

fn Array.shrink_to_fit(edit self) {
  proved require @is_valid()
  claim @is_valid() and @has_shape_of(old self) and @keeps_sums_of(old self)

  @close_gaps()
  proof same_levels(old self, self)
  @move_levels(@flat_count, @block_count)
  @bytes.shrink_to_fit()
  @tiles.shrink_to_fit()
  proof same_parts(old self, self)
}

// How many blocks the lower levels have room for.
fn Array.room(self) -> Size {
  proved require @are_levels_laid_out()

  @starts[1] / sum_size
}

// Returns a room that's enough for `count` blocks. A large one grows by less, since it's all
// memory.
fn grown(room: Size, count: Size) -> Size {
  claim result >= max(room, count)

  if count <= room { return room }
  max(count, min(room + max(room / 16, min(room / 2, tile_blocks)), max_blocks))
}

inline fn Array.make_room(edit self, flat_count: Size, block_count: Size) {
  proved require @is_valid()
  claim @is_valid() and @has_shape_of(old self) and @keeps_sums_of(old self)
  claim flat_count <= @starts[1] / sum_size and block_count <= @upper_room

  if flat_count > @room() or block_count > @upper_room {
    @move_levels(grown(@room(), flat_count), grown(@upper_room, block_count))
  }
}

// Lays the array out afresh, with both rooms at least as large as they were, or both at most.
// Level 0, which is nearly all of it, stays in place.
fn Array.move_levels(edit self, room: Size, upper_room: Size) {
  proved require @is_laid_out(), room >= @flat_count, upper_room >= @block_count
  proved require (room >= @starts[1] / sum_size and upper_room >= @upper_room)
    or (room <= @starts[1] / sum_size and upper_room <= @upper_room)
  claim @is_laid_out() and @starts[1] == sum_size * room and @upper_room == upper_room
  claim @has_shape_of(old self) and @has_slots_of(old self) and @has_tiles_of(old self)

  starts = layout(room, upper_room)
  proof levels_have_room(self, @starts, @starts[1] / sum_size, @upper_room)
  proof levels_have_room(self, starts, room, upper_room)
  proof layouts_keep_order(@starts, @starts[1] / sum_size, @upper_room, starts, room, upper_room)
  proof layouts_keep_order(starts, room, upper_room, @starts, @starts[1] / sum_size, @upper_room)
  if starts[level_count] > @starts[level_count] { @move_up(starts) } else { @move_down(starts) }
  (@starts, @upper_room) = (starts, upper_room)
  proof moved_levels(old self, self)
}

// Each part moves before the one that takes its place.
inline fn Array.move_up(edit self, starts: Starts) {
  proved require @can_move_to(starts),
    every level in 0..=level_count { @starts[level] <= starts[level] }
  claim (old self).was_moved_to(@bytes, starts)
    and identical(self, Array { ..old self, bytes: @bytes })

  (from, to) = (@starts[level_count], starts[level_count])
  entries_size = @bytes.size - from
  @bytes.reserve_exact(to - from)
  @bytes.grow_by(to - from, 0)
  @bytes.copy_items(from, to, entries_size)
  for level in reverse 1..top_level(@block_count) + 1 {
    invariant every low in 0..level { (old self).is_level_at(low, @bytes, @starts) }
    invariant every high in level..level_count { (old self).is_level_at(high, @bytes, starts) }

    @bytes.copy_items(@starts[level], starts[level], sum_size * @flat_width(level))
  }
}

inline fn Array.move_down(edit self, starts: Starts) {
  proved require @can_move_to(starts),
    every level in 0..=level_count { starts[level] <= @starts[level] }
  claim (old self).was_moved_to(@bytes, starts)
    and identical(self, Array { ..old self, bytes: @bytes })

  (from, to) = (@starts[level_count], starts[level_count])
  entries_size = @bytes.size - from
  for level in 1..top_level(@block_count) + 1 {
    invariant @bytes.size == from + entries_size and @bytes[from..] == (old @bytes)[from..]
    invariant every high in level..level_count { (old self).is_level_at(high, @bytes, @starts) }

    @bytes.copy_items(@starts[level], starts[level], sum_size * @flat_width(level))
  }

  @bytes.copy_items(from, to, entries_size)
  @bytes.truncate(to + entries_size)
}

spec fn Array.can_move_to(self, starts: Starts) -> Bool {
  @starts[level_count] <= @bytes.size
    and @fits_in(@starts)
    and @fits_in(starts)
    and every level in height(@block_count) + 1..level_count { @flat_nodes(level) == 0 }
}

// Each level's flat sums end before any higher level starts.
spec fn Array.fits_in(self, starts: Starts) -> Bool {
  starts[0] == 0
    and (every level in 0..=level_count { 0 <= starts[level] <= level_count << 59 })
    and every high in 0..=level_count {
      every low in 0..high { starts[low] + sum_size * @flat_nodes(low) <= starts[high] }
    }
}

spec fn Array.was_moved_to(self, bytes: [u8], starts: Starts) -> Bool {
  0 <= starts[level_count] <= bytes.size
    and 0 <= @starts[level_count] <= @bytes.size
    and bytes[starts[level_count]..] == @bytes[@starts[level_count]..]
    and every level in 0..level_count { @is_level_at(level, bytes, starts) }
}

spec fn Array.is_level_at(self, level: Int, bytes: [u8], starts: Starts) -> Bool {
  require 0 <= level < level_count

  size = sum_size * @flat_nodes(level)
  span(bytes, starts[level], size) == span(@bytes, @starts[level], size)
}

// Returns a level's flat sums.
fn Array.level_bytes(self, level: Level) -> [u8] {
  proved require @is_valid()
  claim result.size == sum_size * @flat_nodes(level)
  claim every index in 0..@flat_nodes(level) {
    result.load_le64(sum_size * index) == @at(level, index)
  }

  @bytes[@offset(level, 0)..@offset(level, @flat_width(level))]
}
