// When tiles (tiles.stet) start and stop.
//
// They start when zeros are added, if `plan_for_zeros` says so, and always at a boundary, which is
// a multiple of `tile_blocks` other than 0. They stop when `flatten_if_dense` finds that a write or
// a cut has left them too full, or when a cut takes all of their blocks.

part of sums

// Flat levels are faster to change, so tiles are kept only while they're this many times smaller.
const least_saving = 8

// Whether tiles for this many blocks aren't worth having. The last one counts as whole, since its
// first few writes say little of those to come.
fn is_dense(entry_count: Int, block_count: Size) -> Bool {
  proved require 0 <= entry_count <= 1 << 57

  entry_size * entry_count > sum_size * block_count.round_up(tile_blocks) / least_saving
}

// What to do about tiles when zeros are added.
type ZerosPlan =
  | stay_flat
  | keep_tiles
  | start_ahead(Size)   // The zeros are flat as far as this boundary.
  | start_behind(Size)  // The sums since this boundary move to a tile, which the zeros then join.

// Chooses for zeros that will bring the tree to `block_count`.
inline fn Array.plan_for_zeros(self, block_count: Size, zero_sum: u64) -> ZerosPlan {
  proved require @is_valid(), block_count > @block_count

  if not @tiles.is_empty() { return :keep_tiles }

  // A long gap fills at least one tile by itself.
  next_boundary = max(@block_count, 1).round_up(tile_blocks)
  if block_count >= next_boundary + tile_blocks { return :start_ahead(next_boundary) }

  // Shorter gaps add up too.
  last_boundary = next_boundary - tile_blocks
  if last_boundary > 0 and @will_be_sparse(last_boundary, block_count, zero_sum) {
    return :start_behind(last_boundary)
  }

  :stay_flat
}

// Counting more would slow a file that's mostly data, with many small gaps. One that's sparse has
// longer gaps, or meets one early in its next tile.
const sums_counted_per_zero = 64

// Whether the blocks from `first_block` on would be worth a tile, once zeros had brought the tree
// to `block_count`.
fn Array.will_be_sparse(self, first_block: Size, block_count: Size, zero_sum: u64) -> Bool {
  proved require @is_valid(), first_block > 0, first_block % tile_blocks == 0
  proved require first_block < @block_count <= block_count

  (sum_count, zero_count) = (@block_count - first_block, block_count - @block_count)
  if sum_count > sums_counted_per_zero * zero_count { return false }

  entry_count = @count_entries(first_block, zero_sums_above(zero_sum))
  not is_dense(entry_count, sum_count + zero_count)
}

// Moves the sums from `first_block` on to a tile, which is the first.
fn Array.move_to_tile(edit self, first_block: Size, zero_sum: u64) {
  proved require @is_valid(), @tiles.is_empty(), first_block > 0, first_block % tile_blocks == 0
  proved require first_block < @block_count <= first_block + tile_blocks
  claim @is_valid() and @block_count == old @block_count and @keeps_sums_of(old self)
  claim not @tiles.is_empty() and @zero_sums[0] == zero_sum

  zero_sums = zero_sums_above(zero_sum)
  var entries = List<u8>()
  @list_entries(first_block, zero_sums, edit entries)
  proof keys_spread(entries)
  @bytes.truncate(@entry_offset(0))
  @bytes.extend(entries)
  @entry_count = entries.size / entry_size
  @tiles = [Tile.of(0, @entry_count)]
  (@flat_count, @zero_sums) = (first_block, zero_sums)
  proof made_a_tile(old self, self)
}

// Moves the tiles' sums to the flat levels, if they'd be too large with `more` entries.
inline fn Array.flatten_if_dense(edit self, more: Size = 0) {
  proved require @is_valid()
  claim @is_valid() and @block_count == old @block_count and @keeps_sums_of(old self)
  claim @zero_sums == old @zero_sums and (@tiles.is_empty() or not (old @tiles).is_empty())

  if not @tiles.is_empty() and is_dense(@entry_count + more, @block_count - @flat_count) {
    @flatten()
  }
}

fn Array.flatten(edit self) {
  proved require @is_valid(), not @tiles.is_empty()
  claim @is_valid() and @block_count == old @block_count and @keeps_sums_of(old self)
  claim @zero_sums == old @zero_sums and @tiles.is_empty()

  @make_room(@block_count, @block_count)
  @fill_room_with_zeros()
  for number in 0..@tiles.size { @copy_tile_to_room(number) }

  spec copied = self
  @tiles = []
  @bytes.truncate(@entry_offset(0))
  (@flat_count, @entry_count) = (@block_count, 0)
  proof dropped_tiles(copied, self)
}

spec fn Array.is_only_room_changed(self, before: Array) -> Bool {
  identical(self, Array { ..before, bytes: @bytes }) and @keeps_sums_of(before)
}

// The room after the flat levels has the tiles' sums, as far as a position in one tile, and then
// those of zeros.
spec fn Array.has_copied(self, number: Int, position: Int) -> Bool {
  opaque

  every level in 0..tile_level {
    every index in @flat_nodes(level)..nodes_on(@block_count, level) {
      tile = @tile_of(level, index)
      is_done = tile < number or (tile == number and place_of(level, index) < position)
      @slot(level, index) == if is_done { @at(level, index) } else { @zero_sums[level] }
    }
  }
}

inline fn Array.fill_room_with_zeros(edit self) {
  proved require @is_valid(), @block_count <= @starts[1] / sum_size
  claim @is_valid() and @is_only_room_changed(old self) and @has_copied(0, 0)

  for level in 0..tile_level {
    proof room_for_all(self)
    sum = @zero_sums[level]
    @set_flat_sums(level, @flat_width(level), width(@block_count, level), _ => sum)
  }

  proof nothing_copied(self)
}

inline fn Array.copy_tile_to_room(edit self, number: Size) {
  proved require @is_valid(),
    @block_count <= @starts[1] / sum_size,
    number < @tiles.size,
    @has_copied(number, 0)
  claim @is_valid() and @is_only_room_changed(old self) and @has_copied(number + 1, 0)

  spec entries = @tile(number)
  for index in 0..@tiles[number].count() {
    invariant @is_valid() and @is_only_room_changed(old self) and @tile(number) == entries
    invariant if index < @tiles[number].count() {
      @has_copied(number, key(entries, index))
    } else {
      @has_copied(number + 1, 0)
    }

    proof room_for_all(self)
    (node, sum) = @entry(number, index)
    @set_flat_sums(node.level, node.index, node.index + 1, _ => sum)
    proof copied_a_gap(self, number, index + 1)
  }
}
