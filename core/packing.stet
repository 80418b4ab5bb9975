// The array as it's saved, which saving.stet describes. What's saved depends only on the sums, and
// not on which of them were in tiles.

part of sums

const count_size = 2

fn flat_size(flat_count: Size, block_count: Size) -> Int {
  claim result == level_start(flat_count, block_count, level_count)
    and 0 <= result <= level_count << 59

  layout(flat_count, block_count)[level_count]
}

// The size of the tiles' counts, which are saved twice, and of the number of flat blocks.
fn index_size(tile_count: Size) -> Int { 2 * count_size * tile_count + 8 }

// Returns the array without its room to grow, and whether it has tiles. It has them if that at
// least halves its size. The list can take `spare` more bytes without moving.
pub fn Sums.pack(self, block_size: Size, spare: Size) -> (List<u8>, Bool) {
  require not @needs_refresh()
  spec zero_sum = checksum.zeros_sum(block_size)
  claim if (@zero_sum() else zero_sum) == zero_sum { @is_packed_in(result.0, result.1, zero_sum) }

  if @block_count() >= 2 * tile_blocks
      and @array.pack_with_tiles(checksum.zeros_sum(block_size), spare) is some(bytes) {
    return (bytes, true)
  }

  (@array.pack_levels(@block_count(), flat_size(@block_count(), @block_count()) + spare), false)
}

fn Array.pack_levels(self, flat_count: Size, capacity: Int) -> List<u8> {
  proved require @is_valid(), flat_count <= @block_count, capacity >= 0
  claim result.size == level_start(flat_count, @block_count, level_count)
    and @has_levels_in(result, flat_count)

  var bytes = List<u8>()
  bytes.reserve_exact(capacity)
  for level in 0..top_level(@block_count) + 1 {
    invariant bytes.size == level_start(flat_count, @block_count, level)
    invariant every low in 0..level { @has_level_in(low, bytes, flat_count) }

    proof more_blocks_more_nodes(flat_count, @block_count, level)
    @pack_level(level, flat_width(flat_count, @block_count, level), edit bytes)
  }

  proof packed_all_levels(self, bytes, flat_count)
  bytes
}

// Adds the first `end` sums of a level to `bytes`.
inline fn Array.pack_level(self, level: Level, end: Size, edit bytes: List<u8>) {
  proved require @is_valid(), end <= nodes_on(@block_count, level)
  spec start = old bytes.size
  claim bytes.size == start + sum_size * end and bytes[..start] == old bytes
  claim every index in 0..end {
    word_at(bytes, start + sum_size * index) == @at(level, index)
  }

  flat_end = min(@flat_width(level), end)
  bytes.extend(@level_bytes(level)[..sum_size * flat_end])

  for index in flat_end..end {
    invariant bytes.size == start + sum_size * index and bytes[..start] == old bytes
    invariant every done in 0..index { word_at(bytes, start + sum_size * done) == @at(level, done) }

    bytes.put_le64(@sum(Node { level, index }))
  }
}

fn Array.pack_with_tiles(self, zero_sum: u64, spare: Size) -> List<u8>? {
  proved require @is_valid(), @block_count >= tile_blocks
  claim if result is some(bytes) and (@tiles.is_empty() or @zero_sums[0] == zero_sum) {
    is_packed(bytes, @block_count, true)
      and @has_levels_in(bytes, saved_flat_count(bytes))
      and @has_tiles_in(bytes, zero_sum)
  }

  zero_sums = zero_sums_above(zero_sum)
  (flat_count, size) = try @plan_tiles(zero_sums)
  var bytes = @pack_levels(flat_count, size + spare)
  spec levels = bytes
  counts = @pack_tiles(flat_count, zero_sums, edit bytes)
  spec entries = bytes[levels.size..]
  bytes.extend(counts)
  bytes.extend(counts)
  bytes.put_le64(u64(flat_count))
  proof if @tiles.is_empty() or @zero_sums[0] == zero_sum {
    packed_with_tiles(self, flat_count, zero_sums, levels, entries, counts, bytes)
  }

  bytes
}

// Returns how many blocks to save flat, and the size that's then saved. It's none if tiles aren't
// worth having.
fn Array.plan_tiles(self, zero_sums: ZeroSums) -> (Size, Int)? {
  proved require @is_valid(), @block_count >= tile_blocks
  claim if result is some((flat_count, size)) {
    0 < flat_count < @block_count and flat_count % tile_blocks == 0 and 0 <= size <= 1 << 62
  }

  counts = List.filled_by(
    @block_count.ceil_div(tile_blocks),
    tile => @count_entries(tile * tile_blocks, zero_sums),
  )
  flat_tiles = best_flat_tiles(counts)
  tiled = counts[flat_tiles..]
  if tiled.is_empty() { return none }

  flat_count = flat_tiles * tile_blocks
  tiles_size = entry_size * tiled.sum(count => Int(count)) + index_size(tiled.size)
  levels_size = flat_size(flat_count, @block_count)
  if tiles_size > flat_size(@block_count, @block_count) / 2 - levels_size { return none }
  (flat_count, levels_size + tiles_size)
}

// Adds the entries of each tile from `flat_count` on to `bytes`, and returns their counts.
fn Array.pack_tiles(self, flat_count: Size, zero_sums: ZeroSums, edit bytes: List<u8>) -> List<u8> {
  proved require @is_valid(), 0 < flat_count < @block_count, flat_count % tile_blocks == 0
  spec start = old bytes.size
  claim bytes.size >= start and bytes[..start] == old bytes
  claim result.size == count_size * ((@block_count - flat_count + tile_blocks - 1) / tile_blocks)
  claim if @has_zero_sums(zero_sums) {
    @are_tiles_listed(flat_count, zero_sums, bytes[start..], result)
  }

  var counts = List<u8>(), entries = List<u8>()
  for number in 0..(@block_count - flat_count).ceil_div(tile_blocks) {
    invariant bytes.size >= start
      and bytes[..start] == old bytes
      and counts.size == count_size * number

    spec earlier = bytes[start..]
    spec earlier_counts = counts
    @list_entries(flat_count + number * tile_blocks, zero_sums, edit entries)
    proof keys_spread(entries)
    bytes.extend(entries)
    counts.put_le16(u16(entries.size / entry_size))
    proof if @has_zero_sums(zero_sums) {
      listed_a_tile(self, flat_count, zero_sums, earlier, earlier_counts, entries, counts)
    }
  }

  counts
}

// Returns how many tiles to save flat, for the smallest size. The first always is.
fn best_flat_tiles(counts: [EntryCount]) -> Size {
  proved require counts.size <= 1 << 44
  claim min(1, counts.size) <= result <= counts.size

  var best = counts.size, best_saving = 0, saving = 0
  for tile in reverse 1..counts.size {
    saving += sum_size * tile_positions - entry_size * Int(counts[tile]) - 2 * count_size
    if saving > best_saving { (best, best_saving) = (tile, saving) }
  }

  best
}
