// Lemmas on saving and loading.

part of sums

proof fn zero_sums_follow(zero_sums: ZeroSums) {
  require are_zero_sums(zero_sums)
  claim every level in 0..tile_level { zero_sums[level] == zero_sum_on(level, zero_sums[0]) }
}

// The array is the saved bytes without their index.
spec fn Array.was_cut_from(self, bytes: [u8]) -> Bool {
  @is_laid_out()
    and @flat_count == saved_flat_count(bytes)
    and @tiles.size == saved_tile_count(bytes, @block_count)
    and @bytes == span(bytes, 0, bytes.size - 8 - 2 * count_size * @tiles.size)
    and every level in 0..=level_count {
      @starts[level] == level_start(@flat_count, @block_count, level)
    }
}

spec fn Array.has_saved_tiles(self, bytes: [u8]) -> Bool {
  every number in 0..@tiles.size {
    @tile(number)
      == saved_tile(saved_entries(bytes, @block_count), saved_counts(bytes, @block_count), number)
  }
}

proof fn loaded_tiles(array: Array, bytes: [u8]) {
  require is_packed(bytes, array.block_count, true), array.was_cut_from(bytes)
  require have_counts(array.tiles, saved_counts(bytes, array.block_count))
  claim array.has_saved_tiles(bytes) and array.are_tiles_ordered() and array.are_tiles_trimmed()
}

proof fn loaded_sums(before: Array, after: Array, bytes: [u8]) {
  require before.was_cut_from(bytes), before.has_saved_tiles(bytes), not before.tiles.is_empty()
  require after.is_valid(), after.has_shape_of(before), after.was_fitted_from(before)
  claim after.has_levels_in(bytes, after.flat_count)
    and after.has_tiles_in(bytes, after.zero_sums[0])

  zero_sums_follow(after.zero_sums)
  prove every level in 0..=max_level {
    every index in 0..after.flat_nodes(level) {
      after.at(level, index) == word_at(
        bytes,
        level_start(after.flat_count, after.block_count, level) + sum_size * index,
      )
    }
  } by {
    level_has_room(before, level)
  }

  prove every level in 0..tile_level {
    every index in after.flat_nodes(level)..nodes_on(after.block_count, level) {
      after.at(level, index)
          == (stored(before.tile(after.tile_of(level, index)), place_of(level, index))
            else after.zero_sums[level])
        and 0 <= after.tile_of(level, index) < after.tiles.size
    }
  } by {
    node_in_tile(after, level, index)
  }
}

// Two trees that the same bytes stand for have the same sums, damaged or not.
pub proof fn bytes_decide_sums(
  one: Sums,
  other: Sums,
  bytes: [u8],
  has_tiles: Bool,
  zero_sum: u64,
) {
  require one.block_count() == other.block_count(),
    not one.needs_refresh(),
    not other.needs_refresh()
  require one.is_packed_in(bytes, has_tiles, zero_sum),
    other.is_packed_in(bytes, has_tiles, zero_sum)
  claim one.has_blocks_of(other) and one.has_damage_of(other) and one.top_sum() == other.top_sum()

  same_sums(other, one)
}

proof fn packed_all_levels(array: Array, bytes: [u8], flat_count: Int) {
  spec top = height(array.block_count)

  require 0 <= flat_count <= array.block_count,
    bytes.size == level_start(flat_count, array.block_count, top + 1)
  require every level in 0..top + 1 { array.has_level_in(level, bytes, flat_count) }

  claim bytes.size == level_start(flat_count, array.block_count, level_count)
    and array.has_levels_in(bytes, flat_count)

  levels_end_at_top(flat_count, array.block_count, level_count)
}

spec fn Array.has_zero_sums(self, zero_sums: ZeroSums) -> Bool {
  @tiles.is_empty() or every level in 0..tile_level { @zero_sums[level] == zero_sums[level] }
}

// The entry that a saved tile has to have for a position, if any.
spec fn Array.wanted(self, first_block: Int, zero_sums: ZeroSums, position: Int) -> u64? {
  opaque

  block = first_block + first_block_below(position)
  level = if position < first_positions[1] {
    2
  } else if position < first_positions[0] {
    1
  } else {
    0
  }

  sum = @at(
    level,
    if level == 0 { block } else if level == 1 { block / fan_out } else { block / 256 },
  )
  if block < @block_count and sum != zero_sums[level] { sum } else { none }
}

// `entries` has what's wanted for each position before `end`, and nothing else.
spec fn Array.is_listed(
  self,
  first_block: Int,
  zero_sums: ZeroSums,
  entries: [u8],
  end: Int,
) -> Bool {
  opaque

  every place in 0..tile_positions {
    stored(entries, place)
      == if place < end { @wanted(first_block, zero_sums, place) } else { none }
  }
}

proof fn wanted_for(array: Array, first_block: Int, zero_sums: ZeroSums, level: Int, index: Int) {
  require 0 <= level < tile_level, array.block_count >= tile_blocks, array.has(level, index)
  require first_block == tile_blocks * tile_above(level, index)

  spec sum = array.at(level, index)
  claim array.wanted(first_block, zero_sums, place_of(level, index))
    == if sum != zero_sums[level] { some(sum) } else { none }
  claim 0 <= place_of(level, index) < tile_positions and first_block < array.block_count
}

proof fn listed_a_node(
  array: Array,
  first_block: Int,
  zero_sums: ZeroSums,
  before: [u8],
  after: [u8],
  level: Int,
  index: Int,
) {
  require 0 <= level < tile_level, array.block_count >= tile_blocks, array.has(level, index)

  spec place = place_of(level, index)
  spec sum = array.at(level, index)

  require first_block == tile_blocks * tile_above(level, index),
    array.is_listed(first_block, zero_sums, before, place)
  require if sum == zero_sums[level] {
    after == before
  } else {
    stores_one_more(before, after, place, sum)
  }

  claim array.is_listed(first_block, zero_sums, after, place + 1)
}

proof fn listed_past_end(
  array: Array,
  first_block: Int,
  zero_sums: ZeroSums,
  entries: [u8],
  from: Int,
  to: Int,
) {
  require from <= to, array.is_listed(first_block, zero_sums, entries, from)
  require every place in from..to { first_block + first_block_below(place) >= array.block_count }
  claim array.is_listed(first_block, zero_sums, entries, to)
}

// The nodes between two of the array's entries have the sums of zeros, so they need none.
proof fn listed_a_gap(
  array: Array,
  first_block: Int,
  zero_sums: ZeroSums,
  entries: [u8],
  entry: Int,
) {
  require array.is_valid(),
    array.flat_count <= first_block < array.block_count,
    first_block % tile_blocks == 0

  spec number = (first_block - array.flat_count) / tile_blocks
  spec tile = array.tile(number)

  require array.has_zero_sums(zero_sums), 0 <= entry <= tile.size / entry_size

  spec from = if entry == 0 { 0 } else { key(tile, entry - 1) + 1 }
  spec to = if entry == tile.size / entry_size { tile_positions } else { key(tile, entry) }

  require array.is_listed(first_block, zero_sums, entries, from)

  claim array.is_listed(first_block, zero_sums, entries, to)

  valid_parts(array)
  gaps_are_empty(tile, entry)
}

// `entries` and `counts` have the first tiles from `flat_count` on.
spec fn Array.are_tiles_listed(
  self,
  flat_count: Int,
  zero_sums: ZeroSums,
  entries: [u8],
  counts: [u8],
) -> Bool {
  opaque

  do_counts_fit(counts, entries.size) and every number in 0..counts.size / count_size {
    tile = saved_tile(entries, counts, number)
    is_ordered(tile)
      and @is_listed(flat_count + tile_blocks * number, zero_sums, tile, tile_positions)
  }
}

proof fn listed_a_tile(
  array: Array,
  flat_count: Int,
  zero_sums: ZeroSums,
  entries: [u8],
  counts: [u8],
  tile: [u8],
  more_counts: [u8],
) {
  spec last = counts.size / count_size

  require array.are_tiles_listed(flat_count, zero_sums, entries, counts),
    counts.size % count_size == 0
  require is_ordered(tile),
    array.is_listed(flat_count + tile_blocks * last, zero_sums, tile, tile_positions)
  require more_counts.size == counts.size + count_size, more_counts[..counts.size] == counts
  require entry_size * count_at(more_counts, last) == tile.size <= entry_size * tile_positions

  claim array.are_tiles_listed(flat_count, zero_sums, entries + tile, more_counts)

  prove every number in 0..last {
    saved_tile(entries + tile, more_counts, number) == saved_tile(entries, counts, number)
      and count_at(more_counts, number) == count_at(counts, number)
  }
}

proof fn level_ends_in_time(flat_count: Int, block_count: Int, level: Int, later: Int) {
  require flat_count >= 0, block_count >= 0, 0 <= level < later
  decreases later

  spec start = level_start(flat_count, block_count, level)
  claim 0 <= start
    and start + sum_size * flat_nodes(flat_count, block_count, level)
      <= level_start(flat_count, block_count, later)

  if level + 1 < later {
    level_ends_in_time(flat_count, block_count, level, later - 1)
  } else if level > 0 {
    level_ends_in_time(flat_count, block_count, level - 1, level)
  }
}

proof fn packed_with_tiles(
  array: Array,
  flat_count: Int,
  zero_sums: ZeroSums,
  levels: [u8],
  entries: [u8],
  counts: [u8],
  bytes: [u8],
) {
  spec count = array.block_count

  require 0 < flat_count < count, flat_count % tile_blocks == 0, are_zero_sums(zero_sums)
  require levels.size == level_start(flat_count, count, level_count),
    array.has_levels_in(levels, flat_count)
  require counts.size == count_size * ((count - flat_count + tile_blocks - 1) / tile_blocks)
  require array.are_tiles_listed(flat_count, zero_sums, entries, counts)
  require bytes.size >= 8, bytes[..bytes.size - 8] == levels + entries + counts + counts
  require saved_flat_count(bytes) == flat_count

  claim is_packed(bytes, count, true)
  claim array.has_levels_in(bytes, flat_count) and array.has_tiles_in(bytes, zero_sums[0])

  prove every number in 0..counts.size / count_size {
    stays_within(saved_tile(entries, counts, number), count - flat_count - tile_blocks * number)
  }

  prove every level in 0..=max_level {
    every index in 0..flat_nodes(flat_count, count, level) {
      array.at(level, index)
        == word_at(bytes, level_start(flat_count, count, level) + sum_size * index)
    }
  } by {
    level_ends_in_time(flat_count, count, level, level_count)
  }

  zero_sums_follow(zero_sums)
  prove every level in 0..tile_level {
    every index in nodes_on(flat_count, level)..nodes_on(count, level) {
      tile = saved_tile(entries, counts, tile_above(level, index) - flat_count / tile_blocks)
      array.at(level, index) == (stored(tile, place_of(level, index)) else zero_sums[level])
    }
  } by {
    number = tile_above(level, index) - flat_count / tile_blocks
    low_levels(flat_count)
    wanted_for(array, flat_count + tile_blocks * number, zero_sums, level, index)
  }
}
