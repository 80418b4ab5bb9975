// Lemmas on saving and loading.

part of sums

proof fn counts_add_up(counts: [u8], number: Int, later: Int) {
  require 0 <= number < later
  decreases later
  claim entries_before(counts, number) + count_at(counts, number)
    == entries_before(counts, number + 1)
  claim entries_before(counts, number + 1) <= entries_before(counts, later)

  unfold entries_before(counts, later)
  if number + 1 < later { counts_add_up(counts, number, later - 1) }
}

proof fn zero_sums_follow(zero_sums: ZeroSums) {
  require are_zero_sums(zero_sums)
  claim every level in 0..tile_level { zero_sums[level] == zero_sum_on(level, zero_sums[0]) }

  unfold are_zero_sums(zero_sums)
  unfold zero_sum_on(2, zero_sums[0]) 3
}

// The array is the saved bytes without their index.
spec fn Array.was_cut_from(self, bytes: [u8]) -> Bool {
  @is_laid_out()
    and @flat_count == saved_flat_count(bytes)
    and @tiles.size == saved_tile_count(bytes, @block_count)
    and @bytes == span(bytes, 0, bytes.size - 8 - 4 * @tiles.size)
    and every level in 0..16 {
      @starts[level] == level_start(@flat_count, @block_count, level)
    }
}

spec fn Array.has_saved_tiles(self, bytes: [u8]) -> Bool {
  every number in 0..@tiles.size {
    @tile(number)
      == saved_tile(saved_entries(bytes, @block_count), saved_counts(bytes, @block_count), number)
  }
}

proof fn loaded_tiles(array: Array, bytes: [u8]) {
  require is_packed(bytes, array.block_count, true), array.was_cut_from(bytes)
  require have_counts(array.tiles, saved_counts(bytes, array.block_count))
  claim array.has_saved_tiles(bytes) and array.are_tiles_ordered() and array.are_tiles_trimmed()

  (entries, counts) =
    (saved_entries(bytes, array.block_count), saved_counts(bytes, array.block_count))
  prove entries == array.bytes[array.starts[15]..]
  prove every number in 0..array.tiles.size {
    array.tile(number) == saved_tile(entries, counts, number)
  } by {
    tile_is_inside(array, number)
    unfold saved_tile(entries, counts, number)
  }
}

proof fn loaded_sums(before: Array, after: Array, bytes: [u8]) {
  require before.was_cut_from(bytes), before.has_saved_tiles(bytes), not before.tiles.is_empty()
  require after.is_valid(), after.has_shape_of(before), after.was_fitted_from(before)
  claim after.has_levels_in(bytes, after.flat_count)
    and after.has_tiles_in(bytes, after.zero_sums[0])

  valid_parts(after)
  same_levels(before, after)
  zero_sums_follow(after.zero_sums)
  prove every level in 0..=max_level {
    every index in 0..after.flat_nodes(level) {
      after.at(level, index)
        == word_at(bytes, level_start(after.flat_count, after.block_count, level) + 8 * index)
    }
  } by {
    level_has_room(before, level)
    same_word(before.bytes, 0, bytes, 0, before.bytes.size, before.starts[level] + 8 * index)
    unfold after.at(level, index)
    unfold before.slot(level, index)
  }

  prove every level in 0..tile_level {
    every index in after.flat_nodes(level)..nodes_on(after.block_count, level) {
      after.at(level, index)
          == (stored(before.tile(after.tile_of(level, index)), place_of(level, index))
            else after.zero_sums[level])
        and 0 <= after.tile_of(level, index) < after.tiles.size
    }
  } by {
    node_in_tile(after, level, index)
    number = after.tile_of(level, index)
    unfold is_trimmed_from(before.tile(number), after.tile(number), after.blocks_from(number))
    unfold after.at(level, index)
  }
}

// Two trees that the same bytes stand for have the same sums, damaged or not.
pub proof fn bytes_decide_sums(
  one: Sums,
  other: Sums,
  bytes: [u8],
  has_tiles: Bool,
  zero_sum: u64,
) {
  require one.block_count() == other.block_count(),
    not one.needs_refresh(),
    not other.needs_refresh()
  require one.is_packed_in(bytes, has_tiles, zero_sum),
    other.is_packed_in(bytes, has_tiles, zero_sum)
  claim one.has_blocks_of(other, 0, 0)
    and one.has_damage_of(other)
    and one.top_sum() == other.top_sum()

  unfold one.is_packed_in(bytes, has_tiles, zero_sum)
  unfold other.is_packed_in(bytes, has_tiles, zero_sum)
  prove one.array.keeps_sums_of(other.array)
  levels_narrow(one.block_count(), height(one.block_count()))
  same_sums(other, one)
}

proof fn level_stays(array: Array, before: [u8], after: [u8], flat_count: Int, level: Int) {
  require array.has_level_in(level, before, flat_count),
    before.size <= after.size,
    after[..before.size] == before
  claim array.has_level_in(level, after, flat_count)

  start = level_start(flat_count, array.block_count, level)
  unfold array.has_level_in(level, before, flat_count)
  prove every index in 0..flat_nodes(flat_count, array.block_count, level) {
    array.at(level, index) == word_at(after, start + 8 * index)
  } by {
    same_word(after, 0, before, 0, before.size, start + 8 * index)
  }
}

proof fn packed_a_level(array: Array, before: [u8], after: [u8], flat_count: Int, level: Int) {
  spec count = flat_nodes(flat_count, array.block_count, level)

  require level >= 0,
    flat_count >= 0,
    before.size == level_start(flat_count, array.block_count, level)
  require after.size == before.size + 8 * count, after[..before.size] == before
  require every low in 0..level { array.has_level_in(low, before, flat_count) }
  require every index in 0..count {
    word_at(after, before.size + 8 * index) == array.at(level, index)
  }

  claim after.size == level_start(flat_count, array.block_count, level + 1)
  claim every low in 0..level + 1 { array.has_level_in(low, after, flat_count) } by {
    if low < level { level_stays(array, before, after, flat_count, low) }
  }

  unfold level_start(flat_count, array.block_count, level + 1)
}

proof fn packed_all_levels(array: Array, bytes: [u8], flat_count: Int) {
  spec top = height(array.block_count)

  require 0 <= flat_count <= array.block_count,
    bytes.size == level_start(flat_count, array.block_count, top + 1)
  require every level in 0..top + 1 { array.has_level_in(level, bytes, flat_count) }

  claim bytes.size == level_start(flat_count, array.block_count, 15)
    and array.has_levels_in(bytes, flat_count)

  levels_end_at_top(flat_count, array.block_count, 15)
  prove every level in 0..=max_level {
    every index in 0..flat_nodes(flat_count, array.block_count, level) {
      array.at(level, index)
        == word_at(bytes, level_start(flat_count, array.block_count, level) + 8 * index)
    }
  } by {
    levels_narrow(array.block_count, level)
    more_blocks_more_nodes(flat_count, array.block_count, level)
    unfold array.has_level_in(level, bytes, flat_count)
  }
}

spec fn Array.has_zero_sums(self, zero_sums: ZeroSums) -> Bool {
  @tiles.is_empty() or every level in 0..tile_level { @zero_sums[level] == zero_sums[level] }
}

// The entry that a saved tile has to have for a position, if any.
spec fn Array.wanted(self, first_block: Int, zero_sums: ZeroSums, position: Int) -> u64? {
  opaque

  block = first_block + first_block_below(position)
  level = if position < 16 { 2 } else if position < 272 { 1 } else { 0 }
  sum = @at(level, if level == 0 { block } else if level == 1 { block / 16 } else { block / 256 })
  if block < @block_count and sum != zero_sums[level] { sum } else { none }
}

// `entries` has what's wanted for each position before `end`, and nothing else.
spec fn Array.is_listed(
  self,
  first_block: Int,
  zero_sums: ZeroSums,
  entries: [u8],
  end: Int,
) -> Bool {
  opaque

  every place in 0..tile_positions {
    stored(entries, place)
      == if place < end { @wanted(first_block, zero_sums, place) } else { none }
  }
}

proof fn wanted_for(array: Array, first_block: Int, zero_sums: ZeroSums, level: Int, index: Int) {
  require 0 <= level < tile_level, array.block_count >= 4096, array.has(level, index)
  require first_block == 4096 * tile_above(level, index)

  spec sum = array.at(level, index)
  claim array.wanted(first_block, zero_sums, place_of(level, index))
    == if sum != zero_sums[level] { some(sum) } else { none }
  claim 0 <= place_of(level, index) < tile_positions and first_block < array.block_count

  low_levels(array.block_count)
  prove first_block + first_block_below(place_of(level, index)) == first_block_of(level, index) by {
    cases level
  }

  unfold array.wanted(first_block, zero_sums, place_of(level, index))
  cases level
}

proof fn listed_no_entries(array: Array, first_block: Int, zero_sums: ZeroSums, entries: [u8]) {
  require entries.is_empty()
  claim array.is_listed(first_block, zero_sums, entries, 0)

  no_entries(entries)
}

proof fn listed_a_node(
  array: Array,
  first_block: Int,
  zero_sums: ZeroSums,
  before: [u8],
  after: [u8],
  level: Int,
  index: Int,
) {
  require 0 <= level < tile_level, array.block_count >= 4096, array.has(level, index)

  spec place = place_of(level, index)
  spec sum = array.at(level, index)

  require first_block == 4096 * tile_above(level, index),
    array.is_listed(first_block, zero_sums, before, place)
  require if sum == zero_sums[level] {
    after == before
  } else {
    stores_one_more(before, after, place, sum)
  }

  claim array.is_listed(first_block, zero_sums, after, place + 1)

  wanted_for(array, first_block, zero_sums, level, index)
  unfold array.is_listed(first_block, zero_sums, before, place)
}

proof fn listed_past_end(
  array: Array,
  first_block: Int,
  zero_sums: ZeroSums,
  entries: [u8],
  from: Int,
  to: Int,
) {
  require from <= to, array.is_listed(first_block, zero_sums, entries, from)
  require every place in from..to { first_block + first_block_below(place) >= array.block_count }
  claim array.is_listed(first_block, zero_sums, entries, to)

  unfold array.is_listed(first_block, zero_sums, entries, from)
  prove every place in from..to { array.wanted(first_block, zero_sums, place) is none }
}

// The nodes between two of the array's entries have the sums of zeros, so they need none.
proof fn listed_a_gap(
  array: Array,
  first_block: Int,
  zero_sums: ZeroSums,
  entries: [u8],
  entry: Int,
) {
  require array.is_valid(),
    array.flat_count <= first_block < array.block_count,
    first_block % 4096 == 0

  spec number = (first_block - array.flat_count) / 4096
  spec tile = array.tile(number)

  require array.has_zero_sums(zero_sums), 0 <= entry <= tile.size / 10

  spec from = if entry == 0 { 0 } else { key(tile, entry - 1) + 1 }
  spec to = if entry == tile.size / 10 { tile_positions } else { key(tile, entry) }

  require array.is_listed(first_block, zero_sums, entries, from)

  claim array.is_listed(first_block, zero_sums, entries, to)

  valid_parts(array)
  keys_rise(tile)
  gaps_are_empty(tile, entry)
  prove every place in from..to { array.wanted(first_block, zero_sums, place) is none } by {
    block = first_block + first_block_below(place)
    level = if place < 16 { 2 } else if place < 272 { 1 } else { 0 }
    index = if level == 0 { block } else if level == 1 { block / 16 } else { block / 256 }
    prove array.tile_of(level, index) == number
        and place_of(level, index) == place
        and index >= array.flat_nodes(level) by {
      cases level
    }

    unfold array.at(level, index)
    unfold array.wanted(first_block, zero_sums, place)
  }

  unfold array.is_listed(first_block, zero_sums, entries, from)
}

// `entries` and `counts` have the first tiles from `flat_count` on.
spec fn Array.are_tiles_listed(
  self,
  flat_count: Int,
  zero_sums: ZeroSums,
  entries: [u8],
  counts: [u8],
) -> Bool {
  opaque

  do_counts_fit(counts, entries.size) and every number in 0..counts.size / 2 {
    tile = saved_tile(entries, counts, number)
    is_ordered(tile) and @is_listed(flat_count + 4096 * number, zero_sums, tile, tile_positions)
  }
}

proof fn listed_no_tiles(array: Array, flat_count: Int, zero_sums: ZeroSums) {
  claim array.are_tiles_listed(flat_count, zero_sums, [], [])
}

proof fn counts_stay(before: [u8], after: [u8], number: Int) {
  require before.size <= after.size, after[..before.size] == before, number <= before.size / 2
  decreases number
  claim entries_before(after, number) == entries_before(before, number)
  claim if number < before.size / 2 { count_at(after, number) == count_at(before, number) }

  if number > 0 { counts_stay(before, after, number - 1) }
  unfold entries_before(after, number)
  unfold entries_before(before, number)
}

proof fn listed_a_tile(
  array: Array,
  flat_count: Int,
  zero_sums: ZeroSums,
  entries: [u8],
  counts: [u8],
  tile: [u8],
  more_counts: [u8],
) {
  spec last = counts.size / 2

  require array.are_tiles_listed(flat_count, zero_sums, entries, counts), counts.size % 2 == 0
  require is_ordered(tile),
    array.is_listed(flat_count + 4096 * last, zero_sums, tile, tile_positions)
  require more_counts.size == counts.size + 2, more_counts[..counts.size] == counts
  require 10 * count_at(more_counts, last) == tile.size <= 10 * tile_positions

  claim array.are_tiles_listed(flat_count, zero_sums, entries + tile, more_counts)

  unfold array.are_tiles_listed(flat_count, zero_sums, entries, counts)
  counts_stay(counts, more_counts, last)
  counts_add_up(more_counts, last, last + 1)
  prove saved_tile(entries + tile, more_counts, last) == tile
  prove every number in 0..last {
    saved_tile(entries + tile, more_counts, number) == saved_tile(entries, counts, number)
      and count_at(more_counts, number) == count_at(counts, number)
  } by {
    counts_stay(counts, more_counts, number)
    counts_add_up(counts, number, last)
    unfold saved_tile(entries, counts, number)
    unfold saved_tile(entries + tile, more_counts, number)
  }
}

proof fn level_ends_in_time(flat_count: Int, block_count: Int, level: Int, later: Int) {
  require flat_count >= 0, block_count >= 0, 0 <= level < later
  decreases later

  spec start = level_start(flat_count, block_count, level)
  claim 0 <= start
    and start + 8 * flat_nodes(flat_count, block_count, level)
      <= level_start(flat_count, block_count, later)

  unfold level_start(flat_count, block_count, later)
  if level + 1 < later {
    level_ends_in_time(flat_count, block_count, level, later - 1)
  } else if level > 0 {
    level_ends_in_time(flat_count, block_count, level - 1, level)
  }
}

proof fn packed_with_tiles(
  array: Array,
  flat_count: Int,
  zero_sums: ZeroSums,
  levels: [u8],
  entries: [u8],
  counts: [u8],
  bytes: [u8],
) {
  spec count = array.block_count

  require 0 < flat_count < count, flat_count % 4096 == 0, are_zero_sums(zero_sums)
  require levels.size == level_start(flat_count, count, 15), array.has_levels_in(levels, flat_count)
  require counts.size == 2 * ((count - flat_count + 4095) / 4096)
  require array.are_tiles_listed(flat_count, zero_sums, entries, counts)
  require bytes.size >= 8, bytes[..bytes.size - 8] == levels + entries + counts + counts
  require saved_flat_count(bytes) == flat_count

  claim is_packed(bytes, count, true)
  claim array.has_levels_in(bytes, flat_count) and array.has_tiles_in(bytes, zero_sums[0])

  prove saved_counts(bytes, count) == counts
  prove saved_entries(bytes, count) == entries
  prove bytes[..levels.size] == levels
  unfold array.are_tiles_listed(flat_count, zero_sums, entries, counts)
  prove every number in 0..counts.size / 2 {
    stays_within(saved_tile(entries, counts, number), count - flat_count - 4096 * number)
  } by {
    listed_within(array, flat_count + 4096 * number, zero_sums, saved_tile(entries, counts, number))
  }

  prove is_packed(bytes, count, true)
  prove every level in 0..=max_level {
    every index in 0..flat_nodes(flat_count, count, level) {
      array.at(level, index) == word_at(bytes, level_start(flat_count, count, level) + 8 * index)
    }
  } by {
    level_ends_in_time(flat_count, count, level, 15)
    same_word(bytes, 0, levels, 0, levels.size, level_start(flat_count, count, level) + 8 * index)
  }

  zero_sums_follow(zero_sums)
  prove every level in 0..tile_level {
    every index in nodes_on(flat_count, level)..nodes_on(count, level) {
      tile = saved_tile(entries, counts, tile_above(level, index) - flat_count / 4096)
      array.at(level, index) == (stored(tile, place_of(level, index)) else zero_sums[level])
    }
  } by {
    number = tile_above(level, index) - flat_count / 4096
    low_levels(flat_count)
    wanted_for(array, flat_count + 4096 * number, zero_sums, level, index)
    prove 0 <= number < counts.size / 2
    unfold array.is_listed(
      flat_count + 4096 * number,
      zero_sums,
      saved_tile(entries, counts, number),
      tile_positions,
    )
  }
}

proof fn listed_within(array: Array, first_block: Int, zero_sums: ZeroSums, entries: [u8]) {
  require array.is_listed(first_block, zero_sums, entries, tile_positions)
  claim stays_within(entries, array.block_count - first_block)

  unfold array.is_listed(first_block, zero_sums, entries, tile_positions)
  prove every place in 0..tile_positions {
    stored(entries, place) is none or first_block + first_block_below(place) < array.block_count
  } by {
    unfold array.wanted(first_block, zero_sums, place)
  }
}
