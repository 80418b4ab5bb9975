// What the saved array's bytes stand for, in both formats (saving.stet). packing.stet is proved to
// write such bytes, and unpacking.stet to load any such bytes, whichever version wrote them.

part of sums

// The claims use the code's names for these, so this is what ties them to the trees that are saved.
claim fan_out == 16 and level_count == 15 and sum_size == 8
claim tile_blocks == 4096 and first_positions == [272, 16, 0]
claim entry_size == 10 and count_size == 2

// The bytes are laid out right, and stand for each of this tree's sums. `zero_sum` is that of a
// block of zeros.
pub spec fn Sums.is_packed_in(self, bytes: [u8], has_tiles: Bool, zero_sum: u64) -> Bool {
  opaque

  claim if result { is_packed(bytes, @block_count(), has_tiles) }

  is_packed(bytes, @block_count(), has_tiles)
    and if has_tiles {
      @array.has_levels_in(bytes, saved_flat_count(bytes)) and @array.has_tiles_in(bytes, zero_sum)
    } else {
      @array.has_levels_in(bytes, @block_count())
    }
}

pub spec fn is_packed(bytes: [u8], block_count: Int, has_tiles: Bool) -> Bool {
  opaque

  if not has_tiles {
    return bytes.size == level_start(block_count, block_count, level_count)
  }

  flat_count = saved_flat_count(bytes)
  counts = saved_counts(bytes, block_count)
  entries = saved_entries(bytes, block_count)
  0 < flat_count < block_count
    and flat_count % tile_blocks == 0
    and counts.size == count_size * saved_tile_count(bytes, block_count)
    and bytes.size
      == level_start(flat_count, block_count, level_count) + entries.size + 2 * counts.size + 8
    and do_counts_fit(counts, entries.size)
    and every number in 0..counts.size / count_size {
      tile = saved_tile(entries, counts, number)
      is_ordered(tile) and stays_within(tile, block_count - flat_count - tile_blocks * number)
    }
}

spec fn do_counts_fit(counts: [u8], entries_size: Int) -> Bool {
  entry_size * entries_before(counts, counts.size / count_size) == entries_size
    and every number in 0..counts.size / count_size { count_at(counts, number) <= tile_positions }
}

// Each sum that isn't in the flat levels is in its tile's entries, or else is that of zeros.
spec fn Array.has_tiles_in(self, bytes: [u8], zero_sum: u64) -> Bool {
  flat_count = saved_flat_count(bytes)
  (entries, counts) = (saved_entries(bytes, @block_count), saved_counts(bytes, @block_count))
  every level in 0..tile_level {
    every index in nodes_on(flat_count, level)..nodes_on(@block_count, level) {
      tile = saved_tile(entries, counts, tile_above(level, index) - flat_count / tile_blocks)
      @at(level, index) == (stored(tile, place_of(level, index)) else zero_sum_on(level, zero_sum))
    }
  }
}

spec fn zero_sum_on(level: Int, zero_sum: u64) -> u64 {
  opaque

  decreases level

  if level <= 0 { zero_sum } else { hash(level, [zero_sum_on(level - 1, zero_sum); fan_out]) }
}

spec fn saved_flat_count(bytes: [u8]) -> Int { word_at(bytes, bytes.size - 8) }

spec fn saved_tile_count(bytes: [u8], block_count: Int) -> Int {
  (block_count - saved_flat_count(bytes) + tile_blocks - 1) / tile_blocks
}

// This is the first of the two copies.
spec fn saved_counts(bytes: [u8], block_count: Int) -> [u8] {
  size = count_size * saved_tile_count(bytes, block_count)
  span(bytes, bytes.size - 8 - 2 * size, size)
}

spec fn saved_entries(bytes: [u8], block_count: Int) -> [u8] {
  start = level_start(saved_flat_count(bytes), block_count, level_count)
  span(bytes, start, bytes.size - 8 - 2 * count_size * saved_tile_count(bytes, block_count) - start)
}

spec fn saved_tile(entries: [u8], counts: [u8], number: Int) -> [u8] {
  opaque

  span(entries, entry_size * entries_before(counts, number), entry_size * count_at(counts, number))
}

spec fn count_at(counts: [u8], number: Int) -> Int {
  if 0 <= number < counts.size / count_size { counts.load_le16(count_size * number) } else { 0 }
}

spec fn entries_before(counts: [u8], number: Int) -> Int {
  opaque

  decreases number
  claim result >= 0

  if number <= 0 {
    0
  } else {
    entries_before(counts, number - 1) + count_at(counts, number - 1)
  }
}
