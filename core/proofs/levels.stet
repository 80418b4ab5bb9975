// Lemmas on the flat levels, and on what a change to the array leaves alone.

part of sums

proof fn valid_parts(array: Array) {
  require array.is_valid()
  claim array.is_laid_out() and array.are_tiles_ordered()
  claim array.do_tiles_fit() and array.are_tiles_trimmed()
  claim array.tiles.is_empty() == (array.flat_count == array.block_count)
  claim if not array.tiles.is_empty() {
    array.flat_nodes(1) == array.flat_count / fan_out
      and array.flat_nodes(2) == array.flat_count / 256
      and nodes_on(array.block_count, 1) == (array.block_count + fan_out - 1) / fan_out
      and nodes_on(array.block_count, 2) == (array.block_count + 255) / 256
  }

  if not array.tiles.is_empty() { low_levels(array.flat_count) }
}

proof fn starts_rise(starts: Starts, room: Int, upper_room: Int, low: Int, high: Int) {
  require is_layout(starts, room, upper_room), 0 <= low < high <= level_count
  decreases high
  claim 0 <= starts[low] <= starts[low + 1] <= starts[high] <= level_count << 59
  claim starts[low + 1] == starts[low] + sum_size * flat_nodes(room, upper_room, low)

  if low + 1 < high { starts_rise(starts, room, upper_room, low, high - 1) }
}

proof fn level_has_room(array: Array, level: Int) {
  require array.are_levels_laid_out(), 0 <= level <= max_level
  claim 0 <= array.starts[level] and array.starts[level + 1] <= array.starts[level_count]
  claim array.starts[level] + sum_size * array.flat_nodes(level) <= array.starts[level + 1]
  claim array.flat_nodes(level) <= nodes_on(array.block_count, level)

  more_blocks_more_nodes(array.flat_count, array.starts[1] / sum_size, level)
  more_blocks_more_nodes(array.flat_count, array.block_count, level)
  more_blocks_more_nodes(array.block_count, array.upper_room, level)
}

proof fn levels_have_room(array: Array, starts: Starts, room: Int, upper_room: Int) {
  require is_layout(starts, room, upper_room)
  require array.flat_count <= room, array.flat_count <= array.block_count <= upper_room
  claim array.fits_in(starts)
  claim every level in height(array.block_count) + 1..level_count { array.flat_nodes(level) == 0 }

  prove every high in 0..=level_count {
    every low in 0..high {
      starts[low] + sum_size * array.flat_nodes(low) <= starts[high]
    }
  } by {
    more_blocks_more_nodes(array.flat_count, room, low)
    more_blocks_more_nodes(array.block_count, upper_room, low)
  }
}

// More room moves each level up, and no further than the end of the levels.
proof fn layouts_keep_order(
  small: Starts,
  room: Int,
  upper: Int,
  large: Starts,
  more: Int,
  more_upper: Int,
) {
  require is_layout(small, room, upper), is_layout(large, more, more_upper)
  claim if room <= more and upper <= more_upper {
    every level in 0..=level_count {
      0 <= large[level] - small[level] <= large[level_count] - small[level_count]
    }
  }

  if room <= more and upper <= more_upper {
    prove every level in 0..=level_count {
      0 <= large[level] - small[level] <= large[level_count] - small[level_count]
    } by {
      gaps_widen(small, room, upper, large, more, more_upper, 0, level)
      gaps_widen(small, room, upper, large, more, more_upper, level, level_count)
    }
  }
}

proof fn gaps_widen(
  small: Starts,
  room: Int,
  upper: Int,
  large: Starts,
  more: Int,
  more_upper: Int,
  low: Int,
  high: Int,
) {
  require is_layout(small, room, upper), is_layout(large, more, more_upper)
  require room <= more, upper <= more_upper, 0 <= low <= high <= level_count
  decreases high
  claim small[high] - small[low] <= large[high] - large[low]

  if low < high {
    gaps_widen(small, room, upper, large, more, more_upper, low, high - 1)
    more_blocks_more_nodes(room, more, high - 1)
    more_blocks_more_nodes(upper, more_upper, high - 1)
  }
}

proof fn moved_levels(before: Array, after: Array) {
  require before.is_laid_out(),
    after.are_levels_laid_out(),
    before.was_moved_to(after.bytes, after.starts)
  require after.has_shape_of(before), after.tiles == before.tiles
  claim after.has_slots_of(before) and after.has_tiles_of(before)

  prove every level in 0..=max_level {
    every index in 0..before.flat_nodes(level) {
      after.slot(level, index) == before.slot(level, index)
    }
  } by {
    level_has_room(before, level)
  }
}

proof fn same_levels(before: Array, after: Array) {
  require before.are_levels_laid_out(), after.are_levels_laid_out(), after.has_levels_of(before)
  claim every level in 0..=max_level {
    every index in 0..(after.starts[level + 1] - after.starts[level]) / sum_size {
      after.slot(level, index) == before.slot(level, index)
    }
  }

  claim every level in 0..=max_level {
    every index in 0..before.flat_nodes(level) {
      after.slot(level, index) == before.slot(level, index)
    }
  } by {
    level_has_room(before, level)
  }
}

proof fn same_parts(before: Array, after: Array) {
  require before.is_valid(), after.is_laid_out(), after.has_shape_of(before)
  require after.has_slots_of(before), after.has_tiles_of(before)
  claim after.is_valid() and after.keeps_sums_of(before)
}

proof fn wrote_flat_sums(before: Array, after: Array, changed: Int, first: Int, end: Int) {
  require before.is_valid(), identical(after, Array { ..before, bytes: after.bytes })
  require 0 <= changed <= max_level, 0 <= first <= end, after.bytes.size == before.bytes.size

  spec from = before.starts[changed] + sum_size * first
  spec to = before.starts[changed] + sum_size * end

  require 0 <= from, to <= before.starts[changed + 1] <= before.bytes.size
  require after.bytes[..from] == before.bytes[..from], after.bytes[to..] == before.bytes[to..]

  claim after.is_valid() and after.wrote_only(before, changed, first, end)

  level_has_room(before, changed)
  prove every number in 0..after.tiles.size { after.tile(number) == before.tile(number) }

  prove every level in 0..=max_level {
    every index in 0..(after.starts[level + 1] - after.starts[level]) / sum_size {
      (level == changed and first <= index < end)
        or after.slot(level, index) == before.slot(level, index)
    }
  } by {
    if level != changed {
      starts_rise(
        before.starts,
        before.starts[1] / sum_size,
        before.upper_room,
        min(level, changed),
        max(level, changed),
      )
    }
  }

  prove every level in 0..=max_level {
    every index in 0..nodes_on(after.block_count, level) {
      (level == changed and first <= index < min(end, after.flat_nodes(changed)))
        or after.at(level, index) == before.at(level, index)
    }
  } by {
    level_has_room(before, level)
  }
}

// Siblings are flat together.
proof fn flat_siblings(array: Array, level: Int, first: Int, count: Int) {
  require array.is_valid(),
    0 <= level <= max_level,
    0 <= first,
    first % fan_out == 0,
    0 <= count <= fan_out
  require first + count <= nodes_on(array.block_count, level)
  require first < array.flat_nodes(level) or array.tiles.is_empty()

  spec start = array.starts[level] + sum_size * first
  claim 0 <= start and start + sum_size * count <= array.bytes.size
  claim every child in 0..count {
    array.bytes.load_le64(start + sum_size * child) == array.at(level, first + child)
  }

  level_has_room(array, level)
  prove first + count <= array.flat_nodes(level)
}

proof fn hash_of_bytes(level: Int, sums: [u64], bytes: [u8]) {
  require 0 <= level <= max_level, sums.size <= fan_out, bytes.size == sum_size * sums.size
  require every index in 0..sums.size { bytes.load_le64(sum_size * index) == sums[index] }
  claim bytes == bytes_of(sums) and hash(level, sums) == checksum.node_sum(level, bytes)

  prove every at in 0..bytes.size { bytes[at] == bytes_of(sums)[at] } by {
    loaded_word_has_bytes(bytes, 8 * (at / 8))
  }
}

proof fn hash_of_zeros(zero_sums: ZeroSums, level: Int, sums: [u64]) {
  require are_zero_sums(zero_sums), 1 <= level <= tile_level
  require sums.size == fan_out, every child in 0..fan_out { sums[child] == zero_sums[level - 1] }
  claim hash(level, sums) == zero_sums[level]
}

proof fn changed_counts(before: Array, after: Array) {
  require before.is_valid()
  require after.flat_count <= after.block_count
  require if after.flat_count == after.block_count {
    before.tiles.is_empty() or after.flat_count <= before.flat_count
  } else {
    after.flat_count == before.flat_count
  }

  require after.is_laid_out(),
    after.are_tiles_ordered(),
    after.are_tiles_trimmed(),
    after.do_tiles_fit()
  require after.has_levels_of(before), after.zero_sums == before.zero_sums
  require every number in 0..after.tiles.size {
    is_trimmed_from(before.tile(number), after.tile(number), after.blocks_from(number))
  }

  claim after.is_valid() and after.keeps_sums_of(before)
  claim if after.flat_count < after.block_count { after.has_zeros_past(before.block_count) }

  valid_parts(before)
  valid_parts(after)
  same_levels(before, after)
  prove every level in 0..=max_level {
    every index in 0..nodes_on(after.block_count, level) {
      if before.has(level, index) { after.at(level, index) == before.at(level, index) }
    }
  } by {
    if after.is_tiled(level, index) {
      number = after.tile_of(level, index)
      unfold is_trimmed_from(before.tile(number), after.tile(number), after.blocks_from(number))
    } else {
      if not before.tiles.is_empty() {
        more_blocks_more_nodes(after.flat_count, before.flat_count, level)
      }
    }
  }

  if after.flat_count < after.block_count {
    prove every level in 0..tile_level {
      every index in nodes_on(before.block_count, level)..nodes_on(after.block_count, level) {
        after.at(level, index) == after.zero_sums[level]
      }
    } by {
      node_in_tile(after, level, index)
      number = after.tile_of(level, index)

      prove stored(before.tile(number), place_of(level, index)) is none
      unfold is_trimmed_from(before.tile(number), after.tile(number), after.blocks_from(number))
    }
  }
}

proof fn levels_as_saved(array: Array) {
  require array.are_levels_laid_out()
  require every level in 0..=level_count {
    array.starts[level] == level_start(array.flat_count, array.block_count, level)
  }

  claim array.has_levels_in(array.bytes, array.flat_count)
}

// The levels above the top take no room.
proof fn levels_end_at_top(flat_count: Int, block_count: Int, level: Int) {
  require 0 <= flat_count <= block_count <= max_blocks, level > height(block_count)
  decreases level
  claim level_start(flat_count, block_count, level)
    == level_start(flat_count, block_count, height(block_count) + 1)

  if level > height(block_count) + 1 { levels_end_at_top(flat_count, block_count, level - 1) }
}

proof fn flat_size_of_nothing() {
  claim level_start(0, 0, 1) == 0 and level_start(0, 0, level_count) == 8 and nodes_on(0, 1) == 1
}
