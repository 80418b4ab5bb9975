// Lemmas on where the tiles lie, and on what a change to one leaves alone.

part of sums

proof fn tile_is_inside(array: Array, number: Int) {
  require array.is_laid_out(), 0 <= number < array.tiles.size

  spec tile = array.tiles[number]
  spec from = array.starts[level_count] + entry_size * tile.start()
  spec to = array.starts[level_count] + entry_size * tile.end()
  claim 0 <= from <= to <= array.bytes.size and array.tile(number) == array.bytes[from..to]
  claim tile.count() <= tile_positions and tile.count() <= array.entry_count
  claim array.entry_count <= tile_positions * array.tiles.size
  claim is_clear(array.tiles, number, tile.start(), tile.end())
}

proof fn node_in_tile(array: Array, level: Int, index: Int) {
  require array.is_valid(), 0 <= level <= max_level, array.is_tiled(level, index)

  spec number = array.tile_of(level, index)
  spec place = place_of(level, index)
  claim level < tile_level and 0 <= number < array.tiles.size and 0 <= place < tile_positions
  claim first_block_of(level, index)
    == array.flat_count + tile_blocks * number + first_block_below(place)
  claim first_block_below(place) < array.blocks_from(number)

  valid_parts(array)
}

// Only one tile's entries have changed, and it starts where it did.
proof fn wrote_in_tile(before: Array, after: Array, number: Int) {
  require before.is_laid_out(), 0 <= number < before.tiles.size, after.has_shape_of(before)
  require after.starts == before.starts, after.upper_room == before.upper_room

  spec was = before.tiles[number]
  spec tile = after.tiles[number]

  require every other in 0..before.tiles.size {
    other == number or after.tiles[other] == before.tiles[other]
  }

  require after.entry_count == after.tiles.sum(each => each.count())
  require tile.start() == was.start(), tile.count() <= tile_positions
  require tile.count() <= was.count()
    or (tile.count() == was.count() + 1 and before.has_space_after(number))

  spec from = before.starts[level_count] + entry_size * was.start()
  spec to = before.starts[level_count] + entry_size * max(was.end(), tile.end())

  require to <= before.bytes.size, after.bytes.size == before.bytes.size
  require after.bytes[..from] == before.bytes[..from], after.bytes[to..] == before.bytes[to..]

  claim after.differs_only_in_tile(before, number)
  claim after.tile(number) == after.bytes[from..from + entry_size * tile.count()]
}

proof fn wrote_tiled_sum(before: Array, after: Array, changed: Int, at: Int, sum: u64) {
  require before.is_valid(), 0 <= changed <= max_level, before.is_tiled(changed, at)

  spec number = before.tile_of(changed, at)

  require after.differs_only_in_tile(before, number)
  require stores_one_more(before.tile(number), after.tile(number), place_of(changed, at), sum)

  claim after.is_valid() and after.at(changed, at) == sum
  claim after.differs_only_at(before, changed, at, at + 1)

  valid_parts(before)
  node_in_tile(before, changed, at)
  same_levels(before, after)
  prove stays_within(after.tile(number), after.blocks_from(number))
}

proof fn moved_tile_to_end(before: Array, after: Array, number: Int) {
  require before.is_laid_out(), 0 <= number < before.tiles.size, after.has_shape_of(before)
  require after.starts == before.starts, after.upper_room == before.upper_room

  spec was = before.tiles[number]
  spec tile = after.tiles[number]
  spec room = (before.bytes.size - before.starts[level_count]) / entry_size

  require every other in 0..before.tiles.size {
    other == number or after.tiles[other] == before.tiles[other]
  }

  require after.entry_count == after.tiles.sum(each => each.count()), tile.count() == was.count()
  require tile.start() == room or (tile.start() == was.start() and tile.end() == room)
  require (after.bytes.size - after.starts[level_count]) % entry_size == 0,
    after.starts[level_count] + entry_size * tile.end() < after.bytes.size

  spec from = before.starts[level_count] + entry_size * was.start()
  spec to = before.starts[level_count] + entry_size * was.end()

  require to <= before.bytes.size <= after.bytes.size
  require after.bytes[..from] == before.bytes[..from],
    after.bytes[to..before.bytes.size] == before.bytes[to..]
  require span(
    after.bytes,
    after.starts[level_count] + entry_size * tile.start(),
    entry_size * tile.count(),
  ) == before.bytes[from..to]

  claim after.differs_only_in_tile(before, -1) and after.has_space_after(number)

  prove are_packed(after.tiles, (after.bytes.size - after.starts[level_count]) / entry_size)
}

proof fn changed_tile_count(before: Array, after: Array) {
  require before.is_laid_out(), after.starts == before.starts
  require every number in 0..after.tiles.size {
    if number < before.tiles.size {
      after.tiles[number] == before.tiles[number]
    } else {
      after.tiles[number].word == 0
    }
  }

  require after.tiles.is_empty() or after.bytes == before.bytes
  claim are_packed(after.tiles, (after.bytes.size - after.starts[level_count]) / entry_size)
    and after.has_tiles_of(before)
}

// `counted` has the right number of tiles, and then the last one is trimmed if it has to be.
proof fn fitted_tiles(before: Array, counted: Array, after: Array) {
  require before.are_tiles_ordered(), counted.has_tiles_of(before), after.has_shape_of(counted)
  require (after.block_count, after.flat_count) == (before.block_count, before.flat_count)
  require after.tiles.size == (after.block_count - after.flat_count + tile_blocks - 1) / tile_blocks

  spec last = after.tiles.size - 1

  require after.has_other_tiles_of(counted, last)
  require last < 0
    or (before.are_tiles_trimmed() and after.tile(last) == counted.tile(last))
    or (is_ordered(after.tile(last))
      and is_trimmed_from(counted.tile(last), after.tile(last), after.blocks_from(last)))

  claim every number in 0..after.tiles.size {
    is_ordered(after.tile(number))
      and is_trimmed_from(before.tile(number), after.tile(number), after.blocks_from(number))
      and stays_within(after.tile(number), after.blocks_from(number))
  }
}

proof fn room_for_all(array: Array) {
  require array.is_valid(), array.block_count <= array.starts[1] / sum_size
  claim every level in 0..=max_level {
    array.flat_nodes(level) <= nodes_on(array.block_count, level)
      and sum_size * nodes_on(array.block_count, level)
        <= array.starts[level + 1] - array.starts[level]
  } by {
    level_has_room(array, level)
    more_blocks_more_nodes(array.block_count, array.starts[1] / sum_size, level)
  }
}

proof fn nothing_copied(array: Array) {
  require array.is_valid()
  require every level in 0..tile_level {
    every index in array.flat_nodes(level)..nodes_on(array.block_count, level) {
      array.slot(level, index) == array.zero_sums[level]
    }
  }

  claim array.has_copied(0, 0)
}

// The nodes between two entries have the sums of zeros, which the room has already.
proof fn copied_a_gap(array: Array, number: Int, entry: Int) {
  require array.is_valid(),
    0 <= number < array.tiles.size,
    0 <= entry <= array.tiles[number].count()

  spec entries = array.tile(number)
  spec is_last = entry == array.tiles[number].count()
  spec first = if entry == 0 { 0 } else { key(entries, entry - 1) + 1 }

  require array.has_copied(number, first)

  claim if is_last {
    array.has_copied(number + 1, 0)
  } else {
    array.has_copied(number, key(entries, entry))
  }

  gaps_are_empty(entries, entry)
}

proof fn dropped_tiles(before: Array, after: Array) {
  require before.is_valid(),
    before.block_count <= before.starts[1] / sum_size,
    before.has_copied(before.tiles.size, 0)
  require after.tiles.is_empty(),
    after.entry_count == 0,
    after.bytes.size == after.starts[level_count]
  require after.flat_count == after.block_count,
    after.block_count == before.block_count,
    after.has_levels_of(before)
  claim after.is_valid() and after.keeps_sums_of(before)

  room_for_all(before)
  same_levels(before, after)
}

// The last flat sums have been listed in a tile, which is the only one.
proof fn made_a_tile(before: Array, after: Array) {
  require before.is_valid(), before.tiles.is_empty()
  require after.is_laid_out(), after.do_tiles_fit(), after.tiles.size == 1
  require after.block_count == before.block_count, after.has_levels_of(before)
  require is_ordered(after.tile(0))
  require before.is_listed(after.flat_count, after.zero_sums, after.tile(0), tile_positions)
  claim after.is_valid() and after.keeps_sums_of(before)

  same_levels(before, after)
  prove every level in 0..=max_level {
    every index in 0..nodes_on(after.block_count, level) {
      after.at(level, index) == before.at(level, index)
    }
  } by {
    if after.is_tiled(level, index) { node_in_tile(after, level, index) }
  }
}
