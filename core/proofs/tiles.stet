// Lemmas on where the tiles lie, and on what a change to one leaves alone.

part of sums

proof fn tile_is_inside(array: Array, number: Int) {
  require array.is_laid_out(), 0 <= number < array.tiles.size

  spec tile = array.tiles[number]
  spec from = array.starts[15] + 10 * tile.start()
  spec to = array.starts[15] + 10 * tile.end()
  claim 0 <= from <= to <= array.bytes.size and array.tile(number) == array.bytes[from..to]
  claim tile.count() <= tile_positions and tile.count() <= array.entry_count
  claim array.entry_count <= tile_positions * array.tiles.size
  claim is_clear(array.tiles, number, tile.start(), tile.end())

  unfold are_packed(array.tiles, (array.bytes.size - array.starts[15]) / 10)
  sum_bounds(array.tiles, each => each.count(), 0, tile_positions)
}

proof fn node_in_tile(array: Array, level: Int, index: Int) {
  require array.is_valid(), 0 <= level <= max_level, array.is_tiled(level, index)

  spec number = array.tile_of(level, index)
  spec place = place_of(level, index)
  claim level < tile_level and 0 <= number < array.tiles.size and 0 <= place < tile_positions
  claim first_block_of(level, index) == array.flat_count + 4096 * number + first_block_below(place)
  claim first_block_below(place) < array.blocks_from(number)

  valid_parts(array)
  prove level < tile_level
  cases level
}

proof fn tiled_siblings(array: Array, level: Int, first: Int) {
  require array.is_valid(), 0 <= level <= max_level, array.is_tiled(level, first), first % 16 == 0
  claim level < tile_level and 0 <= place_of(level, first) < tile_positions
  claim every child in 0..16 {
    array.at(level, first + child)
      == (stored(array.tile(array.tile_of(level, first)), place_of(level, first) + child)
        else array.zero_sums[level])
  } by {
    prove array.tile_of(level, first + child) == array.tile_of(level, first)
    prove place_of(level, first + child) == place_of(level, first) + child
    unfold array.at(level, first + child)
  }
}

// Only one tile's entries have changed, and it starts where it did.
proof fn wrote_in_tile(before: Array, after: Array, number: Int) {
  require before.is_laid_out(), 0 <= number < before.tiles.size, after.has_shape_of(before)
  require after.starts == before.starts, after.upper_room == before.upper_room

  spec was = before.tiles[number]
  spec tile = after.tiles[number]

  require every other in 0..before.tiles.size {
    other == number or after.tiles[other] == before.tiles[other]
  }

  require after.entry_count == after.tiles.sum(each => each.count())
  require tile.start() == was.start(), tile.count() <= tile_positions
  require tile.count() <= was.count()
    or (tile.count() == was.count() + 1 and before.has_space_after(number))

  spec from = before.starts[15] + 10 * was.start()
  spec to = before.starts[15] + 10 * max(was.end(), tile.end())

  require to <= before.bytes.size, after.bytes.size == before.bytes.size
  require after.bytes[..from] == before.bytes[..from], after.bytes[to..] == before.bytes[to..]

  claim after.differs_only_in_tile(before, number)
  claim after.tile(number) == after.bytes[from..from + 10 * tile.count()]

  room = (before.bytes.size - before.starts[15]) / 10
  unfold are_packed(before.tiles, room)
  prove is_clear(before.tiles, number, was.start(), max(was.end(), tile.end()))
  prove are_packed(after.tiles, room)
  prove every other in 0..after.tiles.size {
    other == number or after.tile(other) == before.tile(other)
  } by {
    tile_is_inside(before, other)
    tile_is_inside(after, other)
  }
}

proof fn wrote_tiled_sum(before: Array, after: Array, changed: Int, at: Int, sum: u64) {
  require before.is_valid(), 0 <= changed <= max_level, before.is_tiled(changed, at)

  spec number = before.tile_of(changed, at)

  require after.differs_only_in_tile(before, number)
  require stores_one_more(before.tile(number), after.tile(number), place_of(changed, at), sum)

  claim after.is_valid() and after.at(changed, at) == sum
  claim after.differs_only_at(before, changed, at, at + 1)

  valid_parts(before)
  node_in_tile(before, changed, at)
  same_levels(before, after)
  unfold stays_within(before.tile(number), before.blocks_from(number))
  prove stays_within(after.tile(number), after.blocks_from(number))
  prove every level in 0..=max_level {
    every index in 0..nodes_on(after.block_count, level) {
      (level == changed and index == at) or after.at(level, index) == before.at(level, index)
    }
  } by {
    if before.is_tiled(level, index) {
      node_in_tile(before, level, index)
      prove if place_of(level, index) == place_of(changed, at) { level == changed }
    }

    unfold after.at(level, index)
    unfold before.at(level, index)
  }
}

// No tile has an entry with the free position, since its own positions are all lower.
proof fn free_entry_is_clear(array: Array, entry: Int) {
  require array.is_laid_out(), array.are_tiles_ordered(), entry >= 0

  spec at = array.starts[15] + 10 * entry
  claim if at + 2 <= array.bytes.size and array.bytes.load_le16(at) == free_position {
    is_clear(array.tiles, -1, entry, entry + 1)
  }

  prove every number in 0..array.tiles.size {
    if array.tiles[number].start() <= entry < array.tiles[number].end() {
      at + 2 <= array.bytes.size and array.bytes.load_le16(at) < tile_positions
    }
  } by {
    tile_is_inside(array, number)
    keys_rise(array.tile(number))
    prove key(array.tile(number), entry - array.tiles[number].start()) == array.bytes.load_le16(at)
  }
}

proof fn moved_tile_to_end(before: Array, after: Array, number: Int) {
  require before.is_laid_out(), 0 <= number < before.tiles.size, after.has_shape_of(before)
  require after.starts == before.starts, after.upper_room == before.upper_room

  spec was = before.tiles[number]
  spec tile = after.tiles[number]
  spec room = (before.bytes.size - before.starts[15]) / 10

  require every other in 0..before.tiles.size {
    other == number or after.tiles[other] == before.tiles[other]
  }

  require after.entry_count == after.tiles.sum(each => each.count()), tile.count() == was.count()
  require tile.start() == room or (tile.start() == was.start() and tile.end() == room)
  require (after.bytes.size - after.starts[15]) % 10 == 0,
    after.starts[15] + 10 * tile.end() < after.bytes.size

  spec from = before.starts[15] + 10 * was.start()
  spec to = before.starts[15] + 10 * was.end()

  require to <= before.bytes.size <= after.bytes.size
  require after.bytes[..from] == before.bytes[..from],
    after.bytes[to..before.bytes.size] == before.bytes[to..]
  require span(after.bytes, after.starts[15] + 10 * tile.start(), 10 * tile.count())
    == before.bytes[from..to]

  claim after.differs_only_in_tile(before, -1) and after.has_space_after(number)

  unfold are_packed(before.tiles, room)
  tile_is_inside(before, number)
  prove is_clear(after.tiles, number, tile.start(), tile.end())
  prove are_packed(after.tiles, (after.bytes.size - after.starts[15]) / 10)
  prove every other in 0..after.tiles.size { after.tile(other) == before.tile(other) } by {
    tile_is_inside(before, other)
    tile_is_inside(after, other)
  }
}

proof fn packed_one_more(before: [Tile], room: Int, after: [Tile], more_room: Int) {
  require are_packed(before, room), after.size == before.size + 1, after[..before.size] == before

  spec tile = after[before.size]

  require room <= more_room, tile.end() <= more_room, tile.count() <= tile_positions
  require tile.count() == 0 or tile.start() >= room

  claim are_packed(after, more_room)

  unfold are_packed(before, room)
  prove every number in 0..before.size { after[number] == before[number] }
}

proof fn changed_tile_count(before: Array, after: Array) {
  require before.is_laid_out(), after.starts == before.starts
  require every number in 0..after.tiles.size {
    if number < before.tiles.size {
      after.tiles[number] == before.tiles[number]
    } else {
      after.tiles[number].word == 0
    }
  }

  require after.tiles.is_empty() or after.bytes == before.bytes
  claim are_packed(after.tiles, (after.bytes.size - after.starts[15]) / 10)
    and after.has_tiles_of(before)

  unfold are_packed(before.tiles, (before.bytes.size - before.starts[15]) / 10)
}

// `counted` has the right number of tiles, and then the last one is trimmed if it has to be.
proof fn fitted_tiles(before: Array, counted: Array, after: Array) {
  require before.are_tiles_ordered(), counted.has_tiles_of(before), after.has_shape_of(counted)
  require (after.block_count, after.flat_count) == (before.block_count, before.flat_count)
  require after.tiles.size == (after.block_count - after.flat_count + 4095) / 4096

  spec last = after.tiles.size - 1

  require after.has_other_tiles_of(counted, last)
  require last < 0
    or (before.are_tiles_trimmed() and after.tile(last) == counted.tile(last))
    or (is_ordered(after.tile(last))
      and is_trimmed_from(counted.tile(last), after.tile(last), after.blocks_from(last)))

  claim every number in 0..after.tiles.size {
    is_ordered(after.tile(number))
      and is_trimmed_from(before.tile(number), after.tile(number), after.blocks_from(number))
      and stays_within(after.tile(number), after.blocks_from(number))
  } by {
    if number >= before.tiles.size {
      unfold before.tile(number)
      no_entries(before.tile(number))
    }

    unfold stays_within(before.tile(number), after.blocks_from(number))
    unfold stays_within(after.tile(number), after.blocks_from(number))
    unfold is_trimmed_from(before.tile(number), after.tile(number), after.blocks_from(number))
  }
}

proof fn room_for_all(array: Array) {
  require array.is_valid(), array.block_count <= array.starts[1] / 8
  claim every level in 0..=max_level {
    array.flat_nodes(level) <= nodes_on(array.block_count, level)
      and 8 * nodes_on(array.block_count, level) <= array.starts[level + 1] - array.starts[level]
  } by {
    valid_parts(array)
    level_has_room(array, level)
    starts_rise(array.starts, array.starts[1] / 8, array.upper_room, level, 15)
    more_blocks_more_nodes(array.block_count, array.starts[1] / 8, level)
  }
}

proof fn nothing_copied(array: Array) {
  require array.is_valid()
  require every level in 0..tile_level {
    every index in array.flat_nodes(level)..nodes_on(array.block_count, level) {
      array.slot(level, index) == array.zero_sums[level]
    }
  }

  claim array.has_copied(0, 0)

  valid_parts(array)
}

// The nodes between two entries have the sums of zeros, which the room has already.
proof fn copied_a_gap(array: Array, number: Int, entry: Int) {
  require array.is_valid(),
    0 <= number < array.tiles.size,
    0 <= entry <= array.tiles[number].count()

  spec entries = array.tile(number)
  spec is_last = entry == array.tiles[number].count()
  spec first = if entry == 0 { 0 } else { key(entries, entry - 1) + 1 }

  require array.has_copied(number, first)

  claim if is_last {
    array.has_copied(number + 1, 0)
  } else {
    array.has_copied(number, key(entries, entry))
  }

  valid_parts(array)
  tile_is_inside(array, number)
  keys_rise(entries)
  gaps_are_empty(entries, entry)
  end = if is_last { tile_positions } else { key(entries, entry) }
  unfold array.has_copied(number, first)
  prove every level in 0..tile_level {
    every index in array.flat_nodes(level)..nodes_on(array.block_count, level) {
      if array.tile_of(level, index) == number and first <= place_of(level, index) < end {
        array.at(level, index) == array.zero_sums[level]
      }
    }
  } by {
    unfold array.at(level, index)
  }
}

proof fn copied_an_entry(before: Array, after: Array, changed: Int, at: Int) {
  require before.is_valid(), before.block_count <= before.starts[1] / 8
  require 0 <= changed < tile_level, before.is_tiled(changed, at)

  spec number = before.tile_of(changed, at)
  spec place = place_of(changed, at)

  require before.has_copied(number, place), identical(after, Array { ..before, bytes: after.bytes })
  require after.wrote_only(before, changed, at, at + 1),
    after.slot(changed, at) == before.at(changed, at)

  claim after.has_copied(number, place + 1)

  room_for_all(before)
  unfold before.has_copied(number, place)
  prove every level in 0..tile_level {
    every index in before.flat_nodes(level)..nodes_on(before.block_count, level) {
      (before.tile_of(level, index) == number and place_of(level, index) == place)
        == (level == changed and index == at)
    }
  }
}

proof fn dropped_tiles(before: Array, after: Array) {
  require before.is_valid(),
    before.block_count <= before.starts[1] / 8,
    before.has_copied(before.tiles.size, 0)
  require after.tiles.is_empty(), after.entry_count == 0, after.bytes.size == after.starts[15]
  require after.flat_count == after.block_count,
    after.block_count == before.block_count,
    after.has_levels_of(before)
  claim after.is_valid() and after.keeps_sums_of(before)

  valid_parts(before)
  room_for_all(before)
  same_levels(before, after)
  unfold before.has_copied(before.tiles.size, 0)
  prove every level in 0..=max_level {
    every index in 0..nodes_on(after.block_count, level) {
      after.at(level, index) == before.at(level, index)
    }
  } by {
    unfold after.at(level, index)
    if before.is_tiled(level, index) {
      node_in_tile(before, level, index)
    } else {
      unfold before.at(level, index)
    }
  }
}
