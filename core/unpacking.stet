// Loading the array that packing.stet wrote. The bytes may be damaged in any way, and whatever is
// made of them is a valid array.

part of sums

// Takes what `pack` wrote without tiles, and returns none if its size is wrong. No sum is checked.
pub fn Sums.unpack(take bytes: List<u8>, block_count: Size) -> Sums? {
  claim if result is some(sums) {
    sums.block_count() == block_count and not sums.needs_refresh() and sums.zero_sum() is none
  }

  claim if is_packed(old bytes, block_count, false) {
    result is some(sums) and every zero_sum: u64 { sums.is_packed_in(old bytes, false, zero_sum) }
  }

  if bytes.size != flat_size(block_count, block_count) { return none }
  Sums.of(Array.of_flat_levels(bytes, block_count))
}

// The same, for what it wrote with tiles.
pub fn Sums.unpack_with_tiles(take bytes: List<u8>, block_count: Size, block_size: Size) -> Sums? {
  claim if result is some(sums) {
    sums.block_count() == block_count
      and not sums.needs_refresh()
      and sums.zero_sum() == checksum.zeros_sum(block_size)
  }

  claim if is_packed(old bytes, block_count, true) {
    result is some(sums) and sums.is_packed_in(old bytes, true, checksum.zeros_sum(block_size))
  }

  flat_count = try Size.of(try bytes.le64(bytes.size - 8))
  if not 0 < flat_count < block_count or flat_count % tile_blocks != 0 { return none }

  tile_count = (block_count - flat_count).ceil_div(tile_blocks)
  end = bytes.size - index_size(tile_count)
  entries_size = end - flat_size(flat_count, block_count)
  if entries_size < 0 { return none }

  // One damaged count would cost every tile after it, which is why there's a second copy.
  middle = end + count_size * tile_count
  spec saved = bytes
  tiles = tiles_of(bytes[end..middle], entries_size)
    else try tiles_of(bytes[middle..bytes.size - 8], entries_size)

  bytes.truncate(end)
  var array = Array.of_levels(bytes, flat_count, block_count)
  array.tiles = tiles
  array.entry_count = entries_size / entry_size
  array.zero_sums = zero_sums_above(checksum.zeros_sum(block_size))
  spec untidy = array
  proof if is_packed(saved, block_count, true) { loaded_tiles(array, saved) }
  array.tidy_tiles()
  proof if is_packed(saved, block_count, true) { loaded_sums(untidy, array, saved) }
  Sums.of(array)
}

// Returns the tiles that have these counts, or none if their entries aren't of this size.
fn tiles_of(counts: [u8], entries_size: Size) -> List<Tile>? {
  proved require entries_size <= 1 << 48
  claim if result is some(tiles) {
    tiles.size == counts.size / count_size
      and entry_size * tiles.sum(tile => tile.count()) == entries_size
      and are_packed(tiles, entries_size / entry_size)
  }

  claim if do_counts_fit(counts, entries_size) {
    result is some(tiles) and have_counts(tiles, counts)
  }

  var tiles = List<Tile>(), start: Size = 0
  tiles.reserve_exact(counts.size / count_size)
  for number in 0..counts.size / count_size {
    invariant start == entries_before(counts, number) and have_counts(tiles, counts)

    count = Int(counts.load_le16(count_size * number))
    if count > tile_positions or entry_size * (start + count) > entries_size { return none }

    tiles.push(Tile.of(start, count))
    start += count
  }

  if entry_size * start == entries_size { tiles } else { none }
}

spec fn have_counts(tiles: [Tile], counts: [u8]) -> Bool {
  every number, tile in tiles {
    tile.start() == entries_before(counts, number) and tile.count() == count_at(counts, number)
  }
}

// Makes the tiles that were just loaded fit to use.
fn Array.tidy_tiles(edit self) {
  proved require @is_laid_out(), @do_tiles_fit(), not @tiles.is_empty()
  claim @is_valid() and @has_shape_of(old self) and @has_levels_of(old self)
  claim if (old self).are_tiles_ordered() { @was_fitted_from(old self) }

  for number in 0..@tiles.size {
    invariant identical(self, old self) or not (old self).are_tiles_ordered()

    @order_tile(number)
  }

  spec untrimmed = self
  @trim_tile(@tiles.size - 1)
  proof fitted_tiles(untrimmed, untrimmed, self)
}

// A search needs a tile's positions to rise, and a damaged one may not. This puts them in order,
// which leaves a sum or two wrong, for the calls that use those to find.
fn Array.order_tile(edit self, tile_number: Size) {
  proved require @is_laid_out(), tile_number < @tiles.size
  claim @differs_only_in_tile(old self, tile_number) and is_ordered(@tile(tile_number))
  claim if is_ordered((old self).tile(tile_number)) { identical(self, old self) }

  if not do_positions_rise(@entries(tile_number)) {
    @replace_entries(tile_number, ordered(@entries(tile_number)))
  }
}

inline fn do_positions_rise(entries: [u8]) -> Bool {
  proved require entries.size % entry_size == 0
  claim result == is_ordered(entries)

  var previous = -1, is_rising = true
  for index in 0..entries.size / entry_size {
    is_rising &= previous < position_at(entries, index)
    previous = position_at(entries, index)
  }

  is_rising and previous < tile_positions
}

// Returns the first entry for each position that a tile has, in order.
fn ordered(entries: [u8]) -> List<u8> {
  claim is_ordered(result) and result.size <= entries.size and result.size % entry_size == 0

  var indexes = List.filled_by(entries.size / entry_size, index => index)
  indexes.sort_by(index => position_at(entries, index))

  var kept = List<u8>(), next: Size = 0
  for done, index in indexes {
    invariant ends_before(kept, next) and kept.size <= entry_size * done

    place = position_at(entries, index)
    if next <= place < tile_positions {
      add_entry(edit kept, place, sum_at(entries, index))
      next = place + 1
    }
  }

  kept
}
