// The array as it's saved, which saving.stet describes. What's saved depends only on the sums, and
// not on which of them were in tiles.

part of sums

const count_size = 2

fn flat_size(flat_count: Size, block_count: Size) -> Int {
  layout(flat_count, block_count)[max_level + 1]
}

// The size of the tiles' counts, which are saved twice, and of the number of flat blocks.
fn index_size(tile_count: Size) -> Size { 2 * count_size * tile_count + 8 }

// Returns the array without its room to grow, and whether it has tiles. It has them if that at
// least halves its size. The list can take `spare` more bytes without moving.
pub fn Sums.pack(self, block_size: Size, spare: Size) -> (List<u8>, Bool) {
  require not @needs_refresh()

  if @block_count() >= 2 * tile_blocks
      and @array.pack_with_tiles(block_size, spare) is some(bytes) {
    return (bytes, true)
  }

  (@array.pack_levels(@block_count(), spare), false)
}

fn Array.pack_levels(self, flat_count: Size, spare: Size) -> List<u8> {
  var bytes = List<u8>()
  bytes.reserve_exact(flat_size(flat_count, @block_count) + spare)
  for level in 0..=top_level(@block_count) {
    end = flat_width(flat_count, @block_count, level)
    bytes.extend(@level_bytes(level).first_items(sum_size * end))
    for index in @flat_width(level)..end { bytes.put_le64(@sum(Node { level, index })) }
  }

  bytes
}

fn Array.pack_with_tiles(self, block_size: Size, spare: Size) -> List<u8>? {
  zero_sums = zero_sums_above(checksum.zeros_sum(block_size))
  counts = List.filled_by(@block_count.ceil_div(tile_blocks), tile => {
    var count = 0
    @each_stored(tile * tile_blocks, (node, sum) => count += Int(sum != zero_sums[node.level]))
    u16(count)
  })

  flat_tiles = best_flat_tiles(counts)
  flat_count = flat_tiles * tile_blocks
  tiled = counts[flat_tiles..]
  tiles_size = entry_size * tiled.sum(count => Int(count)) + index_size(tiled.size)
  size = flat_size(flat_count, @block_count) + tiles_size
  if tiled.is_empty() or 2 * size > flat_size(@block_count, @block_count) { return none }

  var bytes = @pack_levels(flat_count, tiles_size + spare)
  for first_block in flat_count..@block_count by tile_blocks {
    @each_stored(first_block, (node, sum) => {
      if sum != zero_sums[node.level] {
        bytes.put_le16(u16(position(node)))
        bytes.put_le64(sum)
      }
    })
  }

  for _ in 0..2 { bytes.put_le16s(tiled, count => count) }
  bytes.put_le64(u64(flat_count))
  bytes
}

// Visits the sums that the array has for a tile, whether it's flat or not, in order of position.
inline fn Array.each_stored(self, first_block: Size, visit: fn(Node, u64)) {
  if first_block >= @flat_count {
    number = (first_block - @flat_count) / tile_blocks
    for index in 0..@tiles[number].count() {
      (node, sum) = @entry(number, index)
      visit(node, sum)
    }

    return
  }

  for level in reverse 0..tile_level {
    first = ancestor(first_block, level)
    sums =
      @level_bytes(level)[sum_size * first..].first_items(sum_size * ancestor(tile_blocks, level))
    for index in 0..sums.size / sum_size {
      visit(Node { level, index: first + index }, sums.load_le64(sum_size * index))
    }
  }
}

// Returns how many tiles to save flat, for the smallest size. The first always is.
fn best_flat_tiles(counts: [u16]) -> Size {
  var best = counts.size, best_saving = 0, saving = 0
  for tile in reverse 1..counts.size {
    saving += sum_size * tile_positions - entry_size * Int(counts[tile]) - 2 * count_size
    if saving > best_saving { (best, best_saving) = (tile, saving) }
  }

  best
}

// Takes what `pack` wrote without tiles, and returns none if its size is wrong. No sum is checked.
pub fn Sums.unpack(take bytes: List<u8>, block_count: Size) -> Sums? {
  if bytes.size != flat_size(block_count, block_count) { return none }
  Sums.of(Array.of_flat_levels(bytes, block_count))
}

// The same, for what it wrote with tiles.
pub fn Sums.unpack_with_tiles(take bytes: List<u8>, block_count: Size, block_size: Size) -> Sums? {
  flat_count = try Size.of(try bytes.le64(bytes.size - 8))
  if not 0 < flat_count < block_count or flat_count % tile_blocks != 0 { return none }

  tile_count = (block_count - flat_count).ceil_div(tile_blocks)
  end = bytes.size - index_size(tile_count)
  entries_size = end - flat_size(flat_count, block_count)
  if entries_size < 0 { return none }

  // One damaged count would cost every tile after it, which is why there's a second copy.
  middle = end + count_size * tile_count
  tiles = tiles_of(bytes[end..middle], entries_size)
    else try tiles_of(bytes[middle..bytes.size - 8], entries_size)

  bytes.truncate(end)
  var array = Array.of_levels(bytes, flat_count, block_count)
  array.tiles = tiles
  array.entry_count = entries_size / entry_size
  array.zero_sums = zero_sums_above(checksum.zeros_sum(block_size))
  for number in 0..tile_count { array.order_tile(number) }
  array.trim_tile(tile_count - 1)
  Sums.of(array)
}

// Returns the tiles that have these counts, or none if their entries aren't of this size.
fn tiles_of(counts: [u8], entries_size: Size) -> List<Tile>? {
  var tiles = List<Tile>(), start: Size = 0
  tiles.reserve_exact(counts.size / count_size)
  for at in 0..counts.size by count_size {
    count = Int(counts.load_le16(at))
    if count > tile_positions or entry_size * (start + count) > entries_size { return none }
    tiles.push(Tile.of(start, count))
    start += count
  }

  if entry_size * start == entries_size { tiles } else { none }
}

// A search needs a tile's positions to rise, and a damaged one may not. This puts them in order,
// which leaves a sum or two wrong, for the calls that use those to find.
fn Array.order_tile(edit self, tile_number: Size) {
  tile = @tiles[tile_number]
  entries = @entries(tile_number)
  var previous = -1, is_rising = true
  for index in 0..tile.count() {
    is_rising &= previous < position_at(entries, index)
    previous = position_at(entries, index)
  }

  if is_rising and previous < tile_positions { return }

  var sorted = List.filled_by(tile.count(), index => copy entries.chunk(index, entry_size))
  sorted.retain(entry => position_at(entry, 0) < tile_positions)
  sorted.sort_by(entry => position_at(entry, 0))
  sorted.dedup_by(entry => position_at(entry, 0))
  @replace_entries(tile_number, sorted.flatten())
}
