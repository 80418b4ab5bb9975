// The array as it's saved, which saving.stet describes. What's saved depends only on the sums, and
// not on which of them were in tiles.

part of sums

const count_size = 2

fn flat_size(flat_count: Size, block_count: Size) -> Int {
  claim result == level_start(flat_count, block_count, 15) and 0 <= result <= 15 << 59

  layout(flat_count, block_count)[max_level + 1]
}

// The size of the tiles' counts, which are saved twice, and of the number of flat blocks.
fn index_size(tile_count: Size) -> Size { 2 * count_size * tile_count + 8 }

// Returns the array without its room to grow, and whether it has tiles. It has them if that at
// least halves its size. The list can take `spare` more bytes without moving.
pub fn Sums.pack(self, block_size: Size, spare: Size) -> (List<u8>, Bool) {
  require not @needs_refresh()

  if @block_count() >= 2 * tile_blocks
      and @array.pack_with_tiles(block_size, spare) is some(bytes) {
    return (bytes, true)
  }

  (@array.pack_levels(@block_count(), spare), false)
}

fn Array.pack_levels(self, flat_count: Size, spare: Size) -> List<u8> {
  proved require @is_valid(), flat_count <= @block_count

  var bytes = List<u8>()
  bytes.reserve_exact(flat_size(flat_count, @block_count) + spare)
  for level in 0..=top_level(@block_count) {
    proof more_blocks_more_nodes(flat_count, @block_count, level)
    end = flat_width(flat_count, @block_count, level)
    bytes.extend(@level_bytes(level).first_items(sum_size * end))
    for index in @flat_width(level)..end { bytes.put_le64(@sum(Node { level, index })) }
  }

  bytes
}

fn Array.pack_with_tiles(self, block_size: Size, spare: Size) -> List<u8>? {
  proved require @is_valid()

  zero_sums = zero_sums_above(checksum.zeros_sum(block_size))
  counts = List.filled_by(@block_count.ceil_div(tile_blocks), tile => {
    var count = 0
    @each_stored(tile * tile_blocks, (node, sum) => count += Int(sum != zero_sums[node.level]))
    u16(count)
  })

  flat_tiles = best_flat_tiles(counts)
  flat_count = flat_tiles * tile_blocks
  tiled = counts[flat_tiles..]
  tiles_size = entry_size * tiled.sum(count => Int(count)) + index_size(tiled.size)
  size = flat_size(flat_count, @block_count) + tiles_size
  if tiled.is_empty() or 2 * size > flat_size(@block_count, @block_count) { return none }

  var bytes = @pack_levels(flat_count, tiles_size + spare)
  for first_block in flat_count..@block_count by tile_blocks {
    @each_stored(first_block, (node, sum) => {
      if sum != zero_sums[node.level] {
        bytes.put_le16(u16(position(node)))
        bytes.put_le64(sum)
      }
    })
  }

  for _ in 0..2 { bytes.put_le16s(tiled, count => count) }
  bytes.put_le64(u64(flat_count))
  bytes
}

// Visits the sums that the array has for a tile, whether it's flat or not, in order of position.
inline fn Array.each_stored(self, first_block: Size, visit: fn(Node, u64)) {
  proved require @is_valid(), first_block < @block_count, first_block % 4096 == 0

  proof valid_parts(self)
  if first_block >= @flat_count {
    number = (first_block - @flat_count) / tile_blocks
    for index in 0..@tiles[number].count() {
      (node, sum) = @entry(number, index)
      visit(node, sum)
    }

    return
  }

  for level in reverse 0..tile_level {
    first = ancestor(first_block, level)
    sums =
      @level_bytes(level)[sum_size * first..].first_items(sum_size * ancestor(tile_blocks, level))
    for index in 0..sums.size / sum_size {
      visit(Node { level, index: first + index }, sums.load_le64(sum_size * index))
    }
  }
}

// Returns how many tiles to save flat, for the smallest size. The first always is.
fn best_flat_tiles(counts: [u16]) -> Size {
  claim min(1, counts.size) <= result <= counts.size

  var best = counts.size, best_saving = 0, saving = 0
  for tile in reverse 1..counts.size {
    saving += sum_size * tile_positions - entry_size * Int(counts[tile]) - 2 * count_size
    if saving > best_saving { (best, best_saving) = (tile, saving) }
  }

  best
}
