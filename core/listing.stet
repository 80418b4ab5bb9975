// The entries that a tile would need for its sums, whether the array has it flat or not. They're
// used to start a tile (tiling.stet), and to save one (packing.stet).

part of sums

type EntryCount = u16 where it <= tile_positions

// Returns how many entries `list_entries` would give, several times faster.
inline fn Array.count_entries(self, first_block: Size, zero_sums: ZeroSums) -> EntryCount {
  proved require @is_valid(), first_block < @block_count, first_block % tile_blocks == 0
  proved require @block_count >= tile_blocks

  var count = 0
  if first_block >= @flat_count {
    number = (first_block - @flat_count) / tile_blocks
    for index in 0..@tiles[number].count() {
      (node, sum) = @entry(number, index)
      count += Int(sum != zero_sums[node.level])
    }
  } else {
    for level in 0..tile_level {
      sums = @flat_part(first_block, level)
      for index in 0..sums.size / sum_size {
        count += Int(sums.load_le64(sum_size * index) != zero_sums[level])
      }
    }
  }

  u16(count)
}

// Returns the sums on one level of a tile that's flat.
inline fn Array.flat_part(self, first_block: Size, level: Level) -> [u8] {
  proved require @is_valid(),
    first_block < @flat_count,
    first_block % tile_blocks == 0,
    level < tile_level
  proved require @block_count >= tile_blocks
  spec first = above(first_block, level)
  claim result.size
    == sum_size * min(above(tile_blocks, level), nodes_on(@block_count, level) - first)
  claim every index in 0..result.size / sum_size {
    result.load_le64(sum_size * index) == @at(level, first + index)
  }

  proof valid_parts(self)
  sums = @level_bytes(level)[sum_size * ancestor(first_block, level)..]
  sums.first_items(sum_size * ancestor(tile_blocks, level))
}

// Replaces `entries` with those of a tile's sums that aren't those of zeros, whether or not the
// array has the tile flat.
fn Array.list_entries(self, first_block: Size, zero_sums: ZeroSums, edit entries: List<u8>) {
  proved require @is_valid(), 0 < first_block < @block_count, first_block % tile_blocks == 0
  claim ends_before(entries, tile_positions)
  claim if @has_zero_sums(zero_sums) { @is_listed(first_block, zero_sums, entries, tile_positions) }

  entries.clear()
  if first_block >= @flat_count {
    @list_tiled_entries(first_block, zero_sums, edit entries)
  } else {
    @list_flat_entries(first_block, 2, zero_sums, edit entries)
    @list_flat_entries(first_block, 1, zero_sums, edit entries)
    @list_flat_entries(first_block, 0, zero_sums, edit entries)
  }
}

inline fn Array.list_tiled_entries(
  self,
  first_block: Size,
  zero_sums: ZeroSums,
  edit entries: List<u8>,
) {
  proved require @is_valid(),
    @flat_count <= first_block < @block_count,
    first_block % tile_blocks == 0
  proved require ends_before(entries, 0), @is_listed(first_block, zero_sums, entries, 0)
  claim ends_before(entries, tile_positions)
  claim if @has_zero_sums(zero_sums) { @is_listed(first_block, zero_sums, entries, tile_positions) }

  number = (first_block - @flat_count) / tile_blocks
  spec tile = @tile(number)
  proof if @has_zero_sums(zero_sums) { listed_a_gap(self, first_block, zero_sums, entries, 0) }
  for index in 0..@tiles[number].count() {
    spec next = if index < @tiles[number].count() { key(tile, index) } else { tile_positions }

    invariant ends_before(entries, next)
    invariant if @has_zero_sums(zero_sums) { @is_listed(first_block, zero_sums, entries, next) }

    (node, sum) = @entry(number, index)
    spec before = entries
    if sum != zero_sums[node.level] { add_entry(edit entries, position(node), sum) }
    proof if @has_zero_sums(zero_sums) {
      listed_a_node(self, first_block, zero_sums, before, entries, node.level, node.index)
      listed_a_gap(self, first_block, zero_sums, entries, index + 1)
    }
  }
}

fn Array.list_flat_entries(
  self,
  first_block: Size,
  level: Level,
  zero_sums: ZeroSums,
  edit entries: List<u8>,
) {
  spec from = place_of(level, 0)
  spec to = from + if level == 0 { tile_blocks } else if level == 1 { 256 } else { fan_out }
  proved require @is_valid(),
    0 < first_block < @flat_count,
    first_block % tile_blocks == 0,
    level < tile_level
  proved require ends_before(entries, from), @is_listed(first_block, zero_sums, entries, from)
  claim ends_before(entries, to) and @is_listed(first_block, zero_sums, entries, to)

  proof low_levels(@block_count)
  proof path_of(first_block)
  proof path_of(tile_blocks)
  first = ancestor(first_block, level)
  sums = @flat_part(first_block, level)
  for index in 0..sums.size / sum_size {
    invariant ends_before(entries, from + index)
      and @is_listed(first_block, zero_sums, entries, from + index)

    sum = sums.load_le64(sum_size * index)
    prove place_of(level, first + index) == from + index
      and tile_above(level, first + index) == first_block / tile_blocks
    if sum != zero_sums[level] { add_entry(edit entries, first_positions[level] + index, sum) }
  }

  proof listed_past_end(self, first_block, zero_sums, entries, from + sums.size / sum_size, to)
}
