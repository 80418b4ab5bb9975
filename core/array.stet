// The array that has a tree's sums, and what its bytes stand for. levels.stet and the files on
// tiles are proved to keep it valid and to change just the sums that they're asked to, so the rest
// of the package is proved in terms of `at` alone.

part of sums

const sum_size = 8

type Array {
  block_count: Size,

  // The sums, level after level from the bottom, and then the tiles' entries. They're bytes so that
  // siblings can be hashed where they lie. Each level may be followed by room to grow.
  bytes: List<u8>,
  starts: Starts,
  upper_room: Size,  // How many blocks the levels from `tile_level` up have room for.

  // The blocks from `flat_count` on are in tiles.
  flat_count: Size,
  tiles: List<Tile> = [],
  entry_count: Size = 0,
  zero_sums: ZeroSums = [0; tile_level + 1],  // These are set only if there are tiles.
}

// The sum of a node.
spec fn Array.at(self, level: Int, index: Int) -> u64 {
  opaque

  if not 0 <= level < tile_level or index < @flat_nodes(level) { return @slot(level, index) }
  stored(@tile(@tile_of(level, index)), place_of(level, index)) else @zero_sums[level]
}

// The sum that a node's children give.
spec fn Array.due(self, level: Int, index: Int) -> u64 {
  opaque

  hash(level, @child_sums(level, index))
}

spec fn Array.child_sums(self, level: Int, index: Int) -> [u64] {
  range_list(0, @child_count(level, index)).map(child => @at(level - 1, fan_out * index + child))
}

spec fn hash(level: Int, sums: [u64]) -> u64 {
  opaque

  if 0 <= level <= max_level and sums.size <= fan_out {
    checksum.node_sum(level, bytes_of(sums))
  } else {
    0
  }
}

spec fn bytes_of(words: [u64]) -> [u8] {
  opaque

  claim result.size == 8 * words.size

  range_list(0, 8 * words.size).map(at => byte_of(words[at / 8], at % 8))
}

// Each node that both arrays have has the same sum in both.
spec fn Array.keeps_sums_of(self, other: Array) -> Bool {
  every level in 0..=max_level {
    every index in 0..nodes_on(@block_count, level) {
      if other.has(level, index) { @at(level, index) == other.at(level, index) }
    }
  }
}

spec fn Array.is_valid(self) -> Bool {
  opaque

  @is_laid_out() and @are_tiles_ordered() and @do_tiles_fit() and @are_tiles_trimmed()
}

// Every level and tile is inside `bytes`, and no two of them overlap.
spec fn Array.is_laid_out(self) -> Bool { @are_levels_laid_out() and @are_tiles_laid_out() }

spec fn Array.are_levels_laid_out(self) -> Bool {
  is_layout(@starts, @starts[1] / sum_size, @upper_room)
    and @flat_count <= @starts[1] / sum_size
    and @flat_count <= @block_count <= @upper_room
    and @starts[level_count] <= @bytes.size
}

spec fn Array.are_tiles_laid_out(self) -> Bool {
  (@bytes.size - @starts[level_count]) % entry_size == 0
    and are_packed(@tiles, (@bytes.size - @starts[level_count]) / entry_size)
    and @entry_count == @tiles.sum(tile => tile.count())
}

spec fn Array.are_tiles_ordered(self) -> Bool {
  every number in 0..@tiles.size { is_ordered(@tile(number)) }
}

// There's a tile for every 4,096 blocks that aren't flat. Those start at a boundary, and not at 0.
spec fn Array.do_tiles_fit(self) -> Bool {
  @tiles.size == (@block_count - @flat_count + tile_blocks - 1) / tile_blocks
    and (@tiles.is_empty()
      or (@flat_count > 0 and @flat_count % tile_blocks == 0 and are_zero_sums(@zero_sums)))
}

// No entry is for a node past the end of the tree, so a node that's added has the sum of zeros.
spec fn Array.are_tiles_trimmed(self) -> Bool {
  every number in 0..@tiles.size { stays_within(@tile(number), @blocks_from(number)) }
}

spec fn Array.blocks_from(self, number: Int) -> Int {
  @block_count - @flat_count - tile_blocks * number
}

// How many of a level's sums are flat.
spec fn Array.flat_nodes(self, level: Int) -> Int { flat_nodes(@flat_count, @block_count, level) }

spec fn flat_nodes(flat_count: Int, block_count: Int, level: Int) -> Int {
  nodes_on(if level < tile_level { flat_count } else { block_count }, level)
}

// What a flat level has at an index.
spec fn Array.slot(self, level: Int, index: Int) -> u64 {
  opaque

  if 0 <= level <= max_level { word_at(@bytes, @starts[level] + sum_size * index) } else { 0 }
}

// A tile's entries.
spec fn Array.tile(self, number: Int) -> [u8] {
  opaque

  tile = @tiles.get(number) else return []
  span(@bytes, @starts[level_count] + entry_size * tile.start(), entry_size * tile.count())
}

spec fn word_at(bytes: [u8], at: Int) -> u64 {
  if 0 <= at and at + 8 <= bytes.size { bytes.load_le64(at) } else { 0 }
}

spec fn span(bytes: [u8], at: Int, size: Int) -> [u8] {
  if 0 <= at and 0 <= size and at + size <= bytes.size { bytes[at..at + size] } else { [] }
}

// These say what a helper leaves alone.

spec fn Array.has_shape_of(self, other: Array) -> Bool {
  @block_count == other.block_count
    and @flat_count == other.flat_count
    and @tiles.size == other.tiles.size
    and @zero_sums == other.zero_sums
}

spec fn Array.has_levels_of(self, other: Array) -> Bool {
  @starts == other.starts
    and @upper_room == other.upper_room
    and span(@bytes, 0, @starts[level_count]) == span(other.bytes, 0, @starts[level_count])
}

spec fn Array.has_slots_of(self, other: Array) -> Bool {
  every level in 0..=max_level {
    every index in 0..other.flat_nodes(level) { @slot(level, index) == other.slot(level, index) }
  }
}

spec fn Array.has_tiles_of(self, other: Array) -> Bool { @has_other_tiles_of(other, -1) }

spec fn Array.has_other_tiles_of(self, other: Array, changed: Int) -> Bool {
  every number in 0..@tiles.size { number == changed or @tile(number) == other.tile(number) }
}
