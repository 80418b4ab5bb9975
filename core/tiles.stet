// The sums of a part of the file that's mostly zeros, most of which needn't be stored.
//
// A tile is the part of the tree below one node on level 3: 4,096 blocks, and the nodes on levels 1
// and 2. Only those of its sums that differ from a tile of zeros' are in the array, each in an
// entry (entries.stet). The entries come after the flat levels, and each tile's are together.
//
// This finds and sets their sums. tile_space.stet makes room for the entries, and tiling.stet says
// when there are tiles.

part of sums

const tile_level = 3
const tile_blocks = 1 << (fan_out_bits * tile_level)

// Where a tile's entries start, and how many there are. A TiB has 65,536 tiles, so it's one word.
type Tile { word: Int = 0 } where word >= 0

const count_bits = 13

fn Tile.of(start: Size, count: Size) -> Tile {
  proved require start <= 1 << 48, count <= tile_positions
  claim result.start() == start and result.count() == count

  Tile { word: (start << count_bits) + count }
}

fn Tile.start(self) -> Size { @word >> count_bits }

fn Tile.count(self) -> Size { @word % (1 << count_bits) }

spec fn Tile.end(self) -> Int { @start() + @count() }

// The tiles are among the first `room` entries, and no two share one.
spec fn are_packed(tiles: [Tile], room: Int) -> Bool {
  opaque

  (every tile in tiles { tile.count() <= tile_positions and tile.end() <= room })
    and every one in 0..tiles.size { is_clear(tiles, one, tiles[one].start(), tiles[one].end()) }
}

// No tile but this one has any of the entries start..end.
spec fn is_clear(tiles: [Tile], number: Int, start: Int, end: Int) -> Bool {
  every other in 0..tiles.size {
    other == number
      or start == end
      or tiles[other].count() == 0
      or tiles[other].end() <= start
      or end <= tiles[other].start()
  }
}

// The sum of a block of zeros, and of a full node above such blocks on each of the next levels.
type ZeroSums = [u64; tile_level + 1]

spec fn are_zero_sums(sums: ZeroSums) -> Bool {
  opaque

  every level in 1..=tile_level { sums[level] == hash(level, [sums[level - 1]; fan_out]) }
}

fn zero_sums_above(block_sum: u64) -> ZeroSums {
  claim result[0] == block_sum and are_zero_sums(result)

  var sums = [block_sum; tile_level + 1]
  for level in 1..tile_level + 1 {
    children = repeated(sums[level - 1])
    proof hash_of_bytes(level, [sums[level - 1]; fan_out], children)
    sums[level] = checksum.node_sum(level, children)
  }

  sums
}

// The sums of a node's children, as `node_sum` takes them.
type Group = [u8; fan_out * sum_size]

inline fn repeated(sum: u64) -> Group {
  claim every child in 0..fan_out { result.load_le64(sum_size * child) == sum }

  var group = [u8(0); fan_out * sum_size]
  for child in 0..fan_out { group.store_le64(sum_size * child, sum) }

  group
}

// A node's place in `tiles`.
spec fn Array.tile_of(self, level: Int, index: Int) -> Int {
  tile_above(level, index) - @flat_count / tile_blocks
}

// The index of the node on level 3 that's above a lower one.
spec fn tile_above(level: Int, index: Int) -> Int {
  if level == 0 { index / tile_blocks } else if level == 1 { index / 256 } else { index / fan_out }
}

spec fn Array.is_tiled(self, level: Int, index: Int) -> Bool {
  @has(level, index) and index >= @flat_nodes(level)
}

inline fn Array.tile_number(self, node: Node) -> Size {
  proved require @is_valid(), @is_tiled(node.level, node.index)
  claim result == @tile_of(node.level, node.index) and result < @tiles.size

  ancestor(node.index, tile_level - node.level) - @flat_count / tile_blocks
}

fn Array.first_block(self, tile_number: Size) -> Size {
  proved require @blocks_from(tile_number) > 0

  @flat_count + tile_number * tile_blocks
}

inline fn Array.entry_offset(self, entry: Size) -> Int {
  proved require 0 <= @starts[level_count] <= @bytes.size

  @starts[level_count] + entry_size * entry
}

inline fn Array.entries(self, tile_number: Size) -> [u8] {
  proved require @is_laid_out(), tile_number < @tiles.size
  claim result == @tile(tile_number) and result.size == entry_size * @tiles[tile_number].count()

  tile = @tiles[tile_number]
  @bytes[@entry_offset(tile.start())..@entry_offset(tile.start() + tile.count())]
}

inline fn Array.prefetch_entries(self, block: Size) {
  proved require @is_valid(), block < @block_count

  if block < @flat_count { return }

  entries = @entries(@tile_number(Node { level: 0, index: block }))
  if entries.is_empty() { return }
  for step in [0, 64, 128] { entries.prefetch(min(step, entries.size - 1)) }
}

// Returns the node that one of a tile's entries is for, and its sum.
inline fn Array.entry(self, tile_number: Size, index: Size) -> (Node, u64) {
  proved require @is_valid(), tile_number < @tiles.size, index < @tiles[tile_number].count()
  spec node = result.0
  claim @is_tiled(node.level, node.index) and node.level < tile_level
  claim @tile_of(node.level, node.index) == tile_number
  claim place_of(node.level, node.index) == key(@tile(tile_number), index)
  claim result.1 == @at(node.level, node.index)

  proof valid_parts(self)
  entries = @entries(tile_number)
  proof entries_are_stored(entries)
  (node_at(@first_block(tile_number), position_at(entries, index)), sum_at(entries, index))
}

fn Array.tiled_sum(self, node: Node) -> u64 {
  proved require @is_valid(), @is_tiled(node.level, node.index)
  claim result == @at(node.level, node.index)

  number = @tile_number(node)
  (entries, count) = (@entries(number), @tiles[number].count())
  index = rank(entries, count, position(node))
  proof stored_at_rank(entries, place_of(node.level, node.index), index)
  if index < count and position_at(entries, index) == position(node) {
    return sum_at(entries, index)
  }

  @zero_sums[node.level]
}

// Returns the sums of `first` and its later siblings, or none if they're all those of zeros.
inline fn Array.tiled_group(self, first: Node) -> Group? {
  proved require @is_valid(), @is_tiled(first.level, first.index), first.index % fan_out == 0
  claim every child in 0..fan_out {
    @at(first.level, first.index + child)
      == if result is some(group) {
        group.load_le64(sum_size * child)
      } else {
        @zero_sums[first.level]
      }
  }

  group_at(@entries(@tile_number(first)), position(first), @zero_sums[first.level])
}

// Returns the sums at 16 positions from `start` on, or none if the tile has none of them.
inline fn group_at(entries: [u8], start: Size, zero_sum: u64) -> Group? {
  proved require is_ordered(entries), start < tile_positions
  claim every child in 0..fan_out {
    (stored(entries, start + child) else zero_sum)
      == if result is some(group) { group.load_le64(sum_size * child) } else { zero_sum }
  }

  proof keys_rise(entries)
  proof entries_are_stored(entries)
  count = entries.size / entry_size
  from = rank(entries, count, start)
  if from == count or position_at(entries, from) >= start + fan_out { return none }

  var group = repeated(zero_sum)
  for index in from..count {
    invariant every child in 0..fan_out {
      group.load_le64(sum_size * child)
        == if index == count or start + child < key(entries, index) {
          stored(entries, start + child) else zero_sum
        } else {
          zero_sum
        }
    }

    proof gaps_are_empty(entries, index + 1)
    child = position_at(entries, index) - start
    if child >= fan_out { break }
    group.store_le64(sum_size * child, sum_at(entries, index))
  }

  group
}

fn Array.set_tiled_sum(edit self, node: Node, sum: u64) {
  proved require @is_valid(), @is_tiled(node.level, node.index)
  claim @is_valid() and @has_shape_of(old self)
  claim @at(node.level, node.index) == sum
  claim @differs_only_at(old self, node.level, node.index, node.index + 1)

  number = @tile_number(node)
  count = @tiles[number].count()
  index = rank(@entries(number), count, position(node))
  spec before = @tile(number)
  if index < count and position_at(@entries(number), index) == position(node) {
    @replace_sum(number, index, sum)
    proof replaced_entry(before, @tile(number), index)
  } else {
    if sum == @zero_sums[node.level] { return }

    proof keys_spread(before)
    @insert_entry(number, index, position(node), sum)
    proof inserted_entry(before, @tile(number), index)
  }

  proof wrote_tiled_sum(old self, self, node.level, node.index, sum)
}

// Nothing has changed but one tile, and where the others lie.
spec fn Array.differs_only_in_tile(self, before: Array, number: Int) -> Bool {
  @is_laid_out()
    and @has_shape_of(before)
    and @has_levels_of(before)
    and @has_other_tiles_of(before, number)
}

inline fn Array.replace_sum(edit self, tile_number: Size, index: Size, sum: u64) {
  proved require @is_laid_out(), tile_number < @tiles.size, index < @tiles[tile_number].count()
  claim @differs_only_in_tile(old self, tile_number)
  claim is_replaced((old self).tile(tile_number), @tile(tile_number), index)
  claim value(@tile(tile_number), index) == sum

  @bytes.store_le64(@entry_offset(@tiles[tile_number].start() + index) + 2, sum)
  proof wrote_in_tile(old self, self, tile_number)
}

spec fn is_replaced(before: [u8], after: [u8], index: Int) -> Bool {
  0 <= index < before.size / entry_size
    and after.size == before.size
    and after[..entry_size * index + 2] == before[..entry_size * index + 2]
    and after[entry_size * index + entry_size..] == before[entry_size * index + entry_size..]
}

fn Array.insert_entry(edit self, tile_number: Size, index: Size, position: Size, sum: u64) {
  proved require @is_laid_out(), @are_tiles_ordered(), tile_number < @tiles.size
  proved require index <= @tiles[tile_number].count() < tile_positions, position < tile_positions
  claim @differs_only_in_tile(old self, tile_number)
  claim is_inserted((old self).tile(tile_number), @tile(tile_number), index)
  claim key(@tile(tile_number), index) == position and value(@tile(tile_number), index) == sum

  if not @can_grow(tile_number) { @make_room_in(tile_number) }

  spec roomy = self
  proof tile_is_inside(old self, tile_number)
  proof tile_is_inside(self, tile_number)
  tile = @tiles[tile_number]
  at = @entry_offset(tile.start() + index)
  @bytes.copy_items(at, at + entry_size, entry_size * (tile.count() - index))
  @bytes.store_le16(at, u16(position))
  @bytes.store_le64(at + 2, sum)
  @tiles[tile_number] = Tile.of(tile.start(), tile.count() + 1)
  @entry_count += 1
  proof wrote_in_tile(roomy, self, tile_number)
}

spec fn is_inserted(before: [u8], after: [u8], index: Int) -> Bool {
  0 <= index <= before.size / entry_size
    and after.size == before.size + entry_size
    and after[..entry_size * index] == before[..entry_size * index]
    and after[entry_size * index + entry_size..] == before[entry_size * index..]
}

// Adds or drops tiles to fit `block_count`. It drops the entries of nodes that were cut off too, so
// that those are zeros if they come back.
fn Array.fit_tiles(edit self, was_cut: Bool) {
  proved require @is_laid_out(), @are_tiles_ordered()
  proved require @flat_count == @block_count or (@flat_count > 0 and @flat_count % tile_blocks == 0)
  proved require was_cut or @are_tiles_trimmed()
  claim @was_fitted_from(old self)

  tile_count = (@block_count - @flat_count).ceil_div(tile_blocks)
  @set_tile_count(tile_count)
  spec counted = self
  if was_cut and tile_count > 0 { @trim_tile(tile_count - 1) }
  proof fitted_tiles(old self, counted, self)
}

spec fn Array.was_fitted_from(self, before: Array) -> Bool {
  @is_laid_out()
    and @are_tiles_ordered()
    and @are_tiles_trimmed()
    and @has_levels_of(before)
    and (@block_count, @flat_count) == (before.block_count, before.flat_count)
    and @zero_sums == before.zero_sums
    and @tiles.size == (@block_count - @flat_count + tile_blocks - 1) / tile_blocks
    and every number in 0..@tiles.size {
      is_trimmed_from(before.tile(number), @tile(number), @blocks_from(number))
    }
}

// Drops the last tiles, or adds empty ones.
inline fn Array.set_tile_count(edit self, tile_count: Size) {
  proved require @is_laid_out()
  claim @is_laid_out() and @tiles.size == tile_count
  claim @has_levels_of(old self) and @has_tiles_of(old self)
  claim (@block_count, @flat_count) == (old @block_count, old @flat_count)
    and @zero_sums == old @zero_sums

  for number in min(tile_count, @tiles.size)..@tiles.size {
    invariant @entry_count
      == @tiles[..min(tile_count, @tiles.size)].sum(tile => tile.count())
        + @tiles[number..].sum(tile => tile.count())

    @entry_count -= @tiles[number].count()
  }

  @tiles.truncate(tile_count)
  @tiles.grow_to(tile_count, Tile {})
  if tile_count == 0 { @bytes.truncate(@entry_offset(0)) }
  proof changed_tile_count(old self, self)
}

// Drops a tile's entries that aren't for nodes of the tree.
fn Array.trim_tile(edit self, tile_number: Size) {
  proved require @is_laid_out(), tile_number < @tiles.size, is_ordered(@tile(tile_number))
  proved require @flat_count > 0, @flat_count % tile_blocks == 0, @blocks_from(tile_number) > 0
  claim @differs_only_in_tile(old self, tile_number) and is_ordered(@tile(tile_number))
  claim is_trimmed_from((old self).tile(tile_number), @tile(tile_number), @blocks_from(tile_number))

  kept = trimmed(@entries(tile_number), @block_count - @first_block(tile_number))
  @replace_entries(tile_number, kept)
}

// Gives a tile other entries, of which there are no more than it has.
fn Array.replace_entries(edit self, tile_number: Size, entries: [u8]) {
  proved require @is_laid_out(), tile_number < @tiles.size
  proved require entries.size % entry_size == 0,
    entries.size <= entry_size * @tiles[tile_number].count()
  claim @differs_only_in_tile(old self, tile_number) and @tile(tile_number) == entries

  proof tile_is_inside(self, tile_number)
  tile = @tiles[tile_number]
  edit place = @bytes[@entry_offset(tile.start())..@entry_offset(tile.start() + tile.count())]
  place[..entries.size].copy_from(entries)
  place[entries.size..].fill(0xff)
  @tiles[tile_number] = Tile.of(tile.start(), entries.size / entry_size)
  @entry_count -= tile.count() - entries.size / entry_size
}
