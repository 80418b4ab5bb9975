// The sums that follow a long run of zeros, most of which needn't be stored.
//
// A tile is the part of the tree below one node on level 3: 4,096 blocks, and the nodes on levels 1
// and 2. Only those of its sums that differ from a tile of zeros' are in the array. Each is an
// entry of 10 bytes, which has its position in the tile and then the sum. The entries come after
// the flat levels, and each tile's are together, in order of position.

part of sums

const tile_level = 3
const tile_blocks = 1 << (fan_out_bits * tile_level)

// Level 2 comes first in a tile and level 0 last, so that an appended block moves no entries.
const first_positions = [16 + 256, 16, 0]
const tile_positions = 16 + 256 + tile_blocks

const entry_size = 2 + sum_size
const free_position = 0xffff  // The tile before an entry with this position may grow into it.

// Where a tile's entries start, and how many there are. A TiB has 65,536 tiles, so it's one word.
type Tile { word: Size = 0 }

const count_bits = 13

fn Tile.of(start: Size, count: Size) -> Tile {
  require count <= tile_positions

  Tile { word: (start << count_bits) + count }
}

fn Tile.start(self) -> Size { @word >> count_bits }

fn Tile.count(self) -> Size { @word % (1 << count_bits) }

// The sum of a block of zeros, and of a full node above such blocks on each of the next levels.
type ZeroSums = [u64; tile_level + 1]

fn zero_sums_above(block_sum: u64) -> ZeroSums {
  var sums = [block_sum; tile_level + 1]
  for level in 1..=tile_level {
    sums[level] = checksum.node_sum(level, repeated(sums[level - 1]))
  }

  sums
}

// The sums of a node's children, as `node_sum` takes them.
type Group = [u8; fan_out * sum_size]

inline fn repeated(sum: u64) -> Group {
  var group = [u8(0); fan_out * sum_size]
  for child in 0..fan_out { group.store_le64(sum_size * child, sum) }
  group
}

inline fn position(node: Node) -> Size {
  first_positions[node.level] + (node.index & (ancestor(tile_blocks, node.level) - 1))
}

// Returns the node at a position in the tile that starts at `first_block`.
fn node_at(first_block: Size, position: Size) -> Node {
  level = Int(position < first_positions[0]) + Int(position < first_positions[1])
  Node { level, index: ancestor(first_block, level) + position - first_positions[level] }
}

inline fn position_at(entries: [u8], index: Int) -> Size { entries.load_le16(entry_size * index) }

inline fn sum_at(entries: [u8], index: Int) -> u64 { entries.load_le64(entry_size * index + 2) }

// Returns how many of a tile's entries come before a position.
inline fn rank(entries: [u8], count: Size, position: Size) -> Size {
  // Appends work on the last entry.
  if count == 0 or position_at(entries, count - 1) < position { return count }
  if position_at(entries, count - 1) == position { return count - 1 }

  // No two entries have one position, so the fuller the tile is, the less there is to search.
  var low = max(0, position - (tile_positions - count)), span = min(count - 1, position) - low + 1
  while span > 1 {
    decreases span

    half = span / 2
    low += half * Int(position_at(entries, low + half - 1) < position)
    span -= half
  }

  low
}

// Returns a node's place in `tiles`.
inline fn Array.tile_number(self, node: Node) -> Size {
  ancestor(node.index, tile_level - node.level) - @flat_count / tile_blocks
}

fn Array.first_block(self, tile_number: Size) -> Size { @flat_count + tile_number * tile_blocks }

inline fn Array.entry_offset(self, entry: Size) -> Int {
  @starts[max_level + 1] + entry_size * entry
}

inline fn Array.entries(self, tile: Tile) -> [u8] {
  @bytes[@entry_offset(tile.start())..@entry_offset(tile.start() + tile.count())]
}

inline fn Array.prefetch_entries(self, block: Size) {
  if block < @flat_count { return }

  entries = @entries(@tiles[@tile_number(Node { level: 0, index: block })])
  if entries.is_empty() { return }
  for step in [0, 64, 128] { entries.prefetch(min(step, entries.size - 1)) }
}

fn Array.each_entry(self, tile_number: Size, visit: fn(Node, u64)) {
  tile = @tiles[tile_number]
  entries = @entries(tile)
  for index in 0..tile.count() {
    visit(node_at(@first_block(tile_number), position_at(entries, index)), sum_at(entries, index))
  }
}

fn Array.tiled_sum(self, node: Node) -> u64 {
  tile = @tiles[@tile_number(node)]
  entries = @entries(tile)
  index = rank(entries, tile.count(), position(node))
  if index < tile.count() and position_at(entries, index) == position(node) {
    return sum_at(entries, index)
  }

  @zero_sums[node.level]
}

// Returns the sums of `first` and its later siblings, or none if they're all those of zeros.
inline fn Array.tiled_group(self, first: Node) -> Group? {
  tile = @tiles[@tile_number(first)]
  entries = @entries(tile)
  start = position(first)
  from = rank(entries, tile.count(), start)
  if from == tile.count() or position_at(entries, from) >= start + fan_out { return none }

  var group = repeated(@zero_sums[first.level])
  for index in from..tile.count() {
    child = position_at(entries, index) - start
    if child >= fan_out { break }
    group.store_le64(sum_size * child, sum_at(entries, index))
  }

  group
}

fn Array.set_tiled_sum(edit self, node: Node, sum: u64) {
  number = @tile_number(node)
  count = @tiles[number].count()
  index = rank(@entries(@tiles[number]), count, position(node))
  if index == count or position_at(@entries(@tiles[number]), index) != position(node) {
    if sum == @zero_sums[node.level] { return }
    @insert_entry(number, index, position(node))
  }

  @bytes.store_le64(@entry_offset(@tiles[number].start() + index) + 2, sum)
}

fn Array.insert_entry(edit self, tile_number: Size, index: Size, position: Size) {
  if not @can_grow(@tiles[tile_number]) { @make_room_in(tile_number) }

  tile = @tiles[tile_number]
  at = @entry_offset(tile.start() + index)
  @bytes.copy_items(at, at + entry_size, entry_size * (tile.count() - index))
  @bytes.store_le16(at, u16(position))
  @tiles[tile_number] = Tile.of(tile.start(), tile.count() + 1)
  @entry_count += 1
}

fn Array.can_grow(self, tile: Tile) -> Bool {
  tile.count() > 0 and @bytes.le16(@entry_offset(tile.start() + tile.count())) == free_position
}

// How many entries the array has, with the free ones.
fn Array.entry_room(self) -> Size { (@bytes.size - @entry_offset(0)) / entry_size }

// A tile gets free entries in proportion to its size, so that it seldom has to move.
fn spare_entries(count: Size) -> Size { count / 8 }

// This many more let a small tile take a write and the nodes above it without moving again.
const extra_entries = 4

// Moves a tile to the end of the array, unless it's there already, and puts free entries after it.
fn Array.make_room_in(edit self, tile_number: Size) {
  // Closing the gaps visits every tile and entry, so it waits until enough are free to pay for
  // that.
  if @entry_room() - @entry_count > (@entry_count + @tiles.size) / 3 + tile_positions {
    @close_gaps()
  }

  tile = @tiles[tile_number]
  if tile.start() + tile.count() != @entry_room() {
    (from, to, size) = (@entry_offset(tile.start()), @bytes.size, entry_size * tile.count())
    @tiles[tile_number] = Tile.of(@entry_room(), tile.count())
    @bytes.grow_by(size, 0)
    @bytes.copy_items(from, to, size)
    @bytes[from..from + size].fill(0xff)
  }

  @bytes.grow_by(entry_size * (spare_entries(tile.count()) + extra_entries), 0xff)
}

fn Array.close_gaps(edit self) {
  var entries = List<u8>()
  entries.reserve_exact(entry_size * (@entry_count + spare_entries(@entry_count)))
  for number in 0..@tiles.size {
    tile = @tiles[number]
    start = if tile.count() == 0 { 0 } else { entries.size / entry_size }
    entries.extend(@entries(tile))
    entries.grow_by(entry_size * spare_entries(tile.count()), 0xff)
    @tiles[number] = Tile.of(start, tile.count())
  }

  @bytes.truncate(@entry_offset(0))
  @bytes.extend(entries)
}

// Adds or drops tiles to fit `block_count`. It drops the entries of nodes that were cut off too, so
// that those are zeros if they come back.
fn Array.fit_tiles(edit self, was_cut: Bool) {
  tile_count = (@block_count - @flat_count).ceil_div(tile_blocks)
  for number in tile_count..@tiles.size { @entry_count -= @tiles[number].count() }
  @tiles.truncate(tile_count)
  @tiles.grow_to(tile_count, Tile {})
  if tile_count == 0 { return @bytes.truncate(@entry_offset(0)) }

  if was_cut { @trim_tile(tile_count - 1) }
}

// Drops a tile's entries that aren't for nodes of the tree.
fn Array.trim_tile(edit self, tile_number: Size) {
  var kept = List<u8>()
  for entry in @entries(@tiles[tile_number]).chunks(entry_size) {
    node = node_at(@first_block(tile_number), position_at(entry, 0))
    if node.index < width(@block_count, node.level) { kept.extend(entry) }
  }

  @replace_entries(tile_number, kept)
}

// Gives a tile other entries, of which there are no more than it has.
fn Array.replace_entries(edit self, tile_number: Size, entries: [u8]) {
  tile = @tiles[tile_number]
  edit place = @bytes[@entry_offset(tile.start())..@entry_offset(tile.start() + tile.count())]
  place[..entries.size].copy_from(entries)
  place[entries.size..].fill(0xff)
  @tiles[tile_number] = Tile.of(tile.start(), entries.size / entry_size)
  @entry_count -= tile.count() - entries.size / entry_size
}

// Flat levels are faster to change, so tiles are kept only while they're this many times smaller.
const least_saving = 8

// Moves the tiles' sums to the flat levels, if they'd be too large with `more` entries.
inline fn Array.flatten_if_dense(edit self, more: Size = 0) {
  if @tiles.is_empty() { return }

  tiled_size = entry_size * (@entry_count + more)
  if tiled_size > sum_size * (@block_count - @flat_count) / least_saving { @flatten() }
}

fn Array.flatten(edit self) {
  @make_room(@block_count, @block_count)
  for level in 0..tile_level {
    sum = @zero_sums[level]
    @set_flat_sums(level, @flat_width(level), width(@block_count, level), _ => sum)
  }

  for number, tile in @tiles.take() {
    for index in 0..tile.count() {
      node = node_at(@first_block(number), position_at(@entries(tile), index))
      @bytes.store_le64(@offset(node.level, node.index), sum_at(@entries(tile), index))
    }
  }

  @bytes.truncate(@entry_offset(0))
  (@flat_count, @entry_count) = (@block_count, 0)
}
