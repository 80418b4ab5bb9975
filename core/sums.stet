// The tree itself, which knows nothing of files. Level 0 has a sum for each block, and each node on
// a higher level has the sum of up to 16 children. The top level has one node, and is at least 1.

import ./checksum
import ./marks { Marks }

part differences, levels, packing, tiles

const fan_out_bits = 4
const fan_out = 1 << fan_out_bits
const sum_size = 8
const max_level = 14  // This is enough for any Size.

pub type Level = Int where 0 <= it <= max_level

// A node of the tree. It covers 16^level blocks, from block index * 16^level on.
pub data Node { level: Level, index: Size }

Node is Shown {
  fn text(self) -> Text { "node {@index} on level {@level}" }
}

pub type Sums {
  pub readonly block_count: Size,

  // The sums, level after level from the bottom, and then the tiles' entries. They're bytes so that
  // siblings can be hashed where they lie. Each level may be followed by room to grow.
  bytes: List<u8>,
  starts: Starts,
  upper_room: Size,  // How many blocks the levels from `tile_level` up have room for.

  // The blocks from `flat_count` on are in tiles. If there are any, it's a multiple of a tile's
  // blocks, and isn't 0.
  flat_count: Size,
  tiles: List<Tile> = [],
  entry_count: Size = 0,
  zero_sums: ZeroSums = [0; tile_level + 1],  // These are set only if there are tiles.

  // For each level that has had any, the nodes that wait for a refresh. A stale node's parent is
  // stale too. A node that's been cut off keeps its mark until the refresh.
  stale: List<Marks> = [],
}

fn top_level(block_count: Size) -> Level {
  max(1, u64(max(block_count, 1) - 1).bit_width().ceil_div(fan_out_bits))
}

fn ancestor(block: Size, level: Level) -> Size { block >> (fan_out_bits * level) }

// How many sums a level has.
fn width(block_count: Size, level: Level) -> Size {
  if level == 0 { return block_count }
  if level > top_level(block_count) { return 0 }
  ancestor(max(block_count, 1) - 1, level) + 1
}

pub fn Sums.new() -> Sums {
  Sums.of_levels(checksum.node_sum(1, []).le_bytes().list(), 0, 0)
}

// `bytes` starts with flat levels that have no room to grow.
fn Sums.of_levels(take bytes: List<u8>, flat_count: Size, block_count: Size) -> Sums {
  starts = layout(flat_count, block_count)
  Sums { block_count, bytes, starts, upper_room: block_count, flat_count }
}

fn Sums.top(self) -> Node { Node { level: top_level(@block_count), index: 0 } }

// Returns the range of a node's children on the level below.
fn Sums.children(self, node: Node) -> (Size, Size) {
  first = node.index * fan_out
  (first, min(first + fan_out, width(@block_count, node.level - 1)))
}

inline fn Sums.is_stale(self, node: Node) -> Bool {
  node.level < @stale.size and @stale[node.level].has(node.index)
}

inline fn Sums.is_damaged(self, node: Node) -> Bool {
  // A low node is seldom stale, and its mark is seldom in the cache, so that's looked at last.
  if node.level < tile_level {
    return @sum(node) != @sum_of_children(node) and not @is_stale(node)
  }

  not @is_stale(node) and @sum(node) != @sum_of_children(node)
}

pub fn Sums.needs_refresh(self) -> Bool { @stale.size > 1 and not @stale[1].is_empty() }

pub fn Sums.top_sum(self) -> u64 {
  require not @needs_refresh()

  @sum(@top())
}

pub fn Sums.block_sum(self, block: Size) -> u64 {
  require block < @block_count

  @sum(Node { level: 0, index: block })
}

// Returns the sum of a whole block of zeros, if this block is in a tile, and so is likely to be
// one.
pub inline fn Sums.likely_zero_sum(self, block: Size) -> u64? {
  if block < @flat_count { none } else { @zero_sums[0] }
}

// Whether the blocks first..end share a path that's marked already, so that there's nothing on it
// to check, or to mark.
pub inline fn Sums.is_path_stale(self, first: Size, end: Size) -> Bool {
  require first < end

  index = ancestor(first, 1)
  index == ancestor(end - 1, 1) and @is_stale(Node { level: 1, index })
}

// Starts to load the lower part of a block's path into the cache. The rest is usually there.
pub inline fn Sums.prefetch_path(self, block: Size) {
  require block < @block_count

  if block < @flat_count {
    for level in 0..tile_level { @prefetch_group(level, ancestor(block, level)) }
  } else {
    for level in tile_level..tile_level + 2 { @prefetch_group(level, ancestor(block, level)) }
    @tiles.prefetch(@tile_number(Node { level: 0, index: block }))
  }
}

// Returns the lowest node above the blocks first..end that disagrees with its children.
pub fn Sums.damage_above(self, first: Size, end: Size) -> Node? {
  require first < end <= @block_count

  for level in 1..=top_level(@block_count) {
    for index in ancestor(first, level)..=ancestor(end - 1, level) {
      node = Node { level, index }
      if @is_damaged(node) { return node }
    }
  }

  none
}

// Sets the sums of the blocks first..end, and marks their paths. Ask `damage_above` first: once a
// node is stale, the next refresh takes all of its children on trust.
pub fn Sums.set_blocks(edit self, first: Size, end: Size, sum_of: fn(Size) -> u64) {
  require first < end <= @block_count

  if end > @flat_count { @flatten_if_dense(more: end - max(first, @flat_count)) }
  if end <= @flat_count {
    @set_flat_sums(0, first, end, sum_of)
  } else {
    for block in first..end { @set_sum(Node { level: 0, index: block }, sum_of(block)) }
  }

  if not @is_path_stale(first, end) { @mark_paths(first, end) }
}

// Sets the sum of a block whose path is marked already.
pub inline fn Sums.set_stale_block(edit self, block: Size, sum: u64) {
  require block < @block_count, @is_path_stale(block, block + 1)

  @set_sum(Node { level: 0, index: block }, sum)
}

// Marks every node, apart from those in tiles that can only have the sum of zeros.
pub fn Sums.mark_all(edit self) {
  end = max(@block_count, 1)
  @mark_paths(0, max(@flat_count, 1))
  @mark_paths(0, end, tile_level)
  @mark_paths(end - 1, end)

  var blocks = List<Size>()
  for number in 0..@tiles.size {
    blocks.clear()
    @each_entry(number, (node, _) => blocks.push(node.index << (fan_out_bits * node.level)))
    for block in blocks { @mark_paths(block, block + 1) }
  }
}

fn Sums.mark_paths(edit self, first: Size, end: Size, lowest: Level = 1) {
  top = top_level(@block_count)
  while @stale.size <= top { @stale.push(Marks.new()) }
  for level in lowest..=top {
    for index in ancestor(first, level)..=ancestor(end - 1, level) { @stale[level].add(index) }
  }
}

// Recomputes each stale node once, and no others.
pub fn Sums.refresh(edit self) {
  claim terminates

  for level in 1..@stale.size {
    if @stale[level].is_empty() { break }

    var marks = replace(edit @stale[level], Marks.new())
    end = width(@block_count, level)
    marks.drain(index => {
      node = Node { level, index }
      if index < end { @set_sum(node, @sum_of_children(node)) }
    })

    @stale[level] = marks
  }
}

// Adds or drops blocks at the end. Either can lead to marks on the path of the last block that's
// kept, so ask `damage_above` about it first. The caller has to set the sums of new blocks.
pub fn Sums.resize(edit self, block_count: Size) {
  if block_count == @block_count { return }

  was_cut = block_count < @block_count
  @set_counts(
    if @tiles.is_empty() { block_count } else { min(@flat_count, block_count) },
    block_count,
  )
  if was_cut {
    // A tree with no blocks still has the node above block 0.
    end = max(block_count, 1)
    @mark_paths(end - 1, end)
    @flatten_if_dense()
  }
}

// Adds blocks of zeros, which each have the sum `zero_sum`, until there are `block_count`. As with
// `resize`, ask `damage_above` about the last block first.
pub fn Sums.add_zeros(edit self, block_count: Size, zero_sum: u64) {
  require block_count > @block_count

  if @tiles.is_empty() {
    // Tiles start at the next boundary, if the zeros will fill at least one.
    boundary = max(@block_count, 1).round_up(tile_blocks)
    (first, end) =
      (@block_count, if block_count < boundary + tile_blocks { block_count } else { boundary })
    @resize(end)
    if first < end { @set_blocks(first, end, _ => zero_sum) }
    if end == block_count { return }

    @zero_sums = zero_sums_above(zero_sum)
  }

  // A full node in a tile has the right sum already, if all of its blocks are new.
  first = @block_count
  @set_counts(@flat_count, block_count)
  @mark_paths(first, first + 1)
  @mark_paths(block_count - 1, block_count)
  @mark_paths(first, block_count, tile_level)
}
