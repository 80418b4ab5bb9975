// The tree itself, which knows nothing of files. Each node on level 0 has the sum of a block, and
// each of the others has the sum of its children, unless it waits for a refresh.

import ./checksum
import ./marks { Marks }

part array, differences, entries, levels, packing, shape, tiles
part proofs/entries, proofs/levels, proofs/shape, proofs/tiles

pub type Sums {
  array: Array,

  // For each level that has had any, the nodes that wait for a refresh. A stale node's parent is
  // stale too. A node that's been cut off keeps its mark until the refresh.
  stale: List<Marks> = [],
}

pub fn Sums.new() -> Sums {
  Sums { array: Array.of_levels(checksum.node_sum(1, []).le_bytes().list(), 0, 0) }
}

pub fn Sums.block_count(self) -> Size { @array.block_count }

pub fn Sums.shrink_to_fit(edit self) { @array.shrink_to_fit() }

inline fn Sums.is_stale(self, node: Node) -> Bool {
  node.level < @stale.size and @stale[node.level].has(node.index)
}

inline fn Sums.is_damaged(self, node: Node) -> Bool {
  // A low node is seldom stale, and its mark is seldom in the cache, so that's looked at last.
  if node.level < tile_level {
    return @array.sum(node) != @array.sum_of_children(node) and not @is_stale(node)
  }

  not @is_stale(node) and @array.sum(node) != @array.sum_of_children(node)
}

pub fn Sums.needs_refresh(self) -> Bool { @stale.size > 1 and not @stale[1].is_empty() }

pub fn Sums.top_sum(self) -> u64 {
  require not @needs_refresh()

  @array.sum(@array.top())
}

pub fn Sums.block_sum(self, block: Size) -> u64 {
  require block < @block_count()

  @array.sum(Node { level: 0, index: block })
}

// Returns the sum of a whole block of zeros, if this block is in a tile, and so is likely to be
// one.
pub inline fn Sums.likely_zero_sum(self, block: Size) -> u64? {
  if block < @array.flat_count { none } else { @array.zero_sums[0] }
}

// Whether the blocks first..end share a path that's marked already, so that there's nothing on it
// to check, or to mark.
pub inline fn Sums.is_path_stale(self, first: Size, end: Size) -> Bool {
  require first < end

  index = ancestor(first, 1)
  index == ancestor(end - 1, 1) and @is_stale(Node { level: 1, index })
}

// Starts to load the lower part of a block's path into the cache. The rest is usually there.
pub inline fn Sums.prefetch_path(self, block: Size) {
  require block < @block_count()

  if block < @array.flat_count {
    for level in 0..tile_level { @array.prefetch_group(level, ancestor(block, level)) }
  } else {
    for level in tile_level..tile_level + 2 { @array.prefetch_group(level, ancestor(block, level)) }
    @array.tiles.prefetch(@array.tile_number(Node { level: 0, index: block }))
  }
}

// Starts to load the first entries of a block's tile, if it's in one. Call it a while after
// `prefetch_path`, which loads where those are.
pub inline fn Sums.prefetch_entries(self, block: Size) {
  require block < @block_count()

  @array.prefetch_entries(block)
}

// Returns the lowest node above the blocks first..end that disagrees with its children.
pub fn Sums.damage_above(self, first: Size, end: Size) -> Node? {
  require first < end <= @block_count()

  for level in 1..=top_level(@block_count()) {
    for index in ancestor(first, level)..=ancestor(end - 1, level) {
      node = Node { level, index }
      if @is_damaged(node) { return node }
    }
  }

  none
}

// Sets the sums of the blocks first..end, adds any that are new, and marks their paths. Ask
// `damage_above` first, about the last block too if any are new: once a node is stale, the next
// refresh takes all of its children on trust.
pub fn Sums.set_blocks(edit self, first: Size, end: Size, sum_of: fn(Size) -> u64) {
  require first < end, first <= @block_count()

  if end > @block_count() { @array.resize(end) }
  if end > @array.flat_count {
    @array.flatten_if_dense(more: end - max(first, @array.flat_count))
  }

  if end <= @array.flat_count {
    @array.set_flat_sums(0, first, end, sum_of)
  } else {
    for block in first..end {
      @array.set_sum(Node { level: 0, index: block }, sum_of(block))
    }
  }

  if not @is_path_stale(first, end) { @mark_paths(first, end) }
}

// Sets the sum of a block whose path is marked already.
pub inline fn Sums.set_stale_block(edit self, block: Size, sum: u64) {
  require block < @block_count(), @is_path_stale(block, block + 1)

  @array.set_sum(Node { level: 0, index: block }, sum)
}

// Marks every node, apart from those in tiles that can only have the sum of zeros.
pub fn Sums.mark_all(edit self) {
  end = max(@block_count(), 1)
  @mark_paths(0, max(@array.flat_count, 1))
  @mark_paths(0, end, tile_level)
  @mark_paths(end - 1, end)

  for number in 0..@array.tiles.size {
    for index in 0..@array.tiles[number].count() {
      block = @array.entry(number, index).0.first_block()
      @mark_paths(block, block + 1)
    }
  }
}

fn Sums.mark_paths(edit self, first: Size, end: Size, lowest: Level = 1) {
  top = top_level(@block_count())
  while @stale.size <= top { @stale.push(Marks.new()) }
  for level in lowest..=top {
    for index in ancestor(first, level)..=ancestor(end - 1, level) { @stale[level].add(index) }
  }
}

// Recomputes each stale node once, and no others.
pub fn Sums.refresh(edit self) {
  claim terminates

  for level in 1..@stale.size {
    if @stale[level].is_empty() { break }

    end = width(@block_count(), level)
    while @stale[level].pop() is some(index) {
      decreases @stale[level].weight()

      node = Node { level, index }
      if index < end { @array.set_sum(node, @array.sum_of_children(node)) }
    }
  }
}

// Drops blocks at the end. That marks the path of the last block that's kept, so ask `damage_above`
// about it first.
pub fn Sums.truncate(edit self, block_count: Size) {
  require block_count <= @block_count()

  if block_count == @block_count() { return }
  @array.resize(block_count)

  // A tree with no blocks still has the node above block 0.
  end = max(block_count, 1)
  @mark_paths(end - 1, end)
  @array.flatten_if_dense()
}

// Adds blocks of zeros, which each have the sum `zero_sum`, until there are `block_count`. As with
// `set_blocks`, ask `damage_above` about the last block first.
pub fn Sums.add_zeros(edit self, block_count: Size, zero_sum: u64) {
  require block_count > @block_count()

  if @array.tiles.is_empty() {
    // Tiles start at the next boundary, if the zeros will fill at least one.
    boundary = max(@block_count(), 1).round_up(tile_blocks)
    (first, end) =
      (@block_count(), if block_count < boundary + tile_blocks { block_count } else { boundary })
    if first < end { @set_blocks(first, end, _ => zero_sum) }
    if end == block_count { return }

    @array.zero_sums = zero_sums_above(zero_sum)
  }

  // A full node in a tile has the right sum already, if all of its blocks are new.
  first = @block_count()
  @array.set_counts(@array.flat_count, block_count)
  @mark_paths(first, first + 1)
  @mark_paths(block_count - 1, block_count)
  @mark_paths(first, block_count, tile_level)
}
