// The tree itself, which knows nothing of files. Level 0 has a sum for each block, and each node on
// a higher level has the sum of up to 16 children. The top level has one node, and is at least 1.

import bitset { BitSet }
import ./checksum

const fan_out_bits = 4
const fan_out = 1 << fan_out_bits
const sum_size = 8
const max_level = 14  // This is enough for any Size.

pub type Level = Int where 0 <= it <= max_level

// A node of the tree. It covers 16^level blocks, from block index * 16^level on.
pub data Node { level: Level, index: Size }

pub type Sums {
  pub readonly block_count: Size,

  // Every sum, level after level from the bottom. They're bytes so that siblings can be hashed
  // where they lie.
  bytes: List<u8>,
  starts: Starts,

  // For each level, the nodes that wait for a refresh. A stale node's parent is stale too.
  stale: List<BitSet>,
}

// Where each level starts in the array, and last, where the array ends.
type Starts = [Int; max_level + 2]

fn top_level(block_count: Size) -> Level {
  max(1, u64(max(block_count, 1) - 1).bit_width().ceil_div(fan_out_bits))
}

fn ancestor(block: Size, level: Level) -> Size { block >> (fan_out_bits * level) }

// How many sums a level has.
fn width(block_count: Size, level: Level) -> Size {
  if level == 0 { return block_count }
  if level > top_level(block_count) { return 0 }
  ancestor(max(block_count, 1) - 1, level) + 1
}

fn layout(block_count: Size) -> Starts {
  var starts = [0; max_level + 2]
  for level in 0..=max_level {
    starts[level + 1] = starts[level] + sum_size * width(block_count, level)
  }

  starts
}

// Every node starts out stale, and the caller has to set every block's sum.
pub fn Sums.new(block_count: Size) -> Sums {
  starts = layout(block_count)
  var sums = Sums {
    block_count,
    bytes: List.filled(starts[max_level + 1], u8(0)),
    starts,
    stale: List.filled(max_level + 1, BitSet.new()),
  }

  sums.mark_paths(0, max(block_count, 1))
  sums
}

fn Sums.offset(self, level: Level, index: Size) -> Int { @starts[level] + sum_size * index }

fn Sums.sum(self, node: Node) -> u64 { @bytes.load_le64(@offset(node.level, node.index)) }

fn Sums.top(self) -> Node { Node { level: top_level(@block_count), index: 0 } }

// Returns the range of a node's children on the level below.
fn Sums.children(self, node: Node) -> (Size, Size) {
  first = node.index * fan_out
  (first, min(first + fan_out, width(@block_count, node.level - 1)))
}

fn Sums.sum_of_children(self, node: Node) -> u64 {
  (first, end) = @children(node)
  below = node.level - 1
  checksum.node_sum(node.level, @bytes[@offset(below, first)..@offset(below, end)])
}

fn Sums.is_stale(self, node: Node) -> Bool { @stale[node.level].has(node.index) }

fn Sums.is_damaged(self, node: Node) -> Bool {
  not @is_stale(node) and @sum(node) != @sum_of_children(node)
}

pub fn Sums.needs_refresh(self) -> Bool { @is_stale(@top()) }

pub fn Sums.top_sum(self) -> u64 {
  require not @needs_refresh()

  @sum(@top())
}

pub fn Sums.block_sum(self, block: Size) -> u64 {
  require block < @block_count

  @sum(Node { level: 0, index: block })
}

// Returns the lowest node above the blocks first..end that disagrees with its children.
pub fn Sums.damage_above(self, first: Size, end: Size) -> Node? {
  require first < end <= @block_count

  for level in 1..=top_level(@block_count) {
    for index in ancestor(first, level)..=ancestor(end - 1, level) {
      node = Node { level, index }
      if @is_damaged(node) { return node }
    }
  }

  none
}

// Sets the sums of the blocks first..end, and marks their paths. Ask `damage_above` first: once a
// node is stale, the next refresh takes all of its children on trust.
pub fn Sums.set_blocks(edit self, first: Size, end: Size, sum_of: fn(Size) -> u64) {
  require first < end <= @block_count

  for block in first..end { @bytes.store_le64(@offset(0, block), sum_of(block)) }
  @mark_paths(first, end)
}

fn Sums.mark_paths(edit self, first: Size, end: Size) {
  for level in 1..=top_level(@block_count) {
    for index in ancestor(first, level)..=ancestor(end - 1, level) { @stale[level].add(index) }
  }
}

// Recomputes each stale node once, and no others.
pub fn Sums.refresh(edit self) {
  if @needs_refresh() { @refresh_node(@top()) }
}

fn Sums.refresh_node(edit self, node: Node) {
  if node.level > 1 {
    (first, end) = @children(node)
    for index in first..end {
      child = Node { level: node.level - 1, index }
      if @is_stale(child) { @refresh_node(child) }
    }
  }

  @bytes.store_le64(@offset(node.level, node.index), @sum_of_children(node))
  @stale[node.level].remove(node.index)
}
