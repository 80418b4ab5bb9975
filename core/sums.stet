// The tree itself, which knows nothing of files. Level 0 has a sum for each block, and each node on
// a higher level has the sum of up to 16 children. The top level has one node, and is at least 1.

import ./checksum
import ./marks { Marks }

part differences, levels, packing

const fan_out_bits = 4
const fan_out = 1 << fan_out_bits
const sum_size = 8
const max_level = 14  // This is enough for any Size.

pub type Level = Int where 0 <= it <= max_level

// A node of the tree. It covers 16^level blocks, from block index * 16^level on.
pub data Node { level: Level, index: Size }

Node is Shown {
  fn text(self) -> Text { "node {@index} on level {@level}" }
}

pub type Sums {
  pub readonly block_count: Size,

  // Every sum, level after level from the bottom. They're bytes so that siblings can be hashed
  // where they lie. Each level may be followed by room to grow.
  bytes: List<u8>,
  starts: Starts,

  // For each level, the nodes that wait for a refresh. A stale node's parent is stale too. A node
  // that's been cut off keeps its mark until the refresh.
  stale: [Marks; max_level + 1],
}

fn top_level(block_count: Size) -> Level {
  max(1, u64(max(block_count, 1) - 1).bit_width().ceil_div(fan_out_bits))
}

fn ancestor(block: Size, level: Level) -> Size { block >> (fan_out_bits * level) }

// How many sums a level has.
fn width(block_count: Size, level: Level) -> Size {
  if level == 0 { return block_count }
  if level > top_level(block_count) { return 0 }
  ancestor(max(block_count, 1) - 1, level) + 1
}

pub fn Sums.new() -> Sums {
  Sums {
    block_count: 0,
    bytes: checksum.node_sum(1, []).le_bytes().list(),
    starts: layout(0),
    stale: [Marks.new(); max_level + 1],
  }
}

fn Sums.top(self) -> Node { Node { level: top_level(@block_count), index: 0 } }

// Returns the range of a node's children on the level below.
fn Sums.children(self, node: Node) -> (Size, Size) {
  first = node.index * fan_out
  (first, min(first + fan_out, width(@block_count, node.level - 1)))
}

fn Sums.sum_of_children(self, node: Node) -> u64 {
  (first, end) = @children(node)
  below = node.level - 1
  checksum.node_sum(node.level, @bytes[@offset(below, first)..@offset(below, end)])
}

fn Sums.is_stale(self, node: Node) -> Bool { @stale[node.level].has(node.index) }

fn Sums.is_damaged(self, node: Node) -> Bool {
  not @is_stale(node) and @sum(node) != @sum_of_children(node)
}

pub fn Sums.needs_refresh(self) -> Bool { not @stale[1].is_empty() }

pub fn Sums.top_sum(self) -> u64 {
  require not @needs_refresh()

  @sum(@top())
}

pub fn Sums.block_sum(self, block: Size) -> u64 {
  require block < @block_count

  @sum(Node { level: 0, index: block })
}

// Whether a block's whole path is marked, so that there's nothing on it to check, or to mark.
pub inline fn Sums.is_path_stale(self, block: Size) -> Bool { @stale[1].has(ancestor(block, 1)) }

// Returns the lowest node above the blocks first..end that disagrees with its children.
pub fn Sums.damage_above(self, first: Size, end: Size) -> Node? {
  require first < end <= @block_count

  for level in 1..=top_level(@block_count) {
    for index in ancestor(first, level)..=ancestor(end - 1, level) {
      node = Node { level, index }
      if @is_damaged(node) { return node }
    }
  }

  none
}

// Sets the sums of the blocks first..end, and marks their paths. Ask `damage_above` first: once a
// node is stale, the next refresh takes all of its children on trust.
pub fn Sums.set_blocks(edit self, first: Size, end: Size, sum_of: fn(Size) -> u64) {
  require first < end <= @block_count

  for block in first..end { @bytes.store_le64(@offset(0, block), sum_of(block)) }
  @mark_paths(first, end)
}

// Sets the sum of a block whose path is marked already.
pub inline fn Sums.set_stale_block(edit self, block: Size, sum: u64) {
  require block < @block_count, @is_path_stale(block)

  @bytes.store_le64(@offset(0, block), sum)
}

pub fn Sums.mark_all(edit self) { @mark_paths(0, max(@block_count, 1)) }

fn Sums.mark_paths(edit self, first: Size, end: Size) {
  for level in 1..=top_level(@block_count) {
    for index in ancestor(first, level)..=ancestor(end - 1, level) { @stale[level].add(index) }
  }
}

// Recomputes each stale node once, and no others.
pub fn Sums.refresh(edit self) {
  claim terminates

  for level in 1..=max_level {
    if @stale[level].is_empty() { break }

    var marks = replace(edit @stale[level], Marks.new())
    end = width(@block_count, level)
    marks.drain(index => {
      node = Node { level, index }
      if index < end {
        @bytes.store_le64(@offset(level, index), @sum_of_children(node))
      }
    })

    @stale[level] = marks
  }
}

// Adds or drops blocks at the end, and marks the paths that this changes. Those can include the
// path of the last block that's kept, so ask `damage_above` about it first. The caller has to set
// the sums of new blocks.
pub fn Sums.resize(edit self, block_count: Size) {
  if block_count == @block_count { return }

  before = @block_count
  if block_count > @room() { @move_levels(max(block_count, @room() + @room() / 2)) }
  @block_count = block_count
  if block_count < @room() / 4 { @shrink_to_fit() }

  // A tree with no blocks still has the node above block 0.
  end = max(block_count, 1)
  @mark_paths(min(before, end - 1), end)
}
