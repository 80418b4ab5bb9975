// Which nodes a tree has. Level 0 has one for each block, and each node on a higher level has up to
// 16 children. The top level has one node, and is at least 1.

part of sums

const fan_out_bits = 4
const fan_out = 1 << fan_out_bits
const max_blocks = 1 << 56  // This is the largest Size.
const max_level = 14        // This is enough for that many.
const level_count = max_level + 1

pub type Level = Int where 0 <= it <= max_level

// A node of the tree. It covers 16^level blocks, from block index * 16^level on.
pub data Node { level: Level, index: Size }

Node is Shown {
  fn text(self) -> Text { "node {@index} on level {@level}" }
}

// The index of the node on a level that's above a block.
pub spec fn above(block: Int, level: Int) -> Int {
  opaque

  decreases level
  claim if block >= 0 { 0 <= result <= block }

  if level <= 0 { block } else { above(block, level - 1) / fan_out }
}

// The node is above one of the blocks first..end.
pub spec fn is_over(first: Int, end: Int, level: Int, index: Int) -> Bool {
  above(first, level) <= index <= above(end - 1, level)
}

// The top level of a tree of `count` blocks.
pub spec fn height(count: Int) -> Int {
  opaque

  claim 1 <= result <= max_level

  range_list(1, max_level).first_where(level => above(max(count, 1) - 1, level) == 0) else max_level
}

// How many nodes a level has. A tree with no blocks still has the node above block 0.
pub spec fn nodes_on(count: Int, level: Int) -> Int {
  opaque

  claim if count >= 0 { 0 <= result <= max(count, 1) }
  claim if level == 0 { result == count }

  if level == 0 { return count }
  if 0 < level <= height(count) { above(max(count, 1) - 1, level) + 1 } else { 0 }
}

fn ancestor(block: Size, level: Level) -> Size {
  claim result == above(block, level)

  proof above_is_shift(block, level)
  block >> (fan_out_bits * level)
}

fn top_level(block_count: Size) -> Level {
  claim result == height(block_count)

  proof height_counts_bits(block_count)
  max(1, u64(max(block_count, 1) - 1).bit_width().ceil_div(fan_out_bits))
}

fn width(block_count: Size, level: Level) -> Size {
  claim result == nodes_on(block_count, level)

  if level == 0 { return block_count }
  if level > top_level(block_count) { return 0 }
  ancestor(max(block_count, 1) - 1, level) + 1
}

fn Array.top(self) -> Node { Node { level: top_level(@block_count), index: 0 } }

// Returns the range of a node's children on the level below.
fn Array.children(self, node: Node) -> (Size, Size) {
  proved require node.level > 0, @has(node.level, node.index)
  claim result.0 == fan_out * node.index
    and result.1 == result.0 + @child_count(node.level, node.index)

  first = node.index * fan_out
  (first, min(first + fan_out, width(@block_count, node.level - 1)))
}

spec fn Array.has(self, level: Int, index: Int) -> Bool {
  0 <= index < nodes_on(@block_count, level)
}

spec fn Array.child_count(self, level: Int, index: Int) -> Int {
  max(0, min(fan_out, nodes_on(@block_count, level - 1) - fan_out * index))
}
