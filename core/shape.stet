// Which nodes a tree has. Level 0 has one for each block, and each node on a higher level has up to
// 16 children. The top level has one node, and is at least 1.

part of sums

const fan_out_bits = 4
const fan_out = 1 << fan_out_bits
const max_level = 14  // This is enough for any Size.

pub type Level = Int where 0 <= it <= max_level

// A node of the tree. It covers 16^level blocks, from block index * 16^level on.
pub data Node { level: Level, index: Size }

Node is Shown {
  fn text(self) -> Text { "node {@index} on level {@level}" }
}

fn top_level(block_count: Size) -> Level {
  max(1, u64(max(block_count, 1) - 1).bit_width().ceil_div(fan_out_bits))
}

fn ancestor(block: Size, level: Level) -> Size { block >> (fan_out_bits * level) }

// How many sums a level has.
fn width(block_count: Size, level: Level) -> Size {
  if level == 0 { return block_count }
  if level > top_level(block_count) { return 0 }
  ancestor(max(block_count, 1) - 1, level) + 1
}
