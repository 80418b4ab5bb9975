// Lemmas on the shape of a tree.

part of sums

proof fn above_is_shift(block: Int, level: Int) {
  require block >= 0, 0 <= level <= max_level
  decreases level
  claim above(block, level) == block >> (4 * level)

  if level > 0 { above_is_shift(block, level - 1) }
}

proof fn path_of(block: Int) {
  claim above(block, 0) == block and above(block, 1) == block / fan_out
  claim above(block, 2) == block / fan_out / fan_out
    and above(block, 3) == block / fan_out / fan_out / fan_out
}

proof fn parent_on_path(block: Int, level: Int) {
  require level >= 1
  claim above(block, level) == above(block, level - 1) / fan_out
}

proof fn paths_keep_order(low: Int, high: Int, level: Int) {
  require low <= high
  decreases level
  claim above(low, level) <= above(high, level)

  if level > 0 { paths_keep_order(low, high, level - 1) }
}

// The last block's path reaches the first node of a level at the top, and no sooner.
proof fn top_is_first_single(count: Int, level: Int) {
  require 0 <= count <= max_blocks, level >= 1
  decreases level
  claim (above(max(count, 1) - 1, level) == 0) == (level >= height(count))

  last = max(count, 1) - 1
  above_is_shift(last, max_level)
  parent_on_path(last, level)
  if level > 1 { top_is_first_single(count, level - 1) }
}

proof fn height_counts_bits(count: Int) {
  require 0 <= count <= max_blocks
  claim height(count) == max(1, u64(max(count, 1) - 1).bit_width().ceil_div(4))

  last = max(count, 1) - 1
  top = height(count)
  top_is_first_single(count, top)
  above_is_shift(last, top)
  above_is_shift(last, top - 1)
}

// Each level has a node for every 16 on the level below, until one is enough.
proof fn levels_narrow(count: Int, level: Int) {
  require 0 <= count <= max_blocks
  claim if 1 <= level <= height(count) {
    nodes_on(count, level) == (max(nodes_on(count, level - 1), 1) + fan_out - 1) / fan_out
      and (nodes_on(count, level) == 1) == (level == height(count))
  }

  claim if level < 0 or level > height(count) { nodes_on(count, level) == 0 }

  if level >= 1 { top_is_first_single(count, level) }
}

proof fn more_blocks_more_nodes(few: Int, many: Int, level: Int) {
  require 0 <= few <= many <= max_blocks
  claim height(few) <= height(many) and nodes_on(few, level) <= nodes_on(many, level)

  top_is_first_single(many, height(many))
}

// The levels of a tree that's large enough for tiles.
proof fn low_levels(count: Int) {
  require tile_blocks <= count <= max_blocks
  claim nodes_on(count, 1) == (count + fan_out - 1) / fan_out
    and nodes_on(count, 2) == (count + 255) / 256
  claim nodes_on(count, 3) == (count + tile_blocks - 1) / tile_blocks and height(count) >= 3
}

proof fn next_block_is_near(block: Int, level: Int) {
  require block >= 1
  decreases level
  claim above(block, level) <= above(block - 1, level) + 1

  if level > 0 { next_block_is_near(block, level - 1) }
}

proof fn path_is_in_tree(count: Int, block: Int, level: Int) {
  require 0 <= block < count <= max_blocks, 0 <= level <= height(count)
  claim above(block, level) < nodes_on(count, level)
}

// A node to the left of a block's path is full, even if that block would be the next to be added.
proof fn left_of_path(count: Int, block: Int, level: Int, index: Int) {
  require 0 <= block <= count <= max_blocks, level >= 1, 0 <= index < above(block, level)
  claim level <= height(count) and index < nodes_on(count, level)
  claim fan_out * index + fan_out <= min(above(block, level - 1), nodes_on(count, level - 1))

  next_block_is_near(block, level - 1)
  paths_keep_order(block - 1, count - 1, level - 1)
  if level > 1 { top_is_first_single(count, level - 1) }
}
