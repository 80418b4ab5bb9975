// Lemmas on the shape of a tree.

part of sums

proof fn above_is_shift(block: Int, level: Int) {
  require block >= 0, 0 <= level <= max_level
  decreases level
  claim above(block, level) == block >> (4 * level)

  if level > 0 {
    above_is_shift(block, level - 1)
    prove block >> (4 * level) == (block >> (4 * (level - 1))) / 16 by { cases level }
  }
}

proof fn path_of(block: Int) {
  claim above(block, 0) == block and above(block, 1) == block / 16
  claim above(block, 2) == block / 16 / 16 and above(block, 3) == block / 16 / 16 / 16
}

proof fn parent_on_path(block: Int, level: Int) {
  require level >= 1
  claim above(block, level) == above(block, level - 1) / 16
}

proof fn paths_keep_order(low: Int, high: Int, level: Int) {
  require low <= high
  decreases level
  claim above(low, level) <= above(high, level)

  if level > 0 { paths_keep_order(low, high, level - 1) }
}

// The last block's path reaches the first node of a level at the top, and no sooner.
proof fn top_is_first_single(count: Int, level: Int) {
  require 0 <= count <= 1 << 56, level >= 1
  decreases level
  claim (above(max(count, 1) - 1, level) == 0) == (level >= height(count))

  last = max(count, 1) - 1
  above_is_shift(last, max_level)
  parent_on_path(last, level)
  unfold height(count)
  if level > 1 { top_is_first_single(count, level - 1) }
}

proof fn height_counts_bits(count: Int) {
  require 0 <= count <= 1 << 56
  claim height(count) == max(1, u64(max(count, 1) - 1).bit_width().ceil_div(4))

  last = max(count, 1) - 1
  top = height(count)
  top_is_first_single(count, top)
  above_is_shift(last, top)
  above_is_shift(last, top - 1)
  if top > 1 { top_is_first_single(count, top - 1) }
  prove top == max(1, u64(last).bit_width().ceil_div(4)) by { cases top }
}

// Each level has a node for every 16 on the level below, until one is enough.
proof fn levels_narrow(count: Int, level: Int) {
  require 0 <= count <= 1 << 56
  claim if 1 <= level <= height(count) {
    nodes_on(count, level) == (max(nodes_on(count, level - 1), 1) + 15) / 16
      and (nodes_on(count, level) == 1) == (level == height(count))
  }

  claim if level < 0 or level > height(count) { nodes_on(count, level) == 0 }

  if level >= 1 {
    top_is_first_single(count, level)
    parent_on_path(max(count, 1) - 1, level)
    path_of(max(count, 1) - 1)
  }
}

proof fn more_blocks_more_nodes(few: Int, many: Int, level: Int) {
  require 0 <= few <= many <= 1 << 56
  claim height(few) <= height(many) and nodes_on(few, level) <= nodes_on(many, level)

  top_is_first_single(few, height(many))
  top_is_first_single(many, height(many))
  paths_keep_order(max(few, 1) - 1, max(many, 1) - 1, height(many))
  paths_keep_order(max(few, 1) - 1, max(many, 1) - 1, level)
}

// The levels of a tree that's large enough for tiles.
proof fn low_levels(count: Int) {
  require 4096 <= count <= 1 << 56
  claim nodes_on(count, 1) == (count + 15) / 16 and nodes_on(count, 2) == (count + 255) / 256
  claim nodes_on(count, 3) == (count + 4095) / 4096 and height(count) >= 3

  levels_narrow(count, 1)
  levels_narrow(count, 2)
  levels_narrow(count, 3)
}
