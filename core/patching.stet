// The net effect of any number of changes on the blocks' sums.

part of sums

pub data BlockSum { block: Size, sum: u64 }

// Each is for a later block than the one before, and for none from `end` on.
pub spec fn ascend_before(sums: [BlockSum], end: Int) -> Bool {
  every late in 0..sums.size {
    sums[late].block < end and every early in 0..late { sums[early].block < sums[late].block }
  }
}

// This cuts a tree to `kept` blocks, adds blocks of zeros until it has `block_count`, and then sets
// some of their sums.
pub data Patch { kept: Size, block_count: Size, sums: List<BlockSum> }

// Whether the patch makes sense for a tree of this many blocks.
pub fn Patch.fits(self, block_count: Size) -> Bool {
  @kept <= min(block_count, @block_count) and @sums.all(each => each.block < @block_count)
}

// Returns the patch that makes this tree from any other whose first `kept` blocks are the same,
// apart from those that were rewritten.
pub fn Sums.patch(self, kept: Size, rewritten: [Size], zero_sum: u64) -> Patch {
  proved require kept <= @block_count(), every block in rewritten { block < kept }

  var sums = rewritten.map(block => BlockSum { block, sum: @block_sum(block) })
  @array.list_flat_blocks(kept, zero_sum, edit sums)
  for number in max(kept - @array.flat_count, 0) / tile_blocks..@array.tiles.size {
    @array.list_tiled_blocks(number, kept, zero_sum, edit sums)
  }

  Patch { kept, block_count: @block_count(), sums }
}

// Adds the flat blocks from `first` on that aren't zeros.
fn Array.list_flat_blocks(self, first: Size, zero_sum: u64, edit sums: List<BlockSum>) {
  proved require @is_valid()

  for block in min(first, @flat_count)..@flat_count {
    sum = @sum(Node { level: 0, index: block })
    if sum != zero_sum { sums.push(BlockSum { block, sum }) }
  }
}

// The same, for the blocks of one tile.
fn Array.list_tiled_blocks(
  self,
  number: Size,
  first: Size,
  zero_sum: u64,
  edit sums: List<BlockSum>,
) {
  proved require @is_valid(), number < @tiles.size

  for index in 0..@tiles[number].count() {
    (node, sum) = @entry(number, index)
    if node.level == 0 and node.index >= first and sum != zero_sum {
      sums.push(BlockSum { block: node.index, sum })
    }
  }
}

// Returns a node that disagrees with its children, if the patch would mark one.
pub fn Sums.damage_met_by(self, patch: Patch) -> Node? {
  require patch.kept <= @block_count()

  var checked_parent = -1
  for each in patch.sums {
    if each.block >= patch.kept or ancestor(each.block, 1) == checked_parent { continue }
    if @damage_above(each.block, each.block + 1) is some(node) { return node }
    checked_parent = ancestor(each.block, 1)
  }

  if not 0 < patch.kept < max(@block_count(), patch.block_count) { return none }
  @damage_above(patch.kept - 1, patch.kept)
}

// Marks the paths that it changes, so ask `damage_met_by` first.
pub fn Sums.apply(edit self, patch: Patch, zero_sum: u64) {
  proved require patch.fits(@block_count())

  @truncate(patch.kept)
  for each in patch.sums {
    // The zeros wait for the first gap, so that appended data doesn't go into tiles.
    if each.block > @block_count() { @add_zeros(patch.block_count, zero_sum) }
    @set_blocks(each.block, each.block + 1, _ => each.sum)
  }

  if @block_count() < patch.block_count { @add_zeros(patch.block_count, zero_sum) }
}
