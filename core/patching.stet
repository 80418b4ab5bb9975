// The net effect of any number of changes on the blocks' sums.

part of sums

pub data BlockSum { block: Size, sum: u64 }

// Each is for a later block than the one before, and for none from `end` on.
pub spec fn ascend_before(sums: [BlockSum], end: Int) -> Bool {
  every late in 0..sums.size {
    sums[late].block < end and every early in 0..late { sums[early].block < sums[late].block }
  }
}

// The last of the sums that's for a block.
pub spec fn sum_for(sums: [BlockSum], block: Int) -> u64? {
  opaque

  claim if result is some(sum) {
    any each in sums { each.block == block and each.sum == sum }
  } else {
    every each in sums { each.block != block }
  }

  last = try sums.last()
  if last.block == block { last.sum } else { sum_for(sums[..sums.size - 1], block) }
}

// This cuts a tree to `kept` blocks, adds blocks of zeros until it has `block_count`, and then sets
// some of their sums.
pub data Patch { kept: Size, block_count: Size, sums: List<BlockSum> }

// Whether the patch makes sense for a tree of this many blocks.
pub fn Patch.fits(self, block_count: Size) -> Bool {
  @kept <= min(block_count, @block_count) and @sums.all(each => each.block < @block_count)
}

// The tree has the blocks' sums that the patch gives the other one.
pub spec fn Sums.is_patched(self, before: Sums, patch: Patch, zero_sum: u64) -> Bool {
  @block_count() == patch.block_count and every block in 0..@block_count() {
    unset = if block < patch.kept { before.at(0, block) } else { zero_sum }
    @at(0, block) == (sum_for(patch.sums, block) else unset)
  }
}

// The kept blocks that the patch doesn't set have the sums that they had.
pub spec fn Sums.sets_only(self, before: Sums, patch: Patch) -> Bool {
  every block in 0..patch.kept {
    @at(0, block) == before.at(0, block) or any each in patch.sums { each.block == block }
  }
}

// No node disagrees above a kept block that the patch sets, or above where it cuts or adds.
pub spec fn Sums.is_sound_for(self, patch: Patch) -> Bool {
  (every each in patch.sums {
    each.block >= patch.kept or @is_sound_over(each.block, each.block + 1)
  })
    and (not 0 < patch.kept < max(@block_count(), patch.block_count)
      or @is_sound_over(patch.kept - 1, patch.kept))
}

// The nodes that disagree are those that did before above the first `kept` blocks.
pub spec fn Sums.has_kept_damage_of(self, before: Sums, kept: Int) -> Bool {
  opaque

  (@is_sound_if_empty() or not before.is_sound_if_empty()) and every level in 1..=max_level {
    every index in 0..max_blocks {
      @disagrees(level, index)
        == (before.disagrees(level, index) and kept > 0 and index < nodes_on(kept, level))
    }
  }
}

// Each sum is the tree's own. They include those of the blocks first..end that aren't zeros, and of
// any blocks that are named.
spec fn Sums.are_listed(
  self,
  sums: [BlockSum],
  named: [Size],
  first: Int,
  end: Int,
  zero_sum: u64,
) -> Bool {
  (every each in sums {
    each.block < @block_count() and each.sum == @at(0, each.block)
  })
    and every block in 0..@block_count() {
      if named.has(block) or (first <= block < end and @at(0, block) != zero_sum) {
        any each in sums { each.block == block }
      }
    }
}

// Returns the patch that makes this tree from any other whose first `kept` blocks are the same,
// apart from those that were rewritten.
pub fn Sums.patch(self, kept: Size, rewritten: [Size], zero_sum: u64) -> Patch {
  spec has_zero_sum = (@zero_sum() else zero_sum) == zero_sum
  proved require kept <= @block_count(), every block in rewritten { block < kept }
  claim result.kept == kept and result.block_count == @block_count()
  claim if has_zero_sum { @is_listed_in(result, rewritten, zero_sum) }

  var sums = rewritten.map(block => BlockSum { block, sum: @block_sum(block) })
  for block in min(kept, @flat_count())..@flat_count() {
    invariant @are_listed(sums, rewritten, kept, block, zero_sum)

    sum = @block_sum(block)
    if sum != zero_sum { sums.push(BlockSum { block, sum }) }
  }

  for number in max(kept - @flat_count(), 0) / tile_blocks..@array.tiles.size {
    invariant if has_zero_sum {
      @are_listed(sums, rewritten, kept, @flat_count() + tile_blocks * number, zero_sum)
    }

    @list_tile(number, kept, zero_sum, edit sums)
  }

  Patch { kept, block_count: @block_count(), sums }
}

pub spec fn Sums.is_listed_in(self, patch: Patch, rewritten: [Size], zero_sum: u64) -> Bool {
  @are_listed(patch.sums, rewritten, patch.kept, @block_count(), zero_sum)
}

// Adds a tile's blocks from `first` on that aren't zeros.
fn Sums.list_tile(self, number: Size, first: Size, zero_sum: u64, edit sums: List<BlockSum>) {
  spec start = @flat_count() + tile_blocks * number
  spec count = old sums.size
  proved require number < @array.tiles.size
  claim count <= sums.size and sums[..count] == old sums
  claim if @zero_sum() == zero_sum {
    @are_listed(sums[count..], [], max(first, start), start + tile_blocks, zero_sum)
  }

  spec tile = @array.tile(number)
  for index in 0..@array.tiles[number].count() {
    invariant every done in 0..index {
      block = start + key(tile, done) - first_positions[0]
      if block >= max(first, start) and @at(0, block) != zero_sum {
        any each in sums[count..] { each.block == block }
      }
    }

    (node, sum) = @array.entry(number, index)
    if node.level == 0 and node.index >= first and sum != zero_sum {
      sums.push(BlockSum { block: node.index, sum })
    }
  }

  proof blocks_have_entries(@array, number)
}

// Returns a node that disagrees with its children, if the patch would mark one.
pub fn Sums.damage_met_by(self, patch: Patch) -> Node? {
  require patch.kept <= @block_count()
  claim (result is none) == @is_sound_for(patch)
  claim if result is some(node) { @disagrees(node.level, node.index) }

  var checked: Size? = none
  for index, each in patch.sums {
    // This holds for the blocks that are skipped too, since siblings share a path.
    invariant every done in patch.sums[..index] {
      done.block >= patch.kept or @is_sound_over(done.block, done.block + 1)
    }

    if each.block >= patch.kept { continue }
    if checked is some(sibling) and sibling / fan_out == each.block / fan_out {
      proof siblings_share_path(self, sibling, each.block)
      continue
    }

    if @damage_above(each.block, each.block + 1) is some(node) { return node }
    checked = each.block
  }

  if not 0 < patch.kept < max(@block_count(), patch.block_count) { return none }
  @damage_above(patch.kept - 1, patch.kept)
}

// Marks the paths that it changes, so ask `damage_met_by` first.
pub fn Sums.apply(edit self, patch: Patch, zero_sum: u64) {
  spec has_zero_sum = ((old self).zero_sum() else zero_sum) == zero_sum
  proved require patch.fits(@block_count()), @is_sound_for(patch)
  claim @block_count() == patch.block_count and @has_kept_damage_of(old self, patch.kept)
  claim @sets_only(old self, patch)
  claim if has_zero_sum {
    (@zero_sum() else zero_sum) == zero_sum and @is_patched(old self, patch, zero_sum)
  }

  @truncate(patch.kept)
  spec cut = self
  proof cut_for_patch(old self, cut, patch)
  for index, each in patch.sums {
    invariant patch.kept <= @block_count() <= patch.block_count and @has_damage_of(cut)
    invariant every done in patch.sums[..index] { done.block < @block_count() }
    invariant if has_zero_sum { @has_set(cut, patch.sums[..index], zero_sum) }

    // The zeros wait for the first gap, so that appended data doesn't go into tiles.
    spec short = self
    if each.block > @block_count() {
      @add_zeros(patch.block_count, zero_sum)
      proof patched_a_part(cut, short, self, short.block_count(), max_blocks)
    }

    @set_blocks(each.block, each.block + 1, _ => each.sum)
  }

  spec short = self
  if @block_count() < patch.block_count {
    @add_zeros(patch.block_count, zero_sum)
    proof patched_a_part(cut, short, self, short.block_count(), max_blocks)
  }

  proof kept_damage(old self, cut, self)
}

// The tree is the other one, with any zeros added and these sums set.
spec fn Sums.has_set(self, before: Sums, sums: [BlockSum], zero_sum: u64) -> Bool {
  (@zero_sum() else zero_sum) == zero_sum and every block in 0..@block_count() {
    unset = if block < before.block_count() { before.at(0, block) } else { zero_sum }
    @at(0, block) == (sum_for(sums, block) else unset)
  }
}
