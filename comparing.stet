// Comparing two trees, without reading either file.

part of sumtree

pub type DamagedTree = sums.DamagedTree

pub data BlockSizesDiffer { this: BlockSize, other: BlockSize }

BlockSizesDiffer is Shown {
  fn text(self) -> Text {
    "can't compare blocks of {@this} bytes with blocks of {@other}"
  }
}

// Returns the blocks that differ, in ascending order. That includes those that only one file has.
// Block n starts at byte n * block_size.
pub fn Tree.differing_blocks(self, other: Tree) -> List<Size>
    fails BlockSizesDiffer | DamagedTree | NeedsRefresh {
  claim if @needs_refresh() or other.needs_refresh() { fails }
  claim (fails BlockSizesDiffer) == (@block_size != other.block_size)
  claim if fails NeedsRefresh { @needs_refresh() or other.needs_refresh() }
  claim if fails DamagedTree.this(node) { @sums.is_blamed(node) }
  claim if fails DamagedTree.other(node) { other.sums.is_blamed(node) }
  claim if succeeds {
    sums.is_ascending(result) and @sums.can_be_compared_with(other.sums)
  }

  claim if succeeds {
    every block: Size {
      result.has(block) == @sums.shows_difference(other.sums, block)
    }
  }

  if @block_size != other.block_size {
    fail BlockSizesDiffer { this: @block_size, other: other.block_size }
  }

  if @needs_refresh() or other.needs_refresh() { fail NeedsRefresh {} }

  @sums.differing_blocks(other.sums)
}
