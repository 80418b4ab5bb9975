// Comparing two trees from the top.

part of sums

// A node that a comparison was about to descend from disagrees with its children.
pub type DamagedTree = this(Node) | other(Node)

DamagedTree is Shown {
  fn text(self) -> Text {
    match self {
      :this(node) => "in this tree, {node} disagrees with its children"
      :other(node) => "in the other tree, {node} disagrees with its children"
    }
  }
}

// Returns the blocks whose sums differ, or that only one tree has, in ascending order.
pub fn Sums.differing_blocks(self, other: Sums) -> List<Size> fails DamagedTree {
  require not @needs_refresh(), not other.needs_refresh()

  // The shorter tree's top covers the same blocks as the first node on that level of the taller.
  top = Node { level: min(@array.top().level, other.array.top().level), index: 0 }
  var blocks = List<Size>()
  if @array.sum(top) != other.array.sum(top) { @descend(other, top, edit blocks) }

  for block in min(@block_count(), other.block_count())..max(@block_count(), other.block_count()) {
    blocks.push(block)
  }

  blocks
}

fn Sums.descend(self, other: Sums, node: Node, edit blocks: List<Size>) fails DamagedTree {
  // A comparison never descends into subtrees whose sums match.
  proved require @array.sum(node) != other.array.sum(node)
  claim terminates
  decreases node.level

  if node.level == 0 { return blocks.push(node.index) }
  if @is_damaged(node) { fail :this(node) }
  if other.is_damaged(node) { fail :other(node) }

  (first, end) = @array.children(node)
  (_, other_end) = other.array.children(node)
  count = min(end, other_end) - first
  below = Node { level: node.level - 1, index: first }
  (group, other_group) = (@array.group(below, count), other.array.group(below, count))

  // Looking a child up in a tile takes a search, so the groups rule out most of them first.
  var candidates: u32 = 0
  for place in 0..fan_out {
    at = sum_size * place
    candidates |= u32(Int(group.load_le64(at) != other_group.load_le64(at))) << place
  }

  while candidates != 0 {
    decreases candidates

    place = candidates.trailing_zeros()
    if place >= count { break }

    child = Node { level: below.level, index: first + place }
    if @array.sum(child) != other.array.sum(child) { @descend(other, child, edit blocks) }
    candidates &= candidates - 1
  }
}
