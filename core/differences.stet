// Comparing two trees from the top.

part of sums

// A node that a comparison relies on disagrees with its children.
pub type DamagedTree = this(Node) | other(Node)

DamagedTree is Shown {
  fn text(self) -> Text {
    match self {
      :this(node) => "in this tree, {node} disagrees with its children"
      :other(node) => "in the other tree, {node} disagrees with its children"
    }
  }
}

// The two trees have different sums for a block, and for each node above it as far as a level.
spec fn Sums.differs_up_to(self, other: Sums, block: Int, level: Int) -> Bool {
  opaque

  decreases level

  @at(level, above(block, level)) != other.at(level, above(block, level))
    and (level <= 0 or @differs_up_to(other, block, level - 1))
}

// Just one tree has the block, or else the two differ all along its path.
pub spec fn Sums.shows_difference(self, other: Sums, block: Int) -> Bool {
  shared_count = min(@block_count(), other.block_count())
  if block >= shared_count { return block < max(@block_count(), other.block_count()) }
  block >= 0 and @differs_up_to(other, block, height(shared_count))
}

// On a block's path, from a level down to the first two sums that match, no node disagrees.
spec fn Sums.agrees_down_from(self, other: Sums, block: Int, level: Int) -> Bool {
  opaque

  decreases level

  index = above(block, level)
  level <= 0
    or @at(level, index) == other.at(level, index)
    or (not @disagrees(level, index)
      and not other.disagrees(level, index)
      and @agrees_down_from(other, block, level - 1))
}

// No node disagrees above the first one on a level.
spec fn Sums.agrees_above(self, level: Int) -> Bool {
  every high in level + 1..=max_level { not @disagrees(high, 0) }
}

// Each sum that decides whether a block is listed has an unbroken path to its own tree's top.
pub spec fn Sums.can_be_compared_with(self, other: Sums) -> Bool {
  shared_count = min(@block_count(), other.block_count())
  top = height(shared_count)
  every block in 0..shared_count {
    @agrees_above(top) and other.agrees_above(top) and @agrees_down_from(other, block, top)
  }
}

// This is a sound tree, with any damage below its top, apart from a collision.
pub spec fn Sums.stands_for(self, sound: Sums) -> Bool {
  top = height(@block_count())
  sound.is_sound()
    and not @needs_refresh()
    and not sound.needs_refresh()
    and @block_count() == sound.block_count()
    and @at(top, 0) == sound.at(top, 0)
    and @has_no_collision_with(sound)
}

// Nodes in the same place that have different children also have different sums.
pub spec fn Sums.has_no_collision_with(self, other: Sums) -> Bool {
  opaque

  every level in 1..=max_level {
    every index in 0..min(nodes_on(@block_count(), level), nodes_on(other.block_count(), level)) {
      if @array.due(level, index) == other.array.due(level, index) {
        @array.child_sums(level, index) == other.array.child_sums(level, index)
      }
    }
  }
}

pub spec fn is_ascending(blocks: [Size]) -> Bool {
  every at in 1..blocks.size { blocks[at - 1] < blocks[at] }
}

// Returns the blocks whose sums differ, or that only one tree has, in ascending order.
pub fn Sums.differing_blocks(self, other: Sums) -> List<Size> fails DamagedTree {
  require not @needs_refresh(), not other.needs_refresh()
  claim if succeeds { is_ascending(result) and @can_be_compared_with(other) }
  claim if succeeds {
    every block: Size { result.has(block) == @shows_difference(other, block) }
  }

  claim if fails :this(node) { @is_blamed(node) }
  claim if fails :other(node) { other.is_blamed(node) }

  // The shorter tree's top covers the same blocks as the first node on that level of the taller.
  shared_count = min(@block_count(), other.block_count())
  top = Node { level: top_level(shared_count), index: 0 }
  proof shared_top(@block_count(), other.block_count())
  var blocks = List<Size>()
  if @array.sum(top) != other.array.sum(top) { @descend(other, top, edit blocks) }

  // Only the nodes above it tie that node to the taller tree's root.
  if @damage_over_first(top.level) is some(node) { fail :this(node) }
  if other.damage_over_first(top.level) is some(node) { fail :other(node) }

  spec found = blocks
  prove every block in 0..shared_count {
    found.has(block) == @differs_up_to(other, block, top.level)
  }

  for block in shared_count..max(@block_count(), other.block_count()) {
    invariant is_ascending(blocks) and every listed in blocks { listed < block }

    blocks.push(block)
  }

  blocks
}

// Returns the lowest node that disagrees, of those above the first one on a level.
fn Sums.damage_over_first(self, level: Level) -> Node? {
  proved require 1 <= level <= height(@block_count())
  claim if result is some(node) { @is_blamed(node) } else { @agrees_above(level) }

  for high in level + 1..top_level(@block_count()) + 1 {
    node = Node { level: high, index: 0 }
    if @is_damaged(node) { return node }
  }

  none
}

// The node disagrees, or else it's the one node of a tree with no blocks, and that's wrong.
pub spec fn Sums.is_blamed(self, node: Node) -> Bool {
  claim if result { not @is_sound() }

  @disagrees(node.level, node.index) or not @is_sound_if_empty()
}

// `blocks` has what `before` did, and then the blocks that differ below the nodes first..end. No
// node that was passed on the way disagrees.
spec fn Sums.lists(
  self,
  other: Sums,
  blocks: [Size],
  before: [Size],
  level: Int,
  first: Int,
  end: Int,
) -> Bool {
  shared_count = min(@block_count(), other.block_count())
  is_ascending(blocks)
    and (every listed in blocks { listed < shared_count and above(listed, level) < end })
    and every block in 0..shared_count {
      blocks.has(block)
        == (before.has(block)
          or (first <= above(block, level) < end and @differs_up_to(other, block, level)))
    }
    and every block in 0..shared_count {
      if first <= above(block, level) < end { @agrees_down_from(other, block, level) }
    }
}

fn Sums.descend(self, other: Sums, node: Node, edit blocks: List<Size>) fails DamagedTree {
  proved require @array.has(node.level, node.index), other.array.has(node.level, node.index)
  proved require @lists(other, blocks, blocks, node.level, node.index, node.index)

  // A comparison never descends into subtrees whose sums match.
  proved require @at(node.level, node.index) != other.at(node.level, node.index)
  claim if succeeds {
    @lists(other, blocks, old blocks, node.level, node.index, node.index + 1)
  }

  claim if fails :this(blamed) { @is_blamed(blamed) }
  claim if fails :other(blamed) { other.is_blamed(blamed) }
  claim terminates
  decreases node.level

  if node.level == 0 {
    blocks.push(node.index)
    proof listed_a_block(self, other, old blocks, blocks, node.index)
    return
  }

  if @is_damaged(node) { fail :this(node) }
  if other.is_damaged(node) { fail :other(node) }

  (first, end) = @array.children(node)
  (_, other_end) = other.array.children(node)
  count = min(end, other_end) - first
  below = Node { level: node.level - 1, index: first }
  var candidates: u32 = 0
  if count > 0 {
    candidates = differing_places(@array.group(below, count), other.array.group(below, count))
  }

  spec var next = 0
  while candidates != 0 {
    // The children before `next` are done, and the bits are those of the rest that differ.
    invariant 0 <= next <= count
      and @lists(other, blocks, old blocks, below.level, first, first + next)
    invariant every place in 0..count {
      has_bit32(candidates, place)
        == (place >= next
          and @at(below.level, first + place) != other.at(below.level, first + place))
    }

    decreases candidates

    place = candidates.trailing_zeros()
    if place >= count { break }

    proof skipped_matches(
      self,
      other,
      old blocks,
      blocks,
      below.level,
      first,
      first + next,
      first + place,
    )
    @descend(other, Node { level: below.level, index: first + place }, edit blocks)
    spec next = place + 1
    candidates &= candidates - 1
  }

  proof skipped_matches(
    self,
    other,
    old blocks,
    blocks,
    below.level,
    first,
    first + next,
    first + count,
  )
  proof listed_children(self, other, old blocks, blocks, node.level, node.index, count)
}

// Returns a bit for each place at which two groups have different sums. Looking a child up in a
// tile would take a search.
inline fn differing_places(group: Group, other: Group) -> u32 {
  claim every place in 0..fan_out {
    has_bit32(result, place)
      == (group.load_le64(sum_size * place) != other.load_le64(sum_size * place))
  }

  var places: u32 = 0
  for place in 0..fan_out {
    invariant every each in 0..fan_out {
      has_bit32(places, each)
        == (each < place and group.load_le64(sum_size * each) != other.load_le64(sum_size * each))
    }

    at = sum_size * place
    places |= u32(Int(group.load_le64(at) != other.load_le64(at))) << place
  }

  places
}
