// Lemmas on what a comparison lists.

part of sums

proof fn shared_top(count: Int, other_count: Int) {
  require 0 <= count <= max_blocks, 0 <= other_count <= max_blocks

  spec shared_count = min(count, other_count)
  spec top = height(shared_count)
  claim nodes_on(count, top) > 0 and nodes_on(other_count, top) > 0
  claim top <= min(height(count), height(other_count))
  claim every block in 0..shared_count { above(block, top) == 0 } by {
    path_is_in_tree(shared_count, block, top)
  }

  more_blocks_more_nodes(shared_count, max(count, other_count), top)
}

proof fn listed_a_block(one: Sums, other: Sums, before: [Size], blocks: [Size], last: Int) {
  require 0 <= last < min(one.block_count(), other.block_count()),
    one.at(0, last) != other.at(0, last)
  require one.lists(other, before, before, 0, last, last), blocks == before + [Size(last)]
  claim one.lists(other, blocks, before, 0, last, last + 1)
}

proof fn skipped_matches(
  one: Sums,
  other: Sums,
  before: [Size],
  blocks: [Size],
  level: Int,
  first: Int,
  next: Int,
  end: Int,
) {
  require first <= next <= end, one.lists(other, blocks, before, level, first, next)
  require every index in next..end { one.at(level, index) == other.at(level, index) }
  claim one.lists(other, blocks, before, level, first, end)
}

proof fn listed_children(
  one: Sums,
  other: Sums,
  before: [Size],
  blocks: [Size],
  level: Int,
  index: Int,
  count: Int,
) {
  require level >= 1, index >= 0, one.array.has(level, index), other.array.has(level, index)
  require one.at(level, index) != other.at(level, index)
  require min(one.block_count(), other.block_count()) == 0
    or not (one.disagrees(level, index) or other.disagrees(level, index))
  require count == min(one.array.child_count(level, index), other.array.child_count(level, index))
  require one.lists(other, blocks, before, level - 1, fan_out * index, fan_out * index + count)
  claim one.lists(other, blocks, before, level, index, index + 1)

  prove every block in 0..min(one.block_count(), other.block_count()) {
    (above(block, level) == index and one.differs_up_to(other, block, level))
      == (fan_out * index <= above(block, level - 1) < fan_out * index + count
        and one.differs_up_to(other, block, level - 1))
  } by {
    path_is_in_tree(one.block_count(), block, level - 1)
    path_is_in_tree(other.block_count(), block, level - 1)
  }

  prove every block in 0..min(one.block_count(), other.block_count()) {
    if above(block, level) == index { one.agrees_down_from(other, block, level) }
  } by {
    path_is_in_tree(one.block_count(), block, level - 1)
    path_is_in_tree(other.block_count(), block, level - 1)
  }
}

proof fn difference_reaches(one: Sums, other: Sums, block: Int, level: Int) {
  require 0 <= block < min(one.block_count(), other.block_count())
  require 0 <= level <= min(height(one.block_count()), height(other.block_count()))
  require not one.needs_refresh(), not other.needs_refresh()
  decreases level
  claim if one.differs_up_to(other, block, level) { one.at(0, block) != other.at(0, block) }
  claim if one.is_sound() and other.is_sound() and one.has_no_collision_with(other) {
    one.at(0, block) == other.at(0, block) or one.differs_up_to(other, block, level)
  }

  if level > 0 {
    difference_reaches(one, other, block, level - 1)
    if one.is_sound() and other.is_sound() and one.has_no_collision_with(other) {
      index = above(block, level)
      child = above(block, level - 1) - fan_out * index
      path_is_in_tree(one.block_count(), block, level)
      path_is_in_tree(other.block_count(), block, level)
      path_is_in_tree(one.block_count(), block, level - 1)
      sound_node_agrees(other, level, index)
      prove one.array.child_sums(level, index)[child] == one.at(level - 1, above(block, level - 1))
    }
  }
}

// A block that's shown to differ has two sums. In sound trees, only a collision can hide one.
pub proof fn differences_show(one: Sums, other: Sums, block: Int) {
  require 0 <= block < min(one.block_count(), other.block_count())
  require not one.needs_refresh(), not other.needs_refresh()
  claim if one.shows_difference(other, block) { one.at(0, block) != other.at(0, block) }
  claim if one.is_sound() and other.is_sound() and one.has_no_collision_with(other) {
    one.shows_difference(other, block) == (one.at(0, block) != other.at(0, block))
  }

  shared_top(one.block_count(), other.block_count())
  difference_reaches(one, other, block, height(min(one.block_count(), other.block_count())))
}

// A node that has the sound tree's sum, and agrees with its children, has that tree's children too.
proof fn child_is_right(sums: Sums, sound: Sums, block: Int, level: Int) {
  require sums.stands_for(sound), 0 <= block < sums.block_count()
  require 1 <= level <= height(sums.block_count()), not sums.disagrees(level, above(block, level))
  require sums.at(level, above(block, level)) == sound.at(level, above(block, level))
  claim sums.at(level - 1, above(block, level - 1)) == sound.at(level - 1, above(block, level - 1))

  index = above(block, level)
  child = above(block, level - 1) - fan_out * index
  path_is_in_tree(sums.block_count(), block, level)
  path_is_in_tree(sums.block_count(), block, level - 1)
  sound_node_agrees(sound, level, index)
  prove sums.at(level, index) == sums.array.due(level, index)
  prove sums.array.child_sums(level, index)[child] == sums.at(level - 1, above(block, level - 1))
}

proof fn first_node_is_right(sums: Sums, sound: Sums, level: Int) {
  require sums.stands_for(sound), sums.block_count() > 0
  require 1 <= level <= height(sums.block_count()), sums.agrees_above(level)
  decreases max_level - level
  claim sums.at(level, 0) == sound.at(level, 0)

  if level < height(sums.block_count()) {
    first_node_is_right(sums, sound, level + 1)
    child_is_right(sums, sound, 0, level + 1)
  }
}

proof fn path_differs_alike(
  one: Sums,
  other: Sums,
  sound: Sums,
  other_sound: Sums,
  block: Int,
  level: Int,
) {
  require one.stands_for(sound), other.stands_for(other_sound)
  require 0 <= block < min(one.block_count(), other.block_count())
  require 0 <= level <= min(height(one.block_count()), height(other.block_count()))

  spec index = above(block, level)

  require one.at(level, index) == sound.at(level, index)
  require other.at(level, index) == other_sound.at(level, index)
  require one.agrees_down_from(other, block, level)
  decreases level

  claim one.differs_up_to(other, block, level) == sound.differs_up_to(other_sound, block, level)

  if level > 0 and one.at(level, index) != other.at(level, index) {
    child_is_right(one, sound, block, level)
    child_is_right(other, other_sound, block, level)
    path_differs_alike(one, other, sound, other_sound, block, level - 1)
  }
}

// Damage that a comparison doesn't meet makes no difference to it.
pub proof fn shows_what_sound_trees_do(
  one: Sums,
  other: Sums,
  sound: Sums,
  other_sound: Sums,
  block: Int,
) {
  require one.stands_for(sound), other.stands_for(other_sound)
  claim if one.can_be_compared_with(other) {
    one.shows_difference(other, block) == sound.shows_difference(other_sound, block)
  }

  shared_count = min(one.block_count(), other.block_count())
  if one.can_be_compared_with(other) and 0 <= block < shared_count {
    shared_top(one.block_count(), other.block_count())
    first_node_is_right(one, sound, height(shared_count))
    first_node_is_right(other, other_sound, height(shared_count))
    path_differs_alike(one, other, sound, other_sound, block, height(shared_count))
  }
}
