// Lemmas on marks, and on which nodes disagree after a change.

part of sums

proof fn same_children(before: Array, after: Array, level: Int, index: Int) {
  require after.child_count(level, index) == before.child_count(level, index)
  require every child in fan_out * index..fan_out * index + after.child_count(level, index) {
    after.at(level - 1, child) == before.at(level - 1, child)
  }

  claim after.due(level, index) == before.due(level, index)
}

proof fn same_sums(before: Sums, after: Sums) {
  require after.block_count() == before.block_count()
  require identical(after.stale, before.stale)
    or not (before.needs_refresh() or after.needs_refresh())
  require after.array.keeps_sums_of(before.array)
  claim after.has_damage_of(before)

  prove every level in 1..=max_level {
    every index in 0..max_blocks {
      after.disagrees(level, index) == before.disagrees(level, index)
    }
  } by {
    same_children(before.array, after.array, level, index)
  }
}

proof fn parent_is_stale(stale: Stale, top: Int, level: Int, index: Int) {
  require stale.is_closed(top), 1 <= level <= max_level
  claim if stale.holds(level, index) and (index > 0 or level < top) {
    stale.holds(level + 1, index / fan_out)
  }
}

// If blocks share a parent that's marked, all that marking would add is there already, even if they
// make the tree taller.
proof fn path_was_marked(stale: Stale, count: Int, first: Int, end: Int) {
  require 0 <= first < end <= max_blocks, 0 <= count <= max_blocks, stale.is_closed(height(count))
  require first / fan_out == (end - 1) / fan_out, stale.holds(1, first / fan_out)

  spec top = height(max(count, end))
  claim stale.adds_paths_to(stale, first, end, 1, top)

  prove every level in 1..=top {
    above(first, level) == above(end - 1, level) and stale.holds(level, above(end - 1, level))
  } by {
    if level > 1 { top_is_first_single(end, level - 1) }
  }
}

proof fn stale_path_is_sound(sums: Sums, first: Int, end: Int) {
  require 0 <= first < end <= max_blocks
  claim if first / fan_out == (end - 1) / fan_out and sums.is_marked(1, first / fan_out) {
    sums.is_sound_over(first, end)
  }

  if first / fan_out == (end - 1) / fan_out and sums.is_marked(1, first / fan_out) {
    path_was_marked(sums.stale, sums.block_count(), first, end)
    more_blocks_more_nodes(sums.block_count(), max(sums.block_count(), end), 0)
  }
}

proof fn marks_stay_closed(
  before: Stale,
  after: Stale,
  count_before: Int,
  count: Int,
  first: Int,
  end: Int,
  lowest: Int,
) {
  require 0 <= first < end <= max(count, 1),
    0 <= count <= max_blocks,
    0 <= count_before <= max_blocks
  require before.is_closed(height(count_before)), after.is_grounded(), before.is_grounded()
  require after.adds_paths_to(before, first, end, lowest, height(count)), lowest >= 1
  require count <= count_before or (lowest == 1 and first <= count_before)
  claim after.is_closed(height(count))

  top = height(count)
  prove every level in 1..=max_level {
    every index in 0..max_blocks {
      if after.holds(level, index) and (index > 0 or level < top) {
        after.holds(level + 1, index / fan_out)
      }
    }
  } by {
    parent_is_stale(before, height(count_before), level, index)
    parent_on_path(first, level + 1)
    parent_on_path(end - 1, level + 1)
    if not before.holds(level, index) {
      paths_keep_order(end - 1, max(count, 1) - 1, level)
    } else {
      if index > 0 or level < height(count_before) {} else {
        top_is_first_single(count_before, level)
        paths_keep_order(first, max(count_before, 1), level)
        next_block_is_near(max(count_before, 1), level)
      }
    }
  }
}

proof fn marked_paths(before: Stale, after: Sums, first: Int, end: Int) {
  require 0 <= first < end <= max_blocks
  require after.stale.adds_paths_to(before, first, end, 1, height(after.block_count()))
  claim after.has_marked(first, end) and after.is_marked(1, first / fan_out)

  prove after.stale.holds(1, above(first, 1))
}

// The change set, added or cut off blocks only under the nodes above first..end. It marked no other
// nodes, and each of those is now marked or right.
proof fn changed_paths(before: Sums, after: Sums, first: Int, end: Int) {
  spec was = before.block_count()
  spec count = after.block_count()

  require 0 <= first < end <= count, first <= was, count == was or end == count
  require after.array.keeps_all_but_blocks(before.array, first, end)
  require every level in 1..=max_level {
    every index in 0..nodes_on(count, level) {
      if is_over(first, end, level, index) {
        after.is_marked(level, index) or after.at(level, index) == after.array.due(level, index)
      } else {
        after.is_marked(level, index) == before.is_marked(level, index)
      }
    }
  }

  claim if before.is_sound_over(first, end) { after.has_damage_of(before) }

  prove every level in 1..=max_level {
    every index in 0..nodes_on(count, level) {
      after.disagrees(level, index)
        == (before.disagrees(level, index) and not is_over(first, end, level, index))
    }
  } by {
    if not is_over(first, end, level, index) {
      if index < above(first, level) {
        left_of_path(was, first, level, index)
        left_of_path(count, first, level, index)
      }

      same_children(before.array, after.array, level, index)
    }
  }
}

pub proof fn sound_over_less(sums: Sums, first: Int, end: Int, later: Int, sooner: Int) {
  require first <= later, sooner <= end or end >= sums.block_count()
  claim if sums.is_sound_over(first, end) { sums.is_sound_over(later, sooner) }

  if sums.is_sound_over(first, end) {
    prove every level in 1..=max_level {
      every index in 0..max_blocks {
        not (sums.disagrees(level, index) and is_over(later, sooner, level, index))
      }
    } by {
      paths_keep_order(first, later, level)
      if sooner <= end {
        paths_keep_order(sooner - 1, end - 1, level)
      } else {
        paths_keep_order(sums.block_count() - 1, end - 1, level)
      }
    }
  }
}

pub proof fn nothing_to_check(sums: Sums, first: Int, end: Int) {
  claim if sums.block_count() == 0 or sums.is_sound() { sums.is_sound_over(first, end) }
  claim sums.has_damage_of(sums)
}

pub proof fn keeps_soundness(before: Sums, after: Sums, first: Int, end: Int) {
  require after.has_damage_of(before)
  claim if before.is_sound_over(first, end) { after.is_sound_over(first, end) }
  claim if before.is_sound() { after.is_sound() }
}

pub proof fn damage_carries_on(before: Sums, between: Sums, after: Sums) {
  require between.has_damage_of(before), after.has_damage_of(between)
  require between.block_count() >= min(before.block_count(), after.block_count())
  claim after.has_damage_of(before)

  prove every level in 1..=max_level {
    nodes_on(between.block_count(), level)
      >= min(nodes_on(before.block_count(), level), nodes_on(after.block_count(), level))
  } by {
    more_blocks_more_nodes(
      min(before.block_count(), after.block_count()),
      between.block_count(),
      level,
    )
  }
}

// A full node in a tile is right if it and its children have the sums of zeros.
proof fn zero_node_agrees(array: Array, level: Int, index: Int) {
  require array.is_valid(), not array.tiles.is_empty(), 1 <= level < tile_level
  require array.child_count(level, index) == fan_out,
    array.at(level, index) == array.zero_sums[level]
  require every child in fan_out * index..fan_out * index + fan_out {
    array.at(level - 1, child) == array.zero_sums[level - 1]
  }

  claim array.at(level, index) == array.due(level, index)

  hash_of_zeros(array.zero_sums, level, array.child_sums(level, index))
}

proof fn zeros_agree(array: Array, first: Int) {
  require array.is_valid(), not array.tiles.is_empty(), tile_blocks <= first < array.block_count
  require array.has_zeros_past(first)
  claim every level in 1..tile_level {
    every index in above(first, level) + 1..above(array.block_count - 1, level) {
      array.at(level, index) == array.due(level, index)
    }
  } by {
    zero_node_agrees(array, level, index)
  }
}

proof fn all_marked(sums: Sums) {
  spec array = sums.array
  spec stale = sums.stale
  spec end = max(array.block_count, 1)

  require every level in 1..=height(array.block_count) {
    every index in 0..max_blocks {
      if is_over(0, max(array.flat_count, 1), level, index)
          or index == above(end - 1, level)
          or (level >= tile_level and is_over(0, end, level, index)) {
        stale.holds(level, index)
      }
    }
  }

  require every number in 0..array.tiles.size {
    stale.covers(array, number, array.tiles[number].count())
  }

  claim sums.is_sound()

  valid_parts(array)
  path_of(max(array.flat_count, 1) - 1)
  prove every level in 0..tile_level {
    every index in array.flat_nodes(level)..nodes_on(array.block_count, level) {
      array.at(level, index) == array.zero_sums[level]
        or stale.holds(1, first_block_of(level, index) / fan_out)
    }
  } by {
    node_in_tile(array, level, index)
  }

  prove every level in 1..=max_level {
    every index in 0..max_blocks { not sums.disagrees(level, index) }
  } by {
    prove not is_over(0, max(array.flat_count, 1), level, index) and index < above(end - 1, level)
    prove level < tile_level and not array.tiles.is_empty()
    if level == 1 {
      zero_node_agrees(array, 1, index)
    } else {
      prove every child in fan_out * index..fan_out * index + fan_out { not stale.holds(1, child) }
    }
  }
}

proof fn refreshed_a_level(start: Array, before: Array, after: Array, stale: Stale, done: Int) {
  require 1 <= done < stale.levels.size, done <= max_level, after.block_count == before.block_count
  require before.is_refreshed_below(start, stale, done),
    after.differs_only_at(before, done, 0, max_blocks)
  require every index in 0..nodes_on(after.block_count, done) {
    after.at(done, index)
      == if stale.levels[done].holds(index) {
        before.due(done, index)
      } else {
        before.at(done, index)
      }
  }

  claim after.is_refreshed_below(start, stale, done + 1)

  prove every level in 1..=done {
    every index in 0..nodes_on(after.block_count, level) {
      after.due(level, index) == before.due(level, index)
    }
  } by {
    same_children(before, after, level, index)
  }
}

proof fn no_marks(stale: Stale, top: Int) {
  require stale.levels.size <= level_count,
    every level in 1..=max_level { not stale.has_any(level) }
  claim stale.is_grounded() and stale.is_closed(top)
}

// A node that wasn't stale had no stale children, so it disagrees just if it did.
proof fn refreshed_all(before: Sums, after: Sums) {
  spec count = before.block_count()

  require after.block_count() == count, not after.needs_refresh()
  require after.array.is_refreshed_below(before.array, before.stale, level_count)

  claim after.has_damage_of(before)

  prove every level in 1..=max_level {
    every index in 0..nodes_on(count, level) {
      before.is_marked(level, index)
        or after.array.due(level, index) == before.array.due(level, index)
    }
  } by {
    same_children(before.array, after.array, level, index)
  }
}

// Two fresh trees in which nothing disagrees have the same nodes, if they have the same blocks.
proof fn blocks_decide_level(one: Sums, other: Sums, level: Int) {
  require one.is_sound(), other.is_sound(), not one.needs_refresh(), not other.needs_refresh()
  require one.block_count() == other.block_count(), one.has_blocks_of(other)
  require 0 <= level <= height(one.block_count())
  decreases level
  claim every index in 0..nodes_on(one.block_count(), level) {
    one.at(level, index) == other.at(level, index)
  }

  if level > 0 {
    blocks_decide_level(one, other, level - 1)
    prove every index in 0..nodes_on(one.block_count(), level) {
      one.at(level, index) == other.at(level, index)
    } by {
      sound_node_agrees(one, level, index)
      same_children(one.array, other.array, level, index)
    }
  }
}

proof fn sound_node_agrees(sums: Sums, level: Int, index: Int) {
  require sums.is_sound(), not sums.needs_refresh(), level >= 1, sums.array.has(level, index)
  claim sums.at(level, index) == sums.array.due(level, index)

  levels_narrow(sums.block_count(), level)
}

pub proof fn blocks_decide_top(one: Sums, other: Sums) {
  require one.is_sound(), other.is_sound(), not one.needs_refresh(), not other.needs_refresh()
  require one.block_count() == other.block_count(), one.has_blocks_of(other)
  claim one.top_sum() == other.top_sum()

  blocks_decide_level(one, other, height(one.block_count()))
}

proof fn same_level_below(before: Array, after: Array, level: Int) {
  require 1 <= level <= max_level, after.differs_only_on(before, level)
  claim every index in 0..nodes_on(after.block_count, level) {
    after.due(level, index) == before.due(level, index)
  }
}

proof fn lowest_of_64(bits: u64) {
  require bits != 0

  spec lowest = bits.trailing_zeros()
  claim lowest < 64 and has_bit(bits, lowest)
  claim every bit in 0..64 {
    has_bit(bits & (bits - 1), bit) == (has_bit(bits, bit) and bit != lowest)
  }
}
