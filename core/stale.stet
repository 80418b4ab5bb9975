// The nodes that wait for a refresh.

part of sums

// It has the marks of each level that has had any. A node that's been cut off keeps its mark until
// the refresh.
type Stale { levels: List<Marks> = [] }

spec fn Stale.holds(self, level: Int, index: Int) -> Bool {
  opaque

  claim if result { @has_any(level) and 0 <= index < max_blocks }

  1 <= level < @levels.size and @levels[level].holds(index)
}

spec fn Stale.has_any(self, level: Int) -> Bool {
  1 <= level < @levels.size and not @levels[level].is_empty()
}

// A stale node's parent is stale too. That lets a change skip a path whose lowest node is marked.
spec fn Stale.is_closed(self, top: Int) -> Bool {
  opaque

  every level in 1..=max_level {
    every index in 0..max_blocks {
      if @holds(level, index) and (index > 0 or level < top) { @holds(level + 1, index / fan_out) }
    }
  }
}

// A level has marks only if those below it do. That lets level 1 say whether any are left.
spec fn Stale.is_grounded(self) -> Bool {
  opaque

  @levels.size <= level_count and every high in 2..=max_level {
    every low in 1..high {
      if @has_any(high) { @has_any(low) }
    }
  }
}

inline fn Stale.has(self, node: Node) -> Bool {
  proved require node.level > 0
  claim result == @holds(node.level, node.index)

  node.level < @levels.size and @levels[node.level].has(node.index)
}

// Marks the nodes above the blocks first..end, from level `lowest` to `top`.
fn Stale.mark_paths(edit self, top: Level, first: Size, end: Size, lowest: Level = 1) {
  proved require first < end, lowest >= 1, @is_grounded()
  proved require every low in 1..lowest { lowest > top or @has_any(low) }
  claim @is_grounded() and @adds_paths_to(old self, first, end, lowest, top)

  while @levels.size <= top {
    invariant every level in 1..=max_level { @has_any(level) == (old self).has_any(level) }
    decreases top + 1 - @levels.size

    @add_level()
  }

  for level in lowest..max(lowest, top + 1) {
    invariant top < @levels.size <= level_count
      and @adds_paths_to(old self, first, end, lowest, level - 1)
    invariant every each in 1..=max_level {
      @has_any(each) == ((old self).has_any(each) or lowest <= each < level)
    }

    @mark_range(level, ancestor(first, level), ancestor(end - 1, level) + 1)
  }
}

// The marks are those that there were, and those above the blocks first..end on some levels.
spec fn Stale.adds_paths_to(
  self,
  before: Stale,
  first: Int,
  end: Int,
  lowest: Int,
  top: Int,
) -> Bool {
  every level in 1..=max_level {
    every index in 0..max_blocks {
      @holds(level, index)
        == (before.holds(level, index)
          or (lowest <= level <= top and is_over(first, end, level, index)))
    }
  }
}

inline fn Stale.add_level(edit self) {
  claim @levels.size == old @levels.size + 1
  claim every level in 1..=max_level {
    @has_any(level) == (old self).has_any(level)
      and every index in 0..max_blocks { @holds(level, index) == (old self).holds(level, index) }
  }

  @levels.push(Marks.new())
}

inline fn Stale.mark_range(edit self, level: Level, first: Size, end: Size) {
  proved require 1 <= level < @levels.size, first < end
  claim @levels.size == old @levels.size
  claim every each in 1..=max_level {
    @has_any(each) == ((old self).has_any(each) or each == level)
  }

  claim every each in 1..=max_level {
    every index in 0..max_blocks {
      @holds(each, index)
        == ((old self).holds(each, index) or (each == level and first <= index < end))
    }
  }

  edit marks = @levels[level]
  for index in first..end {
    invariant every other in 0..max_blocks {
      marks.holds(other) == ((old @levels)[level].holds(other) or first <= other < index)
    }

    marks.add(index)
  }
}

// Marks the paths of the first and last of the blocks first..end, and all that's above their tiles.
// The tree has just grown to `end` blocks, or else it had them already.
fn Stale.mark_edges(edit self, top: Level, first: Size, end: Size, count_before: ProofOnly<Size>) {
  proved require first < end, top == height(end), first <= count_before <= end
  proved require @is_grounded(), @is_closed(height(count_before))
  claim @is_grounded() and @is_closed(top) and @has_any(1)
  claim every level in 1..=max_level {
    every index in 0..max_blocks {
      is_edge = index == above(first, level) or index == above(end - 1, level)
      is_new =
        level <= top and (is_edge or (level >= tile_level and is_over(first, end, level, index)))
      @holds(level, index) == ((old self).holds(level, index) or is_new)
    }
  }

  @mark_paths(top, first, first + 1)
  proof marks_stay_closed(old self, self, count_before, end, first, first + 1, 1)
  spec one_edge = self
  @mark_paths(top, end - 1, end)
  proof marks_stay_closed(one_edge, self, end, end, end - 1, end, 1)
  spec both_edges = self
  prove @holds(1, above(first, 1)) and (top < 2 or @holds(2, above(first, 2)))
  @mark_paths(top, first, end, tile_level)
  proof marks_stay_closed(both_edges, self, end, end, first, end, tile_level)
}

spec fn Stale.includes(self, other: Stale) -> Bool {
  every level in 1..=max_level {
    every index in 0..max_blocks {
      if other.holds(level, index) { @holds(level, index) }
    }
  }
}

// For each of a tile's first entries, the path of the first block below its node is marked.
spec fn Stale.covers(self, array: Array, number: Int, count: Int) -> Bool {
  every index in 0..count {
    @holds(
      1,
      (array.flat_count + tile_blocks * number + first_block_below(key(array.tile(number), index)))
        / fan_out,
    )
  }
}
