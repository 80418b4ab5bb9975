// The tree itself, which knows nothing of files. Each node on level 0 has the sum of a block, and
// each of the others has the sum of its children, unless it waits for a refresh.

import ./checksum
import ./marks { Marks }

part array, differences, entries, format, levels, listing, packing, patching, shape, stale
part tile_space, tiles, tiling, unpacking
part proofs/differences
part proofs/entries
part proofs/format
part proofs/levels
part proofs/patching
part proofs/shape
part proofs/sums
part proofs/tiles

pub type Sums { array: Array, stale: Stale = Stale {} }
  claim @array.is_valid()
  claim @stale.is_grounded() and @stale.is_closed(height(@array.block_count))

// The sum that the tree has for a node.
pub spec fn Sums.at(self, level: Int, index: Int) -> u64 { @array.at(level, index) }

pub spec fn Sums.is_marked(self, level: Int, index: Int) -> Bool { @stale.holds(level, index) }

// The node doesn't wait for a refresh, and yet its sum isn't the one that its children give.
pub spec fn Sums.disagrees(self, level: Int, index: Int) -> Bool {
  opaque

  claim if result { @block_count() > 0 and 1 <= level <= height(@block_count()) }
  claim if result { 0 <= index < nodes_on(@block_count(), level) }

  @block_count() > 0
    and 1 <= level <= height(@block_count())
    and @array.has(level, index)
    and not @stale.holds(level, index)
    and @array.at(level, index) != @array.due(level, index)
}

// No node above the blocks first..end disagrees.
pub spec fn Sums.is_sound_over(self, first: Int, end: Int) -> Bool {
  opaque

  every level in 1..=max_level {
    every index in 0..max_blocks {
      not (@disagrees(level, index) and is_over(first, end, level, index))
    }
  }
}

// No node disagrees at all.
pub spec fn Sums.is_sound(self) -> Bool {
  opaque

  @is_sound_if_empty() and every level in 1..=max_level {
    every index in 0..max_blocks { not @disagrees(level, index) }
  }
}

// A tree with no blocks has one node, which no call checks, since it has nothing to protect.
spec fn Sums.is_sound_if_empty(self) -> Bool {
  @block_count() > 0 or @stale.holds(1, 0) or @array.at(1, 0) == @array.due(1, 0)
}

// Of the nodes above any block, this tree has just the disagreements that the other one had. So no
// damage has been hidden, and none has been made.
pub spec fn Sums.has_damage_of(self, before: Sums) -> Bool {
  opaque

  (@is_sound_if_empty() or not before.is_sound_if_empty()) and every level in 1..=max_level {
    every index in 0..max_blocks {
      @disagrees(level, index)
        == (before.disagrees(level, index)
          and @block_count() > 0
          and index < nodes_on(@block_count(), level))
    }
  }
}

// This node is the lowest above the blocks first..end that disagrees, and then the first.
pub spec fn Sums.is_first_damage(self, first: Int, end: Int, node: Node) -> Bool {
  opaque

  claim if result {
    @disagrees(node.level, node.index) and not @is_sound_over(first, end)
  }

  @disagrees(node.level, node.index)
    and is_over(first, end, node.level, node.index)
    and @is_sound_before(first, end, node.level, node.index)
}

spec fn Sums.is_sound_before(self, first: Int, end: Int, level: Int, index: Int) -> Bool {
  every low in 1..=max_level {
    every early in 0..max_blocks {
      if @disagrees(low, early) and is_over(first, end, low, early) {
        low > level or (low == level and early >= index)
      }
    }
  }
}

// Each block that both trees have has the same sum in both.
pub spec fn Sums.has_blocks_of(self, other: Sums) -> Bool {
  every block in 0..min(@block_count(), other.block_count()) { @at(0, block) == other.at(0, block) }
}

// The same, apart from the blocks first..end.
pub spec fn Sums.has_blocks_of_except(self, other: Sums, first: Int, end: Int) -> Bool {
  every block in 0..min(@block_count(), other.block_count()) {
    first <= block < end or @at(0, block) == other.at(0, block)
  }
}

// If the tree has tiles, it had them before, and with the same sum for a block of zeros.
pub spec fn Sums.keeps_zero_sum_of(self, before: Sums) -> Bool {
  @zero_sum() is none or @zero_sum() == before.zero_sum()
}

// What the tiles take a whole block of zeros' sum to be, if there are any.
pub spec fn Sums.zero_sum(self) -> u64? {
  if @array.tiles.is_empty() { none } else { @array.zero_sums[0] }
}

pub fn Sums.new() -> Sums {
  claim result.block_count() == 0 and result.is_sound() and result.zero_sum() is none
  claim not result.needs_refresh()

  var bytes = List<u8>()
  bytes.put_le64(checksum.node_sum(1, []))
  proof flat_size_of_nothing()
  array = Array.of_flat_levels(bytes, 0)
  proof hash_of_bytes(1, array.child_sums(1, 0), [])
  Sums.of(array)
}

fn Sums.of(take array: Array) -> Sums {
  proved require array.is_valid()
  claim identical(result.array, array) and not result.needs_refresh()

  Sums { array }
}

pub fn Sums.block_count(self) -> Size { @array.block_count }

pub fn Sums.shrink_to_fit(edit self) {
  claim @block_count() == (old self).block_count()
  claim @has_blocks_of(old self) and @keeps_zero_sum_of(old self) and @has_damage_of(old self)

  @array.shrink_to_fit()
  proof same_sums(old self, self)
}

inline fn Sums.is_damaged(self, node: Node) -> Bool {
  proved require node.level > 0, @array.has(node.level, node.index)
  claim if @block_count() > 0 { result == @disagrees(node.level, node.index) }
  claim if @block_count() == 0 { result == not @is_sound_if_empty() }

  proof levels_narrow(@block_count(), node.level)

  // A low node is seldom stale, and its mark is seldom in the cache, so that's looked at last.
  if node.level < tile_level {
    return @array.sum(node) != @array.sum_of_children(node) and not @stale.has(node)
  }

  not @stale.has(node) and @array.sum(node) != @array.sum_of_children(node)
}

pub fn Sums.needs_refresh(self) -> Bool {
  // Level 1 speaks for all of them.
  claim result or every level in 1..=max_level {
    every index in 0..max_blocks { not @is_marked(level, index) }
  }

  @stale.levels.size > 1 and not @stale.levels[1].is_empty()
}

pub fn Sums.top_sum(self) -> u64 {
  require not @needs_refresh()
  claim result == @at(height(@block_count()), 0)

  @array.sum(@array.top())
}

pub fn Sums.block_sum(self, block: Size) -> u64 {
  require block < @block_count()
  claim result == @at(0, block)

  @array.sum(Node { level: 0, index: block })
}

// Returns the sum of a whole block of zeros, if this block is in a tile, and so is likely to be
// one.
pub inline fn Sums.likely_zero_sum(self, block: Size) -> u64? {
  claim result is none or block >= @block_count() or result == @zero_sum()

  if block < @array.flat_count { none } else { @array.zero_sums[0] }
}

// The later blocks are in tiles.
pub fn Sums.flat_count(self) -> Size { @array.flat_count }

// Whether the blocks first..end share a path that's marked already, so that there's nothing on it
// to check, or to mark.
pub inline fn Sums.is_path_stale(self, first: Size, end: Size) -> Bool {
  require first < end
  claim result == (first / fan_out == (end - 1) / fan_out and @is_marked(1, first / fan_out))
  claim if result { @is_sound_over(first, end) }

  proof stale_path_is_sound(self, first, end)
  index = ancestor(first, 1)
  index == ancestor(end - 1, 1) and @stale.has(Node { level: 1, index })
}

// Starts to load the lower part of a block's path into the cache. The rest is usually there.
pub fn Sums.prefetch_path(self, block: Size) {
  proved require block < @block_count()

  if block < @array.flat_count {
    for level in 0..tile_level { @array.prefetch_group(level, ancestor(block, level)) }
  } else {
    for level in tile_level..tile_level + 2 { @array.prefetch_group(level, ancestor(block, level)) }
    @array.tiles.prefetch(@array.tile_number(Node { level: 0, index: block }))
  }
}

// Starts to load the first entries of a block's tile, if it's in one. Call it a while after
// `prefetch_path`, which loads where those are.
pub inline fn Sums.prefetch_entries(self, block: Size) {
  require block < @block_count()

  @array.prefetch_entries(block)
}

// Returns the lowest node above the blocks first..end that disagrees with its children.
pub fn Sums.damage_above(self, first: Size, end: Size) -> Node? {
  require first < end <= @block_count()
  claim if result is some(node) {
    @is_first_damage(first, end, node)
  } else {
    @is_sound_over(first, end)
  }

  for level in 1..top_level(@block_count()) + 1 {
    // No lower node disagrees, so the first that does is the one to blame.
    invariant @is_sound_before(first, end, level, 0)

    for index in ancestor(first, level)..ancestor(end - 1, level) + 1 {
      node = Node { level, index }
      if @is_damaged(node) { return node }
    }
  }

  none
}

// Sets the sums of the blocks first..end, adds any that are new, and marks their paths. Ask
// `damage_above` first, about the last block too if any are new: once a node is stale, the next
// refresh takes all of its children on trust.
pub inline fn Sums.set_blocks(edit self, first: Size, end: Size, sum_of: fn(Size) -> u64) {
  require first < end, first <= @block_count()
  claim @block_count() == max((old self).block_count(), end)
  claim every block in first..end { @at(0, block) == sum_of(block) }
  claim @has_blocks_of_except(old self, first, end)
    and @keeps_zero_sum_of(old self)
    and @has_marked(first, end)
  claim if (old self).is_sound_over(first, end) { @has_damage_of(old self) }

  was_stale = @is_path_stale(first, end)
  @array.set_blocks(first, end, sum_of)
  if not was_stale { @stale.mark_paths(top_level(@array.block_count), first, end) }

  proof if was_stale {
    path_was_marked(old @stale, old @array.block_count, first, end)
  }

  proof marks_stay_closed(
    old @stale,
    @stale,
    old @array.block_count,
    @array.block_count,
    first,
    end,
    1,
  )
  proof changed_paths(old self, self, first, end)
}

// Every node above the blocks first..end waits for a refresh.
pub spec fn Sums.has_marked(self, first: Int, end: Int) -> Bool {
  opaque

  claim if result { @needs_refresh() }

  @needs_refresh() and every level in 1..=height(@block_count()) {
    every index in 0..max_blocks {
      if is_over(first, end, level, index) { @is_marked(level, index) }
    }
  }
}

// Sets the sum of a block whose path is marked already.
pub inline fn Sums.set_stale_block(edit self, block: Size, sum: u64) {
  require block < @block_count(), @is_path_stale(block, block + 1)
  claim @block_count() == (old self).block_count() and @at(0, block) == sum
  claim @has_blocks_of_except(old self, block, block + 1)
    and @keeps_zero_sum_of(old self)
    and @has_marked(block, block + 1)
  claim @has_damage_of(old self)

  @array.set_sum(Node { level: 0, index: block }, sum)
  proof path_was_marked(@stale, @array.block_count, block, block + 1)
  proof changed_paths(old self, self, block, block + 1)
}

// Drops blocks at the end. That marks the path of the last block that's kept, so ask `damage_above`
// about it first.
pub fn Sums.truncate(edit self, block_count: Size) {
  require block_count <= @block_count()
  claim @block_count() == block_count and @has_blocks_of(old self) and @keeps_zero_sum_of(old self)
  claim if block_count == (old self).block_count() {
    identical(self, old self)
  } else {
    @needs_refresh()
  }

  claim if block_count == 0 or (old self).is_sound_over(block_count - 1, block_count) {
    @has_damage_of(old self)
  }

  if block_count == @block_count() { return }

  @array.resize(block_count)
  @array.flatten_if_dense()

  // A tree with no blocks still has the node above block 0.
  end = max(block_count, 1)
  @stale.mark_paths(top_level(block_count), end - 1, end)

  proof marks_stay_closed(old @stale, @stale, old @array.block_count, block_count, end - 1, end, 1)
  proof marked_paths(old @stale, self, end - 1, end)
  proof if block_count > 0 { changed_paths(old self, self, end - 1, end) }
}

// Adds blocks of zeros, which each have the sum `zero_sum`, until there are `block_count`. As with
// `set_blocks`, ask `damage_above` about the last block first.
pub fn Sums.add_zeros(edit self, block_count: Size, zero_sum: u64) {
  require block_count > @block_count()
  spec count = (old self).block_count()
  claim @block_count() == block_count and @needs_refresh() and @has_blocks_of(old self)
  claim if ((old self).zero_sum() else zero_sum) == zero_sum {
    (@zero_sum() else zero_sum) == zero_sum
      and every block in count..block_count { @at(0, block) == zero_sum }
  }

  claim if (old self).is_sound_over(count, max_blocks) { @has_damage_of(old self) }

  match @array.plan_for_zeros(block_count, zero_sum) {
    :stay_flat => return @add_flat_zeros(block_count, zero_sum)
    :keep_tiles => {}
    :start_ahead(boundary) => @add_flat_zeros(boundary, zero_sum)
    :start_behind(boundary) => {
      @array.move_to_tile(boundary, zero_sum)
      proof same_sums(old self, self)
    }
  }

  spec flat = self
  @add_tiled_zeros(block_count, zero_sum)
  proof if (old self).is_sound_over(count, max_blocks) {
    sound_over_less(flat, count, max_blocks, flat.block_count(), block_count)
    damage_carries_on(old self, flat, self)
  }
}

inline fn Sums.add_flat_zeros(edit self, block_count: Size, zero_sum: u64) {
  proved require block_count >= @block_count()
  spec count = (old self).block_count()
  claim if (old self).is_sound_over(count, max_blocks) { @has_damage_of(old self) }

  first = @block_count()
  if first < block_count { @set_blocks(first, block_count, _ => zero_sum) }
  proof if (old self).is_sound_over(count, max_blocks) and first < block_count {
    sound_over_less(old self, count, max_blocks, first, block_count)
  }
}

fn Sums.add_tiled_zeros(edit self, block_count: Size, zero_sum: u64) {
  proved require block_count > @block_count()
  proved require @zero_sum() is not none
    or (@block_count() > 0 and @block_count() % tile_blocks == 0)
  spec count = (old self).block_count()
  claim @block_count() == block_count and @needs_refresh() and @has_blocks_of(old self)
  claim @zero_sum() == ((old self).zero_sum() else zero_sum)
  claim every block in count..block_count { @zero_sum() == @at(0, block) }
  claim if (old self).is_sound_over(count, block_count) { @has_damage_of(old self) }

  first = @block_count()
  @array.add_tiled_zeros(block_count, zero_sum)

  // A full node in a tile has the right sum already, if all of its blocks are new.
  top = top_level(block_count)
  @stale.mark_edges(top, first, block_count, proof_only(first))
  proof zeros_agree(@array, first)
  prove every level in 1..=max_level { above(first, level) <= above(block_count - 1, level) }

  proof changed_paths(old self, self, first, block_count)
}

// Marks every node, apart from those in tiles that can only have the sum of zeros.
pub fn Sums.mark_all(edit self) {
  claim @is_sound()
    and @block_count() == (old self).block_count()
    and @has_blocks_of(old self)
    and @keeps_zero_sum_of(old self)

  (top, end) = (top_level(@block_count()), max(@block_count(), 1))
  proof valid_parts(@array)
  @mark_blocks(0, max(@array.flat_count, 1))
  @stale.mark_edges(top, 0, end, proof_only(@array.block_count))
  spec marked = self
  for number in 0..@array.tiles.size {
    for index in 0..@array.tiles[number].count() {
      invariant @stale.includes(marked.stale) and @stale.covers(@array, number, index)
      invariant every done in 0..number { @stale.covers(@array, done, @array.tiles[done].count()) }

      (node, _) = @array.entry(number, index)
      block = node.first_block()
      @mark_blocks(block, block + 1)
    }
  }

  proof all_marked(self)
}

fn Sums.mark_blocks(edit self, first: Size, end: Size) {
  proved require first < end <= max(@block_count(), 1)
  claim identical(@array, old @array) and @stale.includes(old @stale)
  claim @stale.adds_paths_to(old @stale, first, end, 1, height(@array.block_count))

  @stale.mark_paths(top_level(@array.block_count), first, end)
  proof marks_stay_closed(old @stale, @stale, @array.block_count, @array.block_count, first, end, 1)
}

// Recomputes each stale node once, and no others.
pub fn Sums.refresh(edit self) {
  claim terminates
  claim not @needs_refresh() and @block_count() == (old self).block_count()
  claim @has_blocks_of(old self) and @keeps_zero_sum_of(old self) and @has_damage_of(old self)

  for level in 1..max(1, @stale.levels.size) {
    // The levels are refreshed from the bottom, so each node's children are done before it.
    invariant @array.is_refreshed_below(old @array, old @stale, level)

    if @stale.levels[level].is_empty() { break }

    spec before = @array
    @array.refresh_level(level, edit @stale.levels[level])
    proof refreshed_a_level(old @array, before, @array, old @stale, level)
  }

  proof no_marks(@stale, height(@array.block_count))
  proof refreshed_all(old self, self)
}

// The stale nodes below a level have their children's sums, and no other sum has changed.
spec fn Array.is_refreshed_below(self, before: Array, stale: Stale, end: Int) -> Bool {
  every level in 0..=max_level {
    every index in 0..nodes_on(@block_count, level) {
      @at(level, index)
        == if level < end and stale.holds(level, index) {
          @due(level, index)
        } else {
          before.at(level, index)
        }
    }
  }
}

inline fn Array.refresh_level(edit self, level: Level, edit pending: Marks) {
  proved require @is_valid(), level > 0
  claim @differs_only_on(old self, level) and pending.is_empty()
  claim every index in 0..nodes_on(@block_count, level) {
    @is_refreshed_if((old pending).holds(index), old self, level, index)
  }

  while not pending.is_empty() {
    invariant every index in 0..nodes_on(@block_count, level) {
      ((old pending).holds(index) or not pending.holds(index))
        and @is_refreshed_if(
          (old pending).holds(index) and not pending.holds(index),
          old self,
          level,
          index,
        )
    }

    decreases pending.page_count()

    (first, words) = pending.pop_page()
    proof same_level_below(old self, self, level)
    @refresh_page(level, first, words)
  }
}

// Recomputes the nodes from `first` on whose bits are set, apart from any that were cut off.
inline fn Array.refresh_page(
  edit self,
  level: Level,
  first: marks.Index,
  words: [u64; marks.page_words],
) {
  proved require @is_valid(), level > 0, first % marks.page_bits == 0
  claim @differs_only_on(old self, level)
  claim every index in 0..nodes_on(@block_count, level) {
    is_marked = first <= index < first + marks.page_bits
      and has_bit(words[index % marks.page_bits / 64], index % 64)
    @is_refreshed_if(is_marked, old self, level, index)
  }

  for place in 0..marks.page_words {
    invariant every index in 0..nodes_on(@block_count, level) {
      is_done = first <= index < first + 64 * place
        and has_bit(words[index % marks.page_bits / 64], index % 64)
      @is_refreshed_if(is_done, old self, level, index)
    }

    proof same_level_below(old self, self, level)
    if words[place] != 0 { @refresh_word(level, first + 64 * place, words[place]) }
  }
}

fn Array.refresh_word(edit self, level: Level, first: marks.Index, word: u64) {
  proved require @is_valid(), level > 0, first % 64 == 0
  claim @differs_only_on(old self, level)
  claim every index in 0..nodes_on(@block_count, level) {
    @is_refreshed_if(
      first <= index < first + 64 and has_bit(word, index % 64),
      old self,
      level,
      index,
    )
  }

  end = width(@block_count, level)
  var left = word
  while left != 0 {
    invariant @differs_only_on(old self, level)
    invariant every bit in 0..64 { has_bit(word, bit) or not has_bit(left, bit) }
    invariant every index in 0..end {
      is_done =
        first <= index < first + 64 and has_bit(word, index % 64) and not has_bit(left, index % 64)
      @is_refreshed_if(is_done, old self, level, index)
    }

    decreases left

    proof lowest_of_64(left)
    index = first + left.trailing_zeros()
    left &= left - 1
    if index < end {
      proof same_children(old self, self, level, index)
      node = Node { level, index }
      @set_sum(node, @sum_of_children(node))
    }
  }
}

spec fn Array.differs_only_on(self, before: Array, level: Int) -> Bool {
  @is_valid() and @has_shape_of(before) and @differs_only_at(before, level, 0, max_blocks)
}

// The node has the sum that its children gave, or else the one that it had.
spec fn Array.is_refreshed_if(self, is_done: Bool, before: Array, level: Int, index: Int) -> Bool {
  @at(level, index) == if is_done { before.due(level, index) } else { before.at(level, index) }
}
