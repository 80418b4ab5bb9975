// Lemmas on saving and loading.

part of sums

proof fn counts_add_up(counts: [u8], number: Int, later: Int) {
  require 0 <= number < later
  decreases later
  claim entries_before(counts, number) + count_at(counts, number)
    == entries_before(counts, number + 1)
  claim entries_before(counts, number + 1) <= entries_before(counts, later)

  unfold entries_before(counts, later)
  if number + 1 < later { counts_add_up(counts, number, later - 1) }
}

proof fn zero_sums_follow(zero_sums: ZeroSums) {
  require are_zero_sums(zero_sums)
  claim every level in 0..tile_level { zero_sums[level] == zero_sum_on(level, zero_sums[0]) }

  unfold are_zero_sums(zero_sums)
  unfold zero_sum_on(2, zero_sums[0]) 3
}

// The array is the saved bytes without their index.
spec fn Array.was_cut_from(self, bytes: [u8]) -> Bool {
  @is_laid_out()
    and @flat_count == saved_flat_count(bytes)
    and @tiles.size == saved_tile_count(bytes, @block_count)
    and @bytes == span(bytes, 0, bytes.size - 8 - 4 * @tiles.size)
    and every level in 0..16 {
      @starts[level] == level_start(@flat_count, @block_count, level)
    }
}

spec fn Array.has_saved_tiles(self, bytes: [u8]) -> Bool {
  every number in 0..@tiles.size {
    @tile(number)
      == saved_tile(saved_entries(bytes, @block_count), saved_counts(bytes, @block_count), number)
  }
}

proof fn loaded_tiles(array: Array, bytes: [u8]) {
  require is_packed(bytes, array.block_count, true), array.was_cut_from(bytes)
  require have_counts(array.tiles, saved_counts(bytes, array.block_count))
  claim array.has_saved_tiles(bytes) and array.are_tiles_ordered() and array.are_tiles_trimmed()

  (entries, counts) =
    (saved_entries(bytes, array.block_count), saved_counts(bytes, array.block_count))
  prove entries == array.bytes[array.starts[15]..]
  prove every number in 0..array.tiles.size {
    array.tile(number) == saved_tile(entries, counts, number)
  } by {
    tile_is_inside(array, number)
    unfold saved_tile(entries, counts, number)
  }
}

proof fn loaded_sums(before: Array, after: Array, bytes: [u8]) {
  require before.was_cut_from(bytes), before.has_saved_tiles(bytes), not before.tiles.is_empty()
  require after.is_valid(), after.has_shape_of(before), after.was_fitted_from(before)
  claim after.has_levels_in(bytes, after.flat_count)
    and after.has_tiles_in(bytes, after.zero_sums[0])

  valid_parts(after)
  same_levels(before, after)
  zero_sums_follow(after.zero_sums)
  prove every level in 0..=max_level {
    every index in 0..after.flat_nodes(level) {
      after.at(level, index)
        == word_at(bytes, level_start(after.flat_count, after.block_count, level) + 8 * index)
    }
  } by {
    level_has_room(before, level)
    same_word(before.bytes, 0, bytes, 0, before.bytes.size, before.starts[level] + 8 * index)
    unfold after.at(level, index)
    unfold before.slot(level, index)
  }

  prove every level in 0..tile_level {
    every index in after.flat_nodes(level)..nodes_on(after.block_count, level) {
      after.at(level, index)
          == (stored(before.tile(after.tile_of(level, index)), place_of(level, index))
            else after.zero_sums[level])
        and 0 <= after.tile_of(level, index) < after.tiles.size
    }
  } by {
    node_in_tile(after, level, index)
    number = after.tile_of(level, index)
    unfold is_trimmed_from(before.tile(number), after.tile(number), after.blocks_from(number))
    unfold after.at(level, index)
  }
}

// Two trees that the same bytes stand for have the same sums, damaged or not.
pub proof fn bytes_decide_sums(
  one: Sums,
  other: Sums,
  bytes: [u8],
  has_tiles: Bool,
  zero_sum: u64,
) {
  require one.block_count() == other.block_count(),
    not one.needs_refresh(),
    not other.needs_refresh()
  require one.is_packed_in(bytes, has_tiles, zero_sum),
    other.is_packed_in(bytes, has_tiles, zero_sum)
  claim one.has_blocks_of(other, 0, 0)
    and one.has_damage_of(other)
    and one.top_sum() == other.top_sum()

  unfold one.is_packed_in(bytes, has_tiles, zero_sum)
  unfold other.is_packed_in(bytes, has_tiles, zero_sum)
  prove one.array.keeps_sums_of(other.array)
  levels_narrow(one.block_count(), height(one.block_count()))
  same_sums(other, one)
}
