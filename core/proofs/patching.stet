// Lemmas on patches.

part of sums

proof fn siblings_share_path(sums: Sums, one: Int, other: Int) {
  require one >= 0, other >= 0, one / fan_out == other / fan_out, sums.is_sound_over(one, one + 1)
  claim sums.is_sound_over(other, other + 1)

  prove every level in 1..=max_level { above(one, level) == above(other, level) }
}

proof fn cut_for_patch(before: Sums, cut: Sums, patch: Patch) {
  require before.is_sound_for(patch), cut.block_count() == patch.kept
  require identical(cut, before) or cut.has_damage_of(before)
  claim cut.has_damage_of(before) and cut.has_damage_of(cut)
  claim every each in patch.sums {
    each.block >= patch.kept or cut.is_sound_over(each.block, each.block + 1)
  }

  claim patch.block_count <= patch.kept or cut.is_sound_over(patch.kept - 1, patch.kept)
}

// A change to the blocks first..end hides no damage, if their paths were sound after the cut, or
// they're new and the last path was.
proof fn patched_a_part(cut: Sums, before: Sums, after: Sums, first: Int, end: Int) {
  spec kept = cut.block_count()

  require before.has_damage_of(cut), before.block_count() >= kept
  require cut.is_sound_over(first, end) or (first >= kept and cut.is_sound_over(kept - 1, kept))
  require not before.is_sound_over(first, end) or after.has_damage_of(before)

  claim after.has_damage_of(cut)

  if first >= kept { sound_over_less(cut, kept - 1, kept, first, end) }
  damage_carries_on(cut, before, after)
}

proof fn kept_damage(before: Sums, cut: Sums, after: Sums) {
  require cut.has_damage_of(before),
    after.has_damage_of(cut),
    after.block_count() >= cut.block_count()
  claim after.has_kept_damage_of(before, cut.block_count())

  prove every level in 1..=max_level {
    nodes_on(cut.block_count(), level) <= nodes_on(after.block_count(), level)
  } by {
    more_blocks_more_nodes(cut.block_count(), after.block_count(), level)
  }
}

pub proof fn damage_after_patch(before: Sums, after: Sums, kept: Int) {
  require after.has_kept_damage_of(before, kept)
  claim if before.is_sound() { after.is_sound() }
  claim if kept == min(before.block_count(), after.block_count()) { after.has_damage_of(before) }
}

// A tile has an entry for each of its blocks that isn't zeros.
proof fn blocks_have_entries(array: Array, number: Int) {
  spec start = array.flat_count + tile_blocks * number

  require array.is_valid(), 0 <= number < array.tiles.size

  claim every block in start..min(start + tile_blocks, array.block_count) {
    array.at(0, block) == array.zero_sums[0] or any index in 0..array.tiles[number].count() {
      key(array.tile(number), index) == first_positions[0] + block - start
    }
  }
}
