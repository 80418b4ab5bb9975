// The package's rules, as they follow from the claims of its calls. In each, `contents` is what the
// file would hold if nothing had been damaged.

part of sumtree

// A read succeeds if its own blocks and their paths are sound, whatever else is damaged.
pub proof fn sound_read_succeeds(tree: Tree, file: Memory, contents: [u8], at: Int, size: Int) {
  require tree.is_lawful(), tree.describes(contents), tree.has_range(at, size), size > 0

  spec first = tree.block_at(at)
  spec end = tree.block_at(at + size - 1) + 1

  require tree.is_sound() or tree.sums.is_sound_over(first, end)
  require every block in first..end {
    tree.block_in(file.bytes, block) == tree.block_in(contents, block)
  }

  claim tree.read(file, at, size) == contents[at..at + size]

  prove every block in first..end { tree.block_matches(file.bytes, 0, block) }

  same_blocks_same_bytes(tree, file.bytes, contents, at, size)
}

// A read never gives wrong bytes, unless a damaged block has the right sum by chance.
pub proof fn read_is_right(tree: Tree, file: Memory, contents: [u8], at: Int, size: Int) {
  require tree.is_lawful(), tree.describes(contents)
  require every block in 0..tree.block_count() { not tree.collides(file.bytes, contents, block) }
  claim if tree.read(file, at, size) returns data { data == part(contents, at, at + size) }

  if size > 0 and tree.has_range(at, size) and tree.passes(file.bytes, at, size) {
    same_blocks_same_bytes(tree, file.bytes, contents, at, size)
  }
}

// A read never blames a block that's right, or a node of a sound tree.
pub proof fn blame_is_deserved(tree: Tree, file: Memory, contents: [u8], at: Int, size: Int) {
  require tree.is_lawful(), tree.describes(contents)
  claim if tree.read(file, at, size) fails Damage.node(_) { not tree.is_sound() }
  claim if tree.read(file, at, size) fails Damage.block(block) {
    tree.block_in(file.bytes, block) != tree.block_in(contents, block)
  }

  if size > 0 and tree.has_range(at, size) {
    prove every block in 0..tree.block_count() {
      tree.block_matches(file.bytes, 0, block)
        or tree.block_in(file.bytes, block) != tree.block_in(contents, block)
    }
  }
}

// The root depends only on the contents and the block size, and not on how the tree came to be.
pub proof fn contents_decide_root(one: Tree, other: Tree, contents: [u8]) {
  require one.block_size == other.block_size, one.describes(contents), other.describes(contents)
  require one.is_sound(), other.is_sound(), not one.needs_refresh(), not other.needs_refresh()
  claim one.root() == other.root()

  sums.blocks_decide_top(one.sums, other.sums)
}

// A refresh or a rebuild doesn't change what a tree describes.
pub proof fn blocks_decide_contents(before: Tree, after: Tree, contents: [u8]) {
  require after.has_blocks_of(before)
  claim after.describes(contents) == before.describes(contents)
}

// No change or refresh damages a sound tree.
pub proof fn stays_sound(before: Tree, after: Tree) {
  require after.has_damage_of(before), before.is_sound()
  claim after.is_sound()
}

// A sound tree finds no fault in a file that it describes.
pub proof fn finds_no_fault(tree: Tree, file: [u8]) {
  require tree.is_lawful(), tree.is_sound(), tree.describes(file)
  claim tree.can_tell(file, file) and every damage: Damage { not tree.has_fault(file, damage) }
}

// Two sound trees can be compared, and the list has exactly the blocks that differ.
pub proof fn comparison_is_exact(one: Tree, other: Tree, mine: [u8], theirs: [u8], block: Size) {
  require one.block_size == other.block_size, one.describes(mine), other.describes(theirs)
  require one.is_sound(), other.is_sound(), not one.needs_refresh(), not other.needs_refresh()

  spec differs = one.block_in(mine, block) != other.block_in(theirs, block)
  claim if one.differing_blocks(other).has(block) { differs }
  claim if differs and one.has_no_collision_with(other, mine, theirs) {
    one.differing_blocks(other).has(block)
  }

  if block < one.block_count() { described_block(one, mine, block) }
  if block < other.block_count() { described_block(other, theirs, block) }
  if block < min(one.block_count(), other.block_count()) {
    sums.differences_show(one.sums, other.sums, block)
  }
}

// However two trees are damaged, a comparison either fails or gives the list of the sound ones.
pub proof fn damage_never_changes_comparison(
  one: Tree,
  other: Tree,
  sound: Tree,
  other_sound: Tree,
  block: Size,
) {
  require one.stands_for(sound), other.stands_for(other_sound)
  claim if one.differing_blocks(other) returns blocks {
    blocks.has(block) == sound.differing_blocks(other_sound).has(block)
  }

  sums.shows_what_sound_trees_do(one.sums, other.sums, sound.sums, other_sound.sums, block)
}

// A tree that applies a checkpoint gets the blocks of the one that gave it, if it had those that
// the checkpoint began with.
internal proof fn checkpoint_carries_every_change(
  live: Tree,
  replayed: Tree,
  checkpoint: Checkpoint,
  base: Sums,
  same_base: Sums,
) {
  require live.is_lawful(), replayed.block_size == live.block_size
  require same_base.has_blocks_of(base)
  require live.is_given_by(checkpoint, base), replayed.is_given_by(checkpoint, same_base)
  claim replayed.has_blocks_of(live)
  claim if live.is_sound()
      and replayed.is_sound()
      and live.has_no_changes()
      and replayed.has_no_changes() {
    replayed.root() == live.root()
  }

  if live.is_sound()
      and replayed.is_sound()
      and live.has_no_changes()
      and replayed.has_no_changes() {
    sums.blocks_decide_top(replayed.sums, live.sums)
  }
}

// A block that isn't in doubt is neither added nor cut by a recovery, and just the same bytes pass
// its check.
pub proof fn recovery_spares_other_blocks(
  before: Tree,
  after: Tree,
  file: [u8]?,
  ranges: [BlockRange],
  block: Size,
  bytes: [u8],
) {
  require after.has_recovered(before, file, ranges), not block_ranges.covers(ranges, block)
  claim (block < after.block_count()) == (block < before.block_count())
  claim if block < after.block_count() {
    after.block_matches(bytes, 0, block) == before.block_matches(bytes, 0, block)
  }

  block_is_in_file(block, after.size, before.block_size)
}

// If only blocks in doubt have changed, the recovered tree describes the file.
pub proof fn recovery_catches_up(
  before: Tree,
  after: Tree,
  contents: [u8],
  file: [u8],
  ranges: [BlockRange],
) {
  require before.describes(contents),
    before.differs_only_in(ranges, file, contents),
    file.size <= 1 << 56
  require block_ranges.are_merged(ranges), after.has_recovered(before, file, ranges)
  claim after.describes(file)

  found_real_size(before, after.size, contents, file, ranges)
  prove every block in 0..after.block_count() { after.block_matches(file, 0, block) } by {
    if not block_ranges.covers(ranges, block) {
      recovery_spares_other_blocks(before, after, file, ranges, block, file)
    }
  }
}
