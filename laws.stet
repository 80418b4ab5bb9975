// The package's rules, as they follow from the claims of its calls. In each, `contents` is what the
// file would hold if nothing had been damaged.

part of sumtree

// A read succeeds if its own blocks and their paths are sound, whatever else is damaged.
pub proof fn sound_read_succeeds(tree: Tree, file: Memory, contents: [u8], at: Int, size: Int) {
  require tree.is_lawful(), tree.describes(contents), tree.has_range(at, size), size > 0

  spec first = tree.block_at(at)
  spec end = tree.block_at(at + size - 1) + 1

  require tree.is_sound() or tree.sums.is_sound_over(first, end)
  require every block in first..end {
    tree.block_in(file.bytes, block) == tree.block_in(contents, block)
  }

  claim tree.read(file, at, size) == contents[at..at + size]

  sums.nothing_to_check(tree.sums, first, end)
  blocks_of_range(tree, at, size)
  prove every block in first..end { tree.block_matches(file.bytes, 0, block) } by {
    block_against_contents(tree, file.bytes, contents, block)
  }

  same_blocks_same_bytes(tree, file.bytes, contents, at, size)
}

// A read never gives wrong bytes, unless a damaged block has the right sum by chance.
pub proof fn read_is_right(tree: Tree, file: Memory, contents: [u8], at: Int, size: Int) {
  require tree.is_lawful(), tree.describes(contents)
  require every block in 0..tree.block_count() { not tree.collides(file.bytes, contents, block) }
  claim if tree.read(file, at, size) returns data { data == part(contents, at, at + size) }

  if size > 0 and tree.has_range(at, size) and tree.passes(file.bytes, at, size) {
    blocks_of_range(tree, at, size)
    prove every block in tree.block_at(at)..tree.block_at(at + size - 1) + 1 {
      tree.block_in(file.bytes, block) == tree.block_in(contents, block)
    } by {
      block_against_contents(tree, file.bytes, contents, block)
    }

    same_blocks_same_bytes(tree, file.bytes, contents, at, size)
  }
}

// A read never blames a block that's right, or a node of a sound tree.
pub proof fn blame_is_deserved(tree: Tree, file: Memory, contents: [u8], at: Int, size: Int) {
  require tree.is_lawful(), tree.describes(contents)
  claim if tree.read(file, at, size) fails Damage.node(_) { not tree.is_sound() }
  claim if tree.read(file, at, size) fails Damage.block(block) {
    tree.block_in(file.bytes, block) != tree.block_in(contents, block)
  }

  if size > 0 and tree.has_range(at, size) {
    blocks_of_range(tree, at, size)
    sums.nothing_to_check(tree.sums, tree.block_at(at), tree.block_at(at + size - 1) + 1)
    prove every block in 0..tree.block_count() {
      tree.block_matches(file.bytes, 0, block)
        or tree.block_in(file.bytes, block) != tree.block_in(contents, block)
    } by {
      block_against_contents(tree, file.bytes, contents, block)
    }
  }
}
