// A tree as bytes, so that opening a file doesn't mean reading all of it. The format is a run of
// little-endian 64-bit words: each level's sums from the bottom up, and then a footer that has the
// file's size, the block size, the root and the text "sumtree1".
//
// The tree of a file that's mostly zeros ends with "sumtree2" instead. Its levels 0 to 2 stop after
// some number of blocks, and the rest of their sums are in tiles (core/tiles.stet). Between the
// levels and the footer, it has each tile's entries, then each tile's count of entries in 16 bits,
// then those counts again, and then that number of blocks.

part of sumtree

const flat_signature = "sumtree1"
const tiled_signature = "sumtree2"
const footer_size = 32

pub type LoadError = not_a_tree | wrong_size | wrong_root

LoadError is Shown {
  fn text(self) -> Text {
    match self {
      :not_a_tree => "the bytes don't end with a checksum tree's footer"
      :wrong_size => "the saved checksum tree isn't of the size that its footer gives"
      :wrong_root => "the saved checksum tree disagrees with the root in its footer"
    }
  }
}

// The bytes stand for this tree, in one format or the other.
pub spec fn Tree.is_saved_in(self, bytes: [u8]) -> Bool {
  if bytes.size < footer_size or @needs_refresh() { return false }

  body = bytes[..bytes.size - footer_size]
  has_tiles = bytes.ends_with(tiled_signature)
  (has_tiles or bytes.ends_with(flat_signature))
    and @matches_footer_of(bytes)
    and @sums.is_packed_in(body, has_tiles, checksum.zeros_sum(@block_size))
}

pub spec fn Tree.matches_footer_of(self, bytes: [u8]) -> Bool {
  if bytes.size < footer_size or @needs_refresh() { return false }

  footer = bytes[bytes.size - footer_size..]
  footer.load_le64(0) == @size
    and footer.load_le64(8) == @block_size
    and footer.load_le64(16) == @fresh_root()
}

// The two have the same blocks and the same root, and the same nodes disagree in both.
pub spec fn Tree.is_copy_of(self, other: Tree) -> Bool {
  not @needs_refresh()
    and not other.needs_refresh()
    and @has_blocks_of(other)
    and @has_damage_of(other)
    and @fresh_root() == other.fresh_root()
}

pub fn Tree.to_bytes(self) -> List<u8> fails NeedsRefresh {
  claim fails == @needs_refresh()
  claim if succeeds and @is_lawful() { @is_saved_in(result) }

  root = @root()
  var (bytes, has_tiles) = @sums.pack(@block_size, spare: footer_size)
  spec body = bytes
  bytes.put_le64(u64(@size))
  bytes.put_le64(u64(@block_size))
  bytes.put_le64(root)
  bytes.extend(if has_tiles { tiled_signature } else { flat_signature })
  prove bytes[..bytes.size - footer_size] == body and bytes.ends_with(tiled_signature) == has_tiles
  bytes
}

// Keeps the list as the tree's array, and checks only the root. The other sums are checked by the
// calls that use them, so damage to one doesn't cost you the rest.
pub fn Tree.from_bytes(take bytes: List<u8>) -> Tree fails LoadError {
  // Every later check ends at the top sum, so this is what ties it to the root.
  claim if succeeds {
    not result.needs_refresh() and result.matches_footer_of(old bytes)
  }

  claim if succeeds { result.has_no_changes() }
  claim every saved: Tree {
    if saved.is_saved_in(old bytes) { succeeds and result.is_copy_of(saved) }
  }

  has_tiles = bytes.ends_with(tiled_signature)
  if bytes.size < footer_size or not (has_tiles or bytes.ends_with(flat_signature)) {
    fail :not_a_tree
  }

  footer = bytes.split_off(bytes.size - footer_size)
  size = Size.of(footer.load_le64(0)) else fail :not_a_tree
  block_size = BlockSize.of(footer.load_le64(8)) else fail :not_a_tree
  tree = Tree.unpack(bytes, has_tiles, size, block_size) else fail :wrong_size
  if tree.fresh_root() != footer.load_le64(16) { fail :wrong_root }
  tree
}

// Takes all that comes before the footer, and returns none if it isn't of the right size.
fn Tree.unpack(take bytes: List<u8>, has_tiles: Bool, size: Size, block_size: BlockSize) -> Tree? {
  spec zero_sum = checksum.zeros_sum(block_size)
  claim if result is some(tree) { not tree.needs_refresh() }
  claim every saved: Tree {
    if (saved.size, saved.block_size) == (size, block_size)
        and not saved.needs_refresh()
        and saved.sums.is_packed_in(old bytes, has_tiles, zero_sum) {
      result is some(tree) and tree.is_copy_of(saved)
    }
  }

  block_count = size.ceil_div(block_size)
  unpacked = try if has_tiles {
    Sums.unpack_with_tiles(bytes, block_count, block_size)
  } else {
    Sums.unpack(bytes, block_count)
  }

  tree = Tree.of(size, block_size, unpacked)
  prove every saved: Tree {
    if (saved.size, saved.block_size) == (size, block_size)
        and not saved.needs_refresh()
        and saved.sums.is_packed_in(old bytes, has_tiles, zero_sum) {
      tree.is_copy_of(saved)
    }
  } by {
    sums.bytes_decide_sums(tree.sums, saved.sums, old bytes, has_tiles, zero_sum)
  }

  tree
}
