// A tree as bytes, so that opening a file doesn't mean reading all of it. The format is a run of
// little-endian 64-bit words: each level's sums from the bottom up, and then a footer that has the
// file's size, the block size, the root and the text "sumtree1".
//
// The tree of a file that's mostly zeros ends with "sumtree2" instead. Its levels 0 to 2 stop after
// some number of blocks, and the rest of their sums are in tiles (core/tiles.stet). Between the
// levels and the footer, it has each tile's entries, then each tile's count of entries in 16 bits,
// then those counts again, and then that number of blocks.

part of sumtree

const flat_signature = "sumtree1"
const tiled_signature = "sumtree2"
const footer_size = 32

pub type LoadError = not_a_tree | wrong_size | wrong_root

LoadError is Shown {
  fn text(self) -> Text {
    match self {
      :not_a_tree => "the bytes don't end with a checksum tree's footer"
      :wrong_size => "the saved checksum tree isn't of the size that its footer gives"
      :wrong_root => "the saved checksum tree disagrees with the root in its footer"
    }
  }
}

pub fn Tree.to_bytes(self) -> List<u8> fails NeedsRefresh {
  claim fails == @needs_refresh()

  root = @root()
  var (bytes, has_tiles) = @sums.pack(@block_size, spare: footer_size)
  bytes.put_le64(u64(@size))
  bytes.put_le64(u64(@block_size))
  bytes.put_le64(root)
  bytes.extend(if has_tiles { tiled_signature } else { flat_signature })
  bytes
}

// Keeps the list as the tree's array, and checks only the root. The other sums are checked by the
// calls that use them, so damage to one doesn't cost you the rest.
pub fn Tree.from_bytes(take bytes: List<u8>) -> Tree fails LoadError {
  has_tiles = bytes.ends_with(tiled_signature)
  if bytes.size < footer_size or not (has_tiles or bytes.ends_with(flat_signature)) {
    fail :not_a_tree
  }

  footer = bytes.split_off(bytes.size - footer_size)
  size = Size.of(footer.load_le64(0)) else fail :not_a_tree
  block_size = BlockSize.of(footer.load_le64(8)) else fail :not_a_tree
  block_count = size.ceil_div(block_size)
  unpacked = if has_tiles {
    Sums.unpack_with_tiles(bytes, block_count, block_size)
  } else {
    Sums.unpack(bytes, block_count)
  }

  loaded = unpacked else fail :wrong_size
  prove loaded.block_count() == size.ceil_div(block_size)
  tree = Tree { size, block_size, sums: loaded }
  if tree.fresh_root() != footer.load_le64(16) { fail :wrong_root }
  tree
}
