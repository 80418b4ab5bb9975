// A tree as bytes, so that opening a file doesn't mean reading all of it. The format is a run of
// little-endian 64-bit words: each level's sums from the bottom up, and then a footer that has the
// file's size, the block size, the root and the text "sumtree1".

part of sumtree

const signature = "sumtree1"
const footer_size = 32

pub type LoadError = not_a_tree | wrong_size | wrong_root

LoadError is Shown {
  fn text(self) -> Text {
    match self {
      :not_a_tree => "the bytes don't end with a checksum tree's footer"
      :wrong_size => "the saved checksum tree isn't of the size that its footer gives"
      :wrong_root => "the saved checksum tree disagrees with the root in its footer"
    }
  }
}

pub fn Tree.to_bytes(self) -> List<u8> fails NeedsRefresh {
  claim fails == @needs_refresh()

  root = @root()
  var bytes = @sums.pack(spare: footer_size)
  bytes.put_le64(u64(@size))
  bytes.put_le64(u64(@block_size))
  bytes.put_le64(root)
  bytes.extend(signature)
  bytes
}

// Keeps the list as the tree's array, and checks only the root. The other sums are checked by the
// calls that use them, so damage to one doesn't cost you the rest.
pub fn Tree.from_bytes(take bytes: List<u8>) -> Tree fails LoadError {
  if bytes.size < footer_size or not bytes.ends_with(signature) { fail :not_a_tree }

  footer = bytes.split_off(bytes.size - footer_size)
  size = Size.of(footer.load_le64(0)) else fail :not_a_tree
  block_size = BlockSize.of(footer.load_le64(8)) else fail :not_a_tree
  unpacked = Sums.unpack(bytes, size.ceil_div(block_size)) else fail :wrong_size
  tree = Tree { size, block_size, sums: unpacked }
  if tree.fresh_root() != footer.load_le64(16) { fail :wrong_root }
  tree
}
