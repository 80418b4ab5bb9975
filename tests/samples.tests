import random
import sumtree { BlockRange, Memory, Tree }

pub fn noise(size: Size, seed: Int = 1) -> List<u8> {
  var rng = random.new(seed)
  rng.bytes(size)
}

pub fn noisy_file(size: Size) -> Memory { Memory { bytes: noise(size) } }

// Returns a copy of the tree with the lowest bit of one sum flipped. `word` is its place in the
// saved array, which for a block's own sum is the block's number.
pub fn with_damaged_sum(tree: Tree, word: Size) -> Tree {
  var bytes = tree.to_bytes()
  bytes[8 * word] ^= 1
  Tree.from_bytes(bytes)
}

pub fn letters_a() -> Memory { Memory { bytes: List.filled(300, u8('a')) } }

// Returns their tree, in blocks of 1 byte.
pub fn tree_of_letters() -> Tree { Tree.build(letters_a(), 1) }

pub fn blocks(first: Size, last: Size) -> BlockRange { BlockRange { first, last } }

// Returns the letters from a to z, and their tree in blocks of 4 bytes, freshly loaded.
pub fn alphabet() -> (Tree, Memory) {
  file = Memory { bytes: "abcdefghijklmnopqrstuvwxyz".bytes }
  (Tree.from_bytes(Tree.build(file, 4).to_bytes()), file)
}
