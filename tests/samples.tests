import random
import sumtree { Memory, Tree }

pub fn noise(size: Size, seed: Int = 1) -> List<u8> {
  var rng = random.new(seed)
  rng.bytes(size)
}

pub fn noisy_file(size: Size) -> Memory { Memory { bytes: noise(size) } }

// Returns a copy of the tree with one of its sums damaged. `word` is its place in the saved array.
pub fn with_damaged_sum(tree: Tree, word: Size) -> Tree {
  var bytes = tree.to_bytes()
  bytes[8 * word + 3] ^= 1
  Tree.from_bytes(bytes)
}
