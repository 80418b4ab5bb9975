import random
import sumtree { BlockRange, Memory, Source, Storage, Tree }

pub fn noise(size: Size, seed: Int = 1) -> List<u8> {
  var rng = random.new(seed)
  rng.bytes(size)
}

pub fn noisy_file(size: Size) -> Memory { Memory { bytes: noise(size) } }

// Returns a copy of the tree with one of its sums damaged. `word` is its place in the saved array.
pub fn with_damaged_sum(tree: Tree, word: Size) -> Tree {
  var bytes = tree.to_bytes()
  bytes[8 * word + 3] ^= 1
  Tree.from_bytes(bytes)
}

pub fn blocks(first: Size, last: Size) -> BlockRange { BlockRange { first, last } }

// Returns the letters from a to z, and their tree in blocks of 4 bytes, freshly loaded.
pub fn alphabet() -> (Tree, Memory) {
  file = Memory { bytes: "abcdefghijklmnopqrstuvwxyz".bytes }
  (Tree.from_bytes(Tree.build(file, 4).to_bytes()), file)
}

// A file of zeros that takes any size, and counts its writes.
pub data Bottomless { writes: Int = 0 }

pub Bottomless is Source {
  fn read_at(self, _at: Size, edit into: [u8]) -> Size {
    into.fill(0)
    into.size
  }
}

pub Bottomless is Storage {
  fn write_at(edit self, _at: Size, _data: [u8]) { @writes += 1 }
  fn resize(edit self, _size: Size) {}
}
