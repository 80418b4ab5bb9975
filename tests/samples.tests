import random
import sumtree { Memory }

pub fn noise(size: Size, seed: Int = 1) -> List<u8> {
  var rng = random.new(seed)
  rng.bytes(size)
}

pub fn noisy_file(size: Size) -> Memory { Memory { bytes: noise(size) } }
