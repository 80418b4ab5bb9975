// Runs generated steps on a tree and on a plain list of bytes.

import sumtree { Memory, Tree }
import ../core/plain
import ./samples { noise, noisy_file }

// With blocks this small, files of this size have trees of one to three levels of nodes.
type SmallBlock = Int where 1 <= it <= 5
type Amount = Int where 0 <= it <= 600

type Step =
  | write(Amount, Amount)
  | write_past_end(Amount, Amount)
  | append(Amount)
  | append_zeros(Amount)
  | truncate(Amount)
  | refresh
  | save_and_load

data World { tree: Tree, file: Memory, expected: List<u8> }

fn World.new(size: Amount, block_size: SmallBlock) -> World {
  file = noisy_file(size)
  World { tree: Tree.build(file, block_size), file, expected: file.bytes }
}

// If the tree refuses a step, then `expected` doesn't change.
fn World.apply(edit self, step: Step, seed: Int) {
  match step {
    :write(place, size) => {
      at = place % (@expected.size + 1)
      data = noise(size, seed)
      @tree.write(edit @file, at, data)
      @expected.replace_range(at, min(at + size, @expected.size), data)
    }
    :write_past_end(gap, size) => {
      data = noise(size, seed)
      @tree.write(edit @file, @expected.size + gap, data)
      if size > 0 { @expected.extend(List.filled(gap, u8(0)) + data) }
    }
    :append(size) => {
      data = noise(size, seed)
      @tree.append(edit @file, data)
      @expected.extend(data)
    }
    :append_zeros(count) => {
      @tree.append_zeros(edit @file, count)
      @expected.grow_by(count, 0)
    }
    :truncate(place) => {
      size = place % (@expected.size + 1)
      @tree.truncate(edit @file, size)
      @expected.truncate(size)
    }
    :refresh => { @tree.refresh() }
    :save_and_load => {
      @tree.refresh()
      @tree = Tree.from_bytes(@tree.to_bytes())
    }
  }
}

test "after any steps, reads are right and a refresh gives the root from scratch" (
  size: Amount,
  block_size: SmallBlock,
  steps: List<Step>,
) {
  var world = World.new(size, block_size)
  for seed, step in steps + [Step.refresh] {
    world.apply(step, seed)
    expect world.file.bytes == world.expected
    expect world.tree.read(world.file, 0, world.tree.size) == world.expected
    if step is :refresh {
      expect world.tree.root() == plain.root(world.expected, block_size)
      expect world.tree.root() == Tree.build(world.file, block_size).root()
      expect world.tree.to_bytes() == Tree.build(world.file, block_size).to_bytes()
    }
  }
}

test "while the file decays, exactly the blocks that are still right can be read" (
  size: Amount,
  block_size: SmallBlock,
  steps: List<(Amount, Step)>,
) {
  var world = World.new(size, block_size)
  for seed, (place, step) in steps {
    if world.tree.size > 0 { world.file.bytes[place % world.tree.size] ^= 16 }
    world.apply(step, seed) catch sumtree.Damage(_) {}
  }

  for block, expected in world.expected.chunks(block_size).list() {
    at = block * block_size
    if world.file.bytes[at..at + expected.size] == expected {
      expect world.tree.read(world.file, at, expected.size) == expected
    } else {
      expect world.tree.read(world.file, at, expected.size) fails sumtree.Damage.block(block)
    }
  }

  expect world.tree.refresh() == plain.root(world.expected, block_size)
}

fn plain_differences(a: [u8], b: [u8], block_size: Size) -> List<Size> {
  var blocks = List<Size>()
  for block in 0..max(a.size, b.size).ceil_div(block_size) {
    if a.chunks(block_size).get(block) != b.chunks(block_size).get(block) { blocks.push(block) }
  }

  blocks
}

test "a comparison lists exactly the blocks that steps have changed" (
  size: Amount,
  block_size: SmallBlock,
  steps: List<Step>,
) {
  before = World.new(size, block_size)
  var after = copy before
  for seed, step in steps + [Step.refresh] { after.apply(step, seed) }

  expected = plain_differences(before.expected, after.expected, block_size)
  expect before.tree.differing_blocks(after.tree) == expected
  expect after.tree.differing_blocks(before.tree) == expected
}
