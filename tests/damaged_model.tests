// Mixes damage to the sums with changes, refreshes and rebuilds, on a file that has tiles. The
// model is the file's bytes and a list of the sums that were flipped, and it gives every call's
// answer.

import sumtree { Damage, Memory, Node, Tree }
import ../core/plain
import ./samples { noise, noisy_file }

type SmallBlock = Int where 1 <= it <= 2
type SumLevel = Int where 0 <= it <= 3
type Count = Int where 1 <= it <= 300

// Steps have to meet each other, so each is a few nodes away from one of these.
type Landmark = last_flip | last_write | end | first_tile | second_tile | start
type Nudge = Int where -20 <= it <= 20
data Place { landmark: Landmark, nudge: Nudge, is_far: Bool }

type Step =
  | flip(Place, SumLevel)
  | write(Place, Count)
  | write_past_end(Count, Count)
  | append(Count)
  | append_zeros(Count)
  | truncate(Place)
  | read(Place, Count)
  | refresh
  | save_and_load
  | rebuild

data World {
  tree: Tree,
  file: Memory,
  expected: List<u8>,
  flipped: List<Node> = [],
  last_flip: Int = 9000,
  last_write: Int = 9000,
}

fn World.new(block_size: SmallBlock) -> World {
  var file = noisy_file(100), tree = Tree.build(file, block_size)
  tree.append_zeros(edit file, 12_900 * block_size - 1)
  World { tree, file, expected: file.bytes }
}

// Returns an offset from 0 to the file's size.
fn World.offset(self, place: Place) -> Size {
  landmark = match place.landmark {
    :last_flip => @last_flip
    :last_write => @last_write
    :end => @expected.size
    :first_tile => 4096 * @tree.block_size
    :second_tile => 8192 * @tree.block_size
    :start => 0
  }

  (landmark + place.nudge * if place.is_far { 67 } else { 3 }).clamp(0, @expected.size)
}

// A flipped sum makes its parent disagree, and its own node too. This returns the lowest and first
// of those that's above the bytes start..end.
fn World.blamed(self, start: Int, end: Int) -> Node? {
  if start < 0 or start >= end { return none }

  parents = @flipped.map(node => Node { level: node.level + 1, index: node.index / 16 })
  above = (@flipped + parents).filter(node => {
    span = @tree.block_size * 16.pow(node.level)
    node.level > 0 and node.index * span < end and start < (node.index + 1) * span
  })

  copy try above.min_by(node => (node.level, node.index))
}

// Returns the model's tree in the format that has every sum.
fn World.saved(self) -> List<u8> {
  var bytes = plain.saved(@expected, @tree.block_size)
  blocks = @expected.size.ceil_div(@tree.block_size)
  for node in @flipped {
    var word = node.index
    for level in 0..node.level { word += blocks.ceil_div(16.pow(level)) }
    bytes[8 * word] ^= 1
  }

  bytes
}

// Refreshes the tree, and returns whether all of its sums are then the model's.
fn World.refreshes_right(edit self) -> Bool {
  @tree.refresh()
  @tree.to_bytes() == Tree.from_bytes(@saved()).to_bytes()
}

fn World.flip(edit self, at: Size, level: SumLevel) {
  span = @tree.block_size * 16.pow(level)
  if at >= @expected.size or span >= @expected.size { return }  // A load checks the top sum.

  expect @refreshes_right()
  @flipped.push_unique(Node { level, index: at / span })
  @last_flip = at

  // The second load has tiles, if the file is still mostly zeros.
  @tree = Tree.from_bytes(Tree.from_bytes(@saved()).to_bytes())
}

fn World.write(edit self, at: Size, data: [u8]) {
  size = @expected.size
  end = min(at + data.size, size)
  if @blamed(min(at, size - 1), end) is some(node) {
    expect @tree.write(edit @file, at, data) fails Damage.node(node)
    return
  }

  @tree.write(edit @file, at, data)
  @expected.grow_to(at + data.size, 0)
  @expected[at..at + data.size].copy_from(data)
  @last_write = at
}

// Tries a write that has one end on a path that may be marked, and the other below the damage.
fn World.write_across_damage(edit self) {
  (start, end) = (min(@last_write, @last_flip), max(@last_write, @last_flip) + 1)
  if end <= @expected.size and @blamed(start, end) is not none {
    @write(start, List.filled(end - start, u8(1)))
  }
}

fn World.append_zeros(edit self, count: Size) {
  if @blamed(@expected.size - 1, @expected.size) is some(node) {
    expect @tree.append_zeros(edit @file, count) fails Damage.node(node)
    return
  }

  @tree.append_zeros(edit @file, count)
  @expected.grow_by(count, 0)
}

fn World.truncate(edit self, size: Size) {
  if @blamed(size - 1, size) is some(node) {
    expect @tree.truncate(edit @file, size) fails Damage.node(node)
    return
  }

  @tree.truncate(edit @file, size)
  @expected.truncate(size)
  block_size = @tree.block_size
  @flipped.retain(node => node.index * block_size * 16.pow(node.level) < size)
}

fn World.read(self, at: Size, end: Size) {
  if @blamed(at, end) is some(node) {
    expect @tree.read(@file, at, end - at) fails Damage.node(node)
  } else {
    expect @tree.read(@file, at, end - at) == @expected[at..end]
  }
}

// A rebuild mends the nodes. A block whose own sum was flipped then has to be written again.
fn World.rebuild(edit self) {
  @tree.rebuild_nodes()
  for node in @flipped.take() {
    if node.level > 0 { continue }

    at = node.index * @tree.block_size
    expect @tree.read(@file, at, 1) fails Damage.block(node.index)
    @tree.write(edit @file, at, @expected[at..].first_items(@tree.block_size))
  }
}

fn World.apply(edit self, step: Step, seed: Int) {
  match step {
    :flip(place, level) => @flip(@offset(place), level)
    :write(place, count) => @write(@offset(place), noise(count, seed))
    :write_past_end(gap, count) => @write(@expected.size + gap * gap % 9001 + 1, noise(count, seed))
    :append(count) => @write(@expected.size, noise(count, seed))
    :append_zeros(count) => @append_zeros(count * count % 9001 + 1)
    :truncate(place) => @truncate(@offset(place))
    :read(place, count) => @read(@offset(place), min(@offset(place) + count, @expected.size))
    :refresh => { @tree.refresh() }
    :save_and_load => {
      @tree.refresh()
      @tree = Tree.from_bytes(@tree.to_bytes())
    }
    :rebuild => @rebuild()
  }
}

type Steps = List<Step> where it.size <= 16

test "whatever is done around damaged sums, they're blamed until a rebuild, and nothing else is" (
  block_size: SmallBlock,
  first_flip: (Place, SumLevel),
  steps: Steps,
) {
  set_time_limit(120s)
  var world = World.new(block_size)
  world.apply(:flip(first_flip.0, first_flip.1), 0)
  for seed, step in steps {
    world.apply(step, seed)
    world.write_across_damage()
  }

  expect world.file.bytes == world.expected
  world.read(0, world.expected.size)
  expect world.refreshes_right()
  world.rebuild()
  expect world.tree.refresh() == plain.root(world.expected, block_size)
}

test "a replay onto a tree with the same damaged sums gives the live tree, damage and all" (
  block_size: SmallBlock,
  flips: [(Place, SumLevel); 2],
  steps: Steps,
) {
  set_time_limit(120s)
  var world = World.new(block_size)
  for (place, level) in flips { world.apply(:flip(place, level), 0) }
  world.apply(:save_and_load, 0)

  var follower = copy world.tree
  for seed, step in steps + [Step.refresh] {
    if step is :flip(_, _) | :save_and_load { continue }  // These would start a new journal.

    world.apply(step, seed)
    if step is :refresh {
      expect follower.replay(world.tree.checkpoint()).fault is none
      expect follower.to_bytes() == world.tree.to_bytes()
    }
  }
}
