// Runs generated changes, checkpoints and crashes, and checks the journal against plain lists.

import sumtree { Damage, Memory, Tree }
import ../core/plain
import ./samples { blocks, noise, noisy_file }

type SmallBlock = Int where 1 <= it <= 5
type Amount = Int where 0 <= it <= 100

data Zeros { amount: Amount, is_long: Bool }  // A long run is enough to start tiles.

type Step =
  | write(u16, Amount)
  | write_past_end(Zeros, Amount)
  | append(Amount)
  | append_zeros(Zeros)
  | truncate(u16)
  | refresh
  | rebuild
  | checkpoint
  | crash(u16)

data World {
  tree: Tree,
  file: Memory,
  journal: List<u8> = [],

  // The journal's size and the saved tree, at the start and at each checkpoint.
  history: List<(Size, List<u8>)>,

  // Since the last checkpoint: each state of the file, and the blocks that were given data.
  versions: List<List<u8>>,
  given: Set<Size> = Set(),
}

fn World.new(size: Amount, block_size: SmallBlock) -> World {
  file = noisy_file(size)
  tree = Tree.build(file, block_size)
  World { tree, file, history: [(0, tree.to_bytes())], versions: [file.bytes] }
}

fn World.write(edit self, at: Size, data: [u8]) {
  @journal += @tree.notice(at, data.size)
  @tree.write(edit @file, at, data)
  for offset in at..at + data.size { @given.add(offset / @tree.block_size) }
}

fn World.count_of(self, zeros: Zeros) -> Size {
  zeros.amount + if zeros.is_long and @tree.size < 20_000 { 8192 * @tree.block_size } else { 0 }
}

fn World.checkpoint(edit self) {
  @tree.refresh()
  checkpoint = @tree.checkpoint()
  expect checkpoint.size <= 96 + 16 * @given.size
  @journal += checkpoint
  @history.push((@journal.size, @tree.to_bytes()))
  (@versions, @given) = ([], Set())
}

// The file is left with any length between those that it has had since the last checkpoint, and
// with each byte from any of those states. The last record is torn.
fn World.crash(edit self, choice: Size, seed: Int) {
  sizes = @versions.map(bytes => bytes.size).sorted()
  var left = noise(sizes[0] + choice % (sizes[sizes.size - 1] - sizes[0] + 1), seed)
  for at in 0..left.size {
    left[at] = @versions[left[at] % @versions.size].get(at) else 0
  }

  @file.bytes = left

  @tree = Tree.from_bytes(@history[0].1)
  replay = @tree.replay(@journal + @tree.notice(0, 1)[..choice % 40])
  expect replay.bytes_used == @journal.size
  @tree.recover(@file, replay.in_doubt)
  for range in replay.in_doubt {
    for block in range.first..=range.last { @given.add(block) }
  }

  expect @tree.refresh() == plain.root(@file.bytes, @tree.block_size)
}

fn World.apply(edit self, step: Step, seed: Int) {
  size = @tree.size
  match step {
    :write(place, count) => @write(place % (size + 1), noise(count, seed))
    :write_past_end(gap, count) => @write(size + @count_of(gap), noise(count, seed))
    :append(count) => @write(size, noise(count, seed))
    :append_zeros(zeros) => {
      count = @count_of(zeros)
      @journal += @tree.notice(size, count)
      @tree.append_zeros(edit @file, count)
    }
    :truncate(amount) => {
      count = amount % (size + 1)
      @journal += @tree.notice(size - count, count)
      @tree.truncate(edit @file, size - count)
    }
    :refresh => { @tree.refresh() }
    :rebuild => { @tree.rebuild_nodes() }
    :checkpoint => @checkpoint()
    :crash(choice) => @crash(choice, seed)
  }

  @versions.push(@file.bytes)
}

type Steps = List<Step> where it.size <= 24

test "a crash is recovered from, and a journal gives one of its checkpoints however it's damaged" (
  size: Amount,
  block_size: SmallBlock,
  steps: Steps,
  harm: u16,
) {
  set_time_limit(120s)
  var world = World.new(size, block_size)
  for seed, step in steps + [Step.checkpoint] { world.apply(step, seed) }

  at = harm % world.journal.size
  var flipped = copy world.journal
  flipped[at] ^= u8(1) << (harm % 8)
  for (journal, intact) in [
    (world.journal, world.journal.size),
    (copy flipped[..at], at),
    (flipped, at),
  ] {
    var tree = Tree.from_bytes(world.history[0].1)
    checkpoints = world.history[1..].count(((end, _)) => end <= intact)
    expect tree.replay(journal).checkpoints == checkpoints
    expect tree.to_bytes() == world.history[checkpoints].1
  }
}

type Offset = Int where 0 <= it <= 40

test "whatever the file holds, recovery takes from it just the blocks in doubt" (
  size: Offset,
  real_size: Offset,
  block_size: SmallBlock,
  notices: List<(Offset, Offset)>,
  flips: List<Offset>,
  noticed_size: Offset,  // The size of the tree that gives the notices.
) {
  before = copy noise(40)[..size]
  var file = Memory { bytes: noise(40)[..real_size] }
  for at in flips.filter(at => at < real_size) { file.bytes[at] ^= 1 }

  // A byte is in doubt if any in its block had a notice, or was in the gap before one.
  var doubted = List.filled(100, false)
  for (start, count) in notices {
    if count % 9 == 0 { continue }

    for at in min(start, noticed_size)..start + count % 9 {
      doubted[at.round_down(block_size)..][..block_size].fill(true)
    }
  }

  // The end moves toward the real one, across bytes that are in doubt.
  var end = size
  while end < real_size and doubted[end] { end += 1 }
  while end > real_size and doubted[end - 1] { end -= 1 }
  expected = List.filled_by(end, at => {
    is_whole = min((at + 1).round_up(block_size), end) <= real_size
    if doubted[at] and is_whole { file.bytes[at] } else { before[at] }
  })

  var tree = Tree.build(Memory { bytes: before }, block_size)
  giver = Tree.build(noisy_file(noticed_size), block_size)
  replay = tree.replay(notices.flat_map(((start, count)) => giver.notice(start, count % 9)))
  changed = tree.recover(file, replay.in_doubt)
  expect tree.refresh() == plain.root(expected, block_size)
  for index in 1..max(1, changed.size) { expect changed[index - 1].last + 1 < changed[index].first }
  for block in 0..50 {
    expect changed.any(range => range.first <= block <= range.last)
      == (before.chunks(block_size).get(block) != expected.chunks(block_size).get(block))
  }
}
