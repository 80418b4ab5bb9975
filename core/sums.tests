import random
import ./plain

fn numbered(count: Size) -> List<u64> { List.filled_by(count, block => u64(block)) }

fn sums_of(block_sums: [u64]) -> Sums {
  var sums = Sums.new()
  if not block_sums.is_empty() {
    sums.set_blocks(0, block_sums.size, block => block_sums[block])
  }

  sums.refresh()
  sums
}

fn Sums.damage(edit self, node: Node) { @array.bytes[@array.offset(node.level, node.index)] ^= 1 }

test top_level {
  0       => 1
  16      => 1
  17      => 2
  256     => 2
  257     => 3
  1 << 56 => 14
}

test "the top sum is the plain tree's, on both sides of each new level" {
  blocks = numbered(each(0, 1, 2, 15, 16, 17, 255, 256, 257, 4095, 4096, 4097))
  expect sums_of(blocks).top_sum() == plain.top_sum(blocks)
}

test "the array has no gaps" {
  expect sums_of(numbered(300)).array.bytes.size == 8 * (300 + 19 + 2 + 1)
}

test "swapping two cousins changes the top sum" {
  var swapped = numbered(256)
  swapped.swap(1, 16)
  expect sums_of(swapped).top_sum() != sums_of(numbered(256)).top_sum()
}

test "nodes change only at a refresh, and only on the marked paths" {
  var blocks = numbered(1000), sums = sums_of(blocks)
  far_away = Node { level: 1, index: 50 }
  sums.damage(far_away)
  nodes = copy sums.array.bytes[sums.array.starts[1]..]

  blocks[250..260].fill(7)
  sums.set_blocks(250, 260, _ => 7)
  expect sums.needs_refresh() and sums.array.bytes[sums.array.starts[1]..] == nodes
  expect sums.damage_above(250, 260) is none

  sums.refresh()
  expect sums.top_sum() == plain.top_sum(blocks)
  expect sums.damage_above(0, 1000) == far_away
}

fn any_count() -> Size { each(0, 1, 16, 17, 32, 256, 257, 300) }

test "any two resizes give the plain tree, with or without a refresh between them" {
  var blocks = numbered(any_count()), sums = sums_of(blocks)
  refreshes_between = each(false, true)
  for round in 1..=2 {
    before = blocks.size
    count = any_count()
    blocks.truncate(count)
    blocks.grow_to(count, u64(round))
    if count > before {
      sums.set_blocks(before, count, _ => u64(round))
    } else {
      sums.truncate(count)
    }

    expect count == 0 or sums.damage_above(0, count) is none
    if refreshes_between { sums.refresh() }
  }

  sums.refresh()
  expect sums.top_sum() == plain.top_sum(blocks)
}

test "growing a block at a time seldom moves the levels, and a deep cut gives the room back" {
  var sums = Sums.new(), rooms = Set<Size>()
  for count in 1..=10_000 {
    sums.set_blocks(count - 1, count, _ => 7)
    rooms.add(sums.array.room())
  }

  expect rooms.size < 30
  sums.truncate(10)
  expect sums.array.bytes.size == 8 * 11
}

test "a comparison looks at nothing below sums that match" {
  var changed = numbered(1000)
  changed[700] = 0
  var sums = sums_of(changed)

  // Damage every sum whose parent isn't above the changed block.
  for level in 0..3 {
    for index in 0..width(1000, level) {
      if index / 16 != ancestor(700, level + 1) { sums.damage(Node { level, index }) }
    }
  }

  expect sums.differing_blocks(sums_of(numbered(1000))) == [700]
}

test "a refresh clears the marks of nodes that were cut off" {
  var sums = sums_of(numbered(1000))
  sums.set_blocks(900, 901, _ => 7)
  sums.truncate(10)
  sums.refresh()
  expect sums.stale.levels.all(marks => marks.is_empty())
}

const zero = plain.block_sum([0, 0])

// A tree and the plain list of its blocks' sums.
type Pair { sums: Sums, blocks: List<u64> }

// Returns a tree that has `flat` numbered blocks, and then zeros up to `count`.
fn Pair.new(flat: Size, count: Size) -> Pair {
  var pair = Pair { sums: sums_of(numbered(flat)), blocks: numbered(flat) }
  pair.add_zeros(count - flat)
  pair
}

fn Pair.add_zeros(edit self, count: Size) {
  @blocks.grow_by(count, zero)
  @sums.add_zeros(@blocks.size, zero)
}

// Sets blocks from `first` on, and adds any that are past the end.
fn Pair.write(edit self, first: Size, count: Size, sum: u64) {
  @blocks.grow_to(first + count, 0)
  @blocks[first..first + count].fill(sum)
  @sums.set_blocks(first, first + count, _ => sum)
}

fn Pair.cut(edit self, count: Size) {
  @blocks.truncate(count)
  @sums.truncate(count)
}

// Whether a refresh leaves every sum as the plain tree has it.
fn Pair.refreshes_right(edit self) -> Bool {
  @sums.refresh()
  for level, sums in plain.levels(@blocks) {
    if sums != List.filled_by(sums.size, index => @sums.array.sum(Node { level, index })) {
      return false
    }
  }

  @sums.block_count() == @blocks.size
    and @sums.array.entry_count == @sums.array.tiles.sum(tile => tile.count())
}

test "zeros give the plain tree, wherever they start and end" {
  flat = each(0, 1, 4095, 4096)
  count = each(8191, 8192, 8193, 8192 + 256, 12_288)
  var pair = Pair.new(flat, count)
  expect pair.sums.array.tiles.is_empty() == (count < 8192)
  expect pair.sums.damage_above(0, count) is none
  expect pair.refreshes_right()
}

test "what was cut from a tile doesn't come back with the zeros that replace it" {
  var pair = Pair.new(10, 16_000)
  for block in 12_000..16_000 by 100 { pair.write(block, 3, 7) }
  pair.sums.refresh()
  pair.cut(each(100, 4096, 4097, 12_288, 12_301, 12_544))
  if each(false, true) { expect pair.refreshes_right() }
  pair.add_zeros(9000)
  expect pair.refreshes_right()
}

test "tiles that fill up in turn stay right and close together, and end up flat" {
  var pair = Pair.new(0, 17 * 4096)
  for round in 0..1700 {
    for tile in 1..5 { pair.write(4096 * tile + round * 1237 % 4096, 1, u64(round)) }
    expect pair.sums.array.entry_room() <= 2 * pair.sums.array.entry_count + 2 * tile_positions
    if round % 600 == 0 {
      expect not pair.sums.array.tiles.is_empty() and pair.refreshes_right()
    }
  }

  expect pair.sums.array.tiles.is_empty() and pair.refreshes_right()
}

test "a tile can be full, if the others are empty" {
  var pair = Pair.new(0, 13 * 4096)
  pair.write(8192 + each(0, 1), 4095, 7)
  expect pair.refreshes_right() and not pair.sums.array.tiles.is_empty()
  expect pair.sums.damage_above(0, 13 * 4096) is none
}

test "a damaged sum in a tile is blamed on its node, and marking everything mends a node" {
  var pair = Pair.new(10, 13_000)
  pair.write(9000, 2, 7)
  pair.sums.refresh()
  block = each(4096, 9000, 9002, 12_999)
  level = each(0, 1, 2, 3)
  node = Node { level, index: ancestor(block, level) }
  pair.sums.array.set_sum(node, pair.sums.array.sum(node) ^ 1)
  blamed = if level == 0 { Node { level: 1, index: block / 16 } } else { node }
  expect pair.sums.damage_above(block, block + 1) == blamed
  expect pair.sums.damage_above(0, 13_000) == blamed

  if level == 0 { pair.blocks[block] ^= 1 }
  pair.sums.mark_all()
  expect pair.refreshes_right()
}

type Count = Int where 1 <= it <= 300

type Step =
  | write(u16, Count, Bool)
  | append(Count)
  | add_zeros(Count)
  | cut(u16)
  | refresh
  | save_and_load

fn Pair.apply(edit self, step: Step, seed: Size) {
  // Generated numbers are mostly small, so this spreads them over the tiles.
  end = @blocks.size
  match step {
    :write(place, count, is_zeros) => {
      @write(Int(place) * 1031 % (end + 1), count, if is_zeros { zero } else { u64(seed) })
    }
    :append(count) => @write(end, count, u64(seed))
    :add_zeros(count) => @add_zeros(count * count % 9001 + 1)
    :cut(place) => @cut(end - Int(place) * 257 % (end + 1))
    :refresh => @sums.refresh()
    :save_and_load => {
      @sums.refresh()
      (bytes, has_tiles) = @sums.pack(2, 0)
      loaded = if has_tiles {
        Sums.unpack_with_tiles(bytes, end, 2)
      } else {
        Sums.unpack(bytes, end)
      }

      @sums = loaded else panic("what was packed doesn't unpack")
    }
  }
}

test "after any steps, a tree with tiles is the plain one, and differs where that does" (
  steps: List<Step>,
) {
  var before = Pair.new(100, 30_000)
  before.sums.refresh()
  var after = copy before
  for seed, step in steps { after.apply(step, seed) }
  expect after.blocks.is_empty() or after.sums.damage_above(0, after.blocks.size) is none
  expect after.refreshes_right()
  expect after.sums.pack(2, 0) == sums_of(after.blocks).pack(2, 0)

  var expected = List<Size>()
  for block in 0..max(before.blocks.size, after.blocks.size) {
    if before.blocks.get(block) != after.blocks.get(block) { expected.push(block) }
  }

  expect before.sums.differing_blocks(after.sums) == expected
  expect after.sums.differing_blocks(before.sums) == expected
}

test "a TiB of zeros takes less than a MiB" {
  var sums = Sums.new()
  sums.add_zeros(1 << 28, zero)
  expect sums.array.bytes.size < 1 << 20
}

test "a patch lists only what isn't kept or zeros, and makes the same tree" {
  before = sums_of(numbered(300))
  (kept, count) = (each(20, 300), each(400, 20_000))
  var after = copy before
  after.truncate(kept)
  after.set_blocks(kept, kept + 1, _ => 1)
  after.add_zeros(count, 77)
  for block in [5, count - 2, count - 1] { after.set_blocks(block, block + 1, _ => 1) }
  after.set_blocks(count - 2, count - 1, _ => 77)
  after.refresh()

  patch = after.patch(kept, [5], 77)
  expect patch.sums.map(each => each.block) == [5, kept, count - 1]

  var patched = copy before
  patched.apply(patch, 77)
  patched.refresh()
  expect patched.top_sum() == after.top_sum()
  expect patched.array.flat_count == after.array.flat_count
}

test "a patch meets the damage above the blocks that it sets, and above where it cuts or adds" {
  var sums = sums_of(numbered(300))
  sums.damage(Node { level: 0, index: 299 })
  node = Node { level: 1, index: 18 }
  for (kept, block_count, block, expected) in [
    (300, 300, 287, none),
    (300, 300, 288, some(node)),
    (300, 301, 0, some(node)),
    (289, 289, 0, some(node)),
    (288, 300, 299, none),
  ] {
    expect sums.damage_met_by(Patch { kept, block_count, sums: [BlockSum { block, sum: 1 }] })
      == expected
  }
}

test "a short gap moves the last sums to a tile as they are, even if they're damaged or stale" {
  var pair = Pair.new(4096, each(4400, 8191))
  pair.write(4100, 3, 7)
  expect pair.sums.array.tiles.is_empty()
  pair.sums.refresh()
  level = each(0, 1, 2)
  damaged = Node { level, index: ancestor(4096, level) }
  pair.sums.damage(damaged)
  blamed = pair.sums.damage_above(4096, 4097)
  if pair.blocks.size > 8000 { pair.write(8000, 20, 7) }

  pair.add_zeros(100)
  expect pair.sums.array.flat_count == 4096 and pair.sums.damage_above(4096, 4097) == blamed
  pair.sums.array.set_sum(damaged, pair.sums.array.sum(damaged) ^ 1)
  expect pair.refreshes_right()
}

test "a file that's mostly data keeps no more than its last few sums in a tile" {
  var pair = Pair.new(0, 1)
  for _ in 0..1000 {
    pair.write(pair.blocks.size, 19, 7)
    pair.add_zeros(1)
    expect pair.sums.array.entry_count < 820 and pair.sums.array.tiles.size <= 2
  }

  expect pair.refreshes_right()
}

type Order = ascending | descending | shuffled
type Run = Int where 1 <= it <= 600
type Shift = Int where -600 <= it <= 600

// Runs of blocks come at a steady pace, which is often in step with the tiles.
const paces = [32, 256, 1000, 1024, 4096, 6000, 8192, 20_000]
type Pace = Int where 0 <= it < 8

// Writes blocks as a file's writes would, with zeros in any gap before them.
fn Sums.write(edit self, first: Size, count: Size) {
  if first > @block_count() { @add_zeros(first, zero) }
  @set_blocks(first, first + count, _ => 7)
}

test "if a 32nd of the blocks or fewer are written, in any order, the array stays small" (
  pace: Pace,
  run: Run,
  shift: Shift,
  order: Order,
  refreshes: Bool,
) {
  // Each run touches a multiple of the pace, or is close to one.
  count = min(run, paces[pace] / 32)
  var starts = List.filled_by(200_000 / paces[pace], index => {
    (index + 1) * paces[pace] + shift % (count + 1)
  })

  if order is :descending { starts.reverse() }
  var rng = random.new(shift)
  if order is :shuffled { rng.shuffle(edit starts) }

  var sums = Sums.new()
  for first in starts {
    sums.write(first, count)
    if refreshes { sums.refresh() }
  }

  // With every sum, it would take 1.7 MB.
  sums.refresh()
  expect sums.array.bytes.size < 350_000
}
