import ./plain

fn numbered(count: Size) -> List<u64> { List.filled_by(count, block => u64(block)) }

fn sums_of(block_sums: [u64]) -> Sums {
  var sums = Sums.new()
  sums.resize(block_sums.size)
  if not block_sums.is_empty() {
    sums.set_blocks(0, block_sums.size, block => block_sums[block])
  }

  sums.refresh()
  sums
}

fn Sums.damage(edit self, node: Node) { @bytes[@offset(node.level, node.index)] ^= 1 }

test top_level {
  0       => 1
  16      => 1
  17      => 2
  256     => 2
  257     => 3
  1 << 56 => 14
}

test "the top sum is the plain tree's, on both sides of each new level" {
  blocks = numbered(each(0, 1, 2, 15, 16, 17, 255, 256, 257, 4095, 4096, 4097))
  expect sums_of(blocks).top_sum() == plain.top_sum(blocks)
}

test "the array has no gaps" {
  expect sums_of(numbered(300)).bytes.size == 8 * (300 + 19 + 2 + 1)
}

test "swapping two cousins changes the top sum" {
  var swapped = numbered(256)
  swapped.swap(1, 16)
  expect sums_of(swapped).top_sum() != sums_of(numbered(256)).top_sum()
}

test "nodes change only at a refresh, and only on the marked paths" {
  var blocks = numbered(1000), sums = sums_of(blocks)
  far_away = Node { level: 1, index: 50 }
  sums.damage(far_away)
  nodes = copy sums.bytes[sums.starts[1]..]

  blocks[250..260].fill(7)
  sums.set_blocks(250, 260, _ => 7)
  expect sums.needs_refresh() and sums.bytes[sums.starts[1]..] == nodes
  expect sums.damage_above(250, 260) is none

  sums.refresh()
  expect sums.top_sum() == plain.top_sum(blocks)
  expect sums.damage_above(0, 1000) == far_away
}

fn any_count() -> Size { each(0, 1, 16, 17, 32, 256, 257, 300) }

test "any two resizes give the plain tree, with or without a refresh between them" {
  var blocks = numbered(any_count()), sums = sums_of(blocks)
  refreshes_between = each(false, true)
  for round in 1..=2 {
    before = blocks.size
    count = any_count()
    blocks.truncate(count)
    blocks.grow_to(count, u64(round))
    sums.resize(count)
    if count > before { sums.set_blocks(before, count, _ => u64(round)) }
    expect count == 0 or sums.damage_above(0, count) is none
    if refreshes_between { sums.refresh() }
  }

  sums.refresh()
  expect sums.top_sum() == plain.top_sum(blocks)
}

test "growing a block at a time seldom moves the levels, and a deep cut gives the room back" {
  var sums = Sums.new(), rooms = Set<Size>()
  for count in 1..=10_000 {
    sums.resize(count)
    rooms.add(sums.room())
  }

  expect rooms.size < 30
  sums.resize(10)
  expect sums.bytes.size == 8 * 11
}

test "a comparison looks at nothing below sums that match" {
  var changed = numbered(1000)
  changed[700] = 0
  var sums = sums_of(changed)

  // Damage every sum whose parent isn't above the changed block.
  for level in 0..3 {
    for index in 0..width(1000, level) {
      if index / 16 != ancestor(700, level + 1) { sums.damage(Node { level, index }) }
    }
  }

  expect sums.differing_blocks(sums_of(numbered(1000))) == [700]
}

test "a refresh clears the marks of nodes that were cut off" {
  var sums = sums_of(numbered(1000))
  sums.set_blocks(900, 901, _ => 7)
  sums.resize(10)
  sums.refresh()
  expect sums.stale.all(marks => marks.is_empty())
}
