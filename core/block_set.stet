// A set of blocks that stays small beside their sums. A flat block has 8 bytes of sum, so it can
// afford a bit whether or not it's in the set. A tiled block that was never written takes no room,
// so those are listed instead, at 4 bytes for each group of 16 that has any.

import ./marks { Index, Marks }

const group_blocks = 16
const page_blocks = 1 << 16

type Place = u16 where it < page_blocks / group_blocks

// A group's place in its page, and a bit for each of its blocks.
type Group { place: Place, bits: u16 }

pub type BlockSet {
  flat: Marks = Marks.new(),
  pages: List<List<Group>> = [],  // Each is in order of place.
  used_pages: List<Size> = [],    // These let a few blocks be listed without a look at every page.
  highest: Size = 0,
}

pub fn BlockSet.new() -> BlockSet { BlockSet {} }

pub inline fn BlockSet.add(edit self, block: Index, is_flat: Bool) {
  @highest = max(@highest, block)
  if is_flat { @flat.add(block) } else { @add_to_page(block) }
}

fn BlockSet.add_to_page(edit self, block: Index) {
  number = block / page_blocks
  @pages.grow_to(number + 1, [])
  if @pages[number].is_empty() { @used_pages.push(number) }
  add_to_groups(edit @pages[number], block % page_blocks)
}

fn add_to_groups(edit groups: List<Group>, offset: Size) {
  proved require offset < page_blocks

  (place, bit) = (u16(offset / group_blocks), u16(1) << (offset % group_blocks))
  index = groups.partition_point(group => group.place < place)
  if index < groups.size and groups[index].place == place {
    groups[index].bits |= bit
  } else {
    groups.insert(index, Group { place, bits: bit })
  }
}

// Empties the set, and returns the blocks that it had before `end`, in ascending order.
pub fn BlockSet.take_before(edit self, end: Size) -> List<Size> {
  var blocks = List<Size>()
  while not @flat.is_empty() {
    decreases @flat.page_count()

    (first, words) = @flat.pop_page()
    for place, word in words { list_bits(word, first + 64 * place, end, edit blocks) }
  }

  for number in @used_pages.take() {
    for group in @pages[number].take() {
      first = number * page_blocks + group_blocks * Int(group.place)
      list_bits(group.bits, first, end, edit blocks)
    }
  }

  blocks.sort()
  blocks.dedup()  // A block may have been added both before and after its tile became flat.
  blocks
}

// Adds the blocks before `end` whose bits are set, in a word that starts at block `first`.
fn list_bits(word: u64, first: Size, end: Size, edit blocks: List<Size>) {
  var left = word
  while left != 0 {
    decreases left

    block = first + left.trailing_zeros()
    if block < end { blocks.push(block) }
    left &= left - 1
  }
}

// Says that the blocks from `end` on no longer matter. They're dropped if that frees much memory.
pub fn BlockSet.trim(edit self, end: Size) {
  if end >= @highest / 4 { return }

  blocks = @take_before(end)
  self = BlockSet.new()
  for block in blocks { @add(block, is_flat: false) }
}
