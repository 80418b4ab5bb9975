// A set of blocks that stays small beside their sums. A flat block has 8 bytes of sum, so it can
// afford a bit whether or not it's in the set. A tiled block that was never written takes no room,
// so those are listed instead, at 4 bytes for each group of 16 that has any.

import ./marks { Marks }

const group_blocks = 16
const page_groups = 1 << 14

type Place = u16 where it < page_groups

// A group's place in its page, and a bit for each of its blocks.
type Group { place: Place, bits: u16 }

// A search would miss the cache, so groups are only added to the end. Those that share a place are
// joined once there are `limit` in all.
type Page { groups: List<Group> = [], limit: Size = 16 }

pub type BlockSet {
  flat: Marks = Marks.new(),
  pages: List<Page> = [],
  used_pages: List<Size> = [],  // These let a few blocks be listed without a look at every page.
  end: Size = 0,                // No block from here on has been added.
}
  claim @pages.size <= 1 << 38 and every number in @used_pages { number < @pages.size }

pub fn BlockSet.new() -> BlockSet { BlockSet {} }

// Adds the blocks first..end.
pub inline fn BlockSet.add(edit self, first: Size, end: Size, is_flat: Bool) {
  proved require first < end

  @end = max(@end, end)
  if is_flat and end == first + 1 { @flat.add(first) } else { @add_groups(first, end, is_flat) }
}

fn BlockSet.add_groups(edit self, first: Size, end: Size, is_flat: Bool) {
  proved require first < end

  for group in first / group_blocks..end.ceil_div(group_blocks) {
    start = group * group_blocks
    bits = bits_between(max(first - start, 0), min(end - start, group_blocks))
    if is_flat { @flat.add_group(start, bits) } else { @add_group(group, bits) }
  }
}

inline fn bits_between(first: Size, end: Size) -> u16 {
  proved require first <= end <= 16

  u16((1 << end) - (1 << first))
}

fn BlockSet.add_group(edit self, group: Size, bits: u16) {
  proved require group < 1 << 52

  number = group / page_groups
  @pages.grow_to(number + 1, Page {})
  edit page = @pages[number]
  if page.groups.is_empty() { @used_pages.push(number) }
  if page.groups.size >= page.limit { page.make_room() }
  page.groups.push(Group { place: u16(group % page_groups), bits })
}

// A list that doubled would take too much memory, so this leaves room for about an eighth more.
fn Page.make_room(edit self) {
  var joined = [u16(0); page_groups]
  for group in @groups { joined[group.place] |= group.bits }

  var count: Size = 0
  for index in 0..@groups.size {
    place = @groups[index].place
    if joined[place] != 0 {
      @groups[count] = Group { place, bits: replace(edit joined[place], 0) }
      count += 1
    }
  }

  @groups.truncate(count)
  @limit = count + count / 8 + 16
  @groups.reserve_exact(@limit - count)
}

// Empties the set, and returns the blocks that it had before `end`, in ascending order.
pub fn BlockSet.take_before(edit self, end: Size) -> List<Size> {
  claim every block in result { block < end }

  var blocks = List<Size>()
  while not @flat.is_empty() {
    decreases @flat.page_count()

    (first, words) = @flat.pop_page()
    for place, word in words { list_bits(word, first + 64 * place, end, edit blocks) }
  }

  for number in @used_pages.take() {
    for group in replace(edit @pages[number], Page {}).groups {
      first = group_blocks * (number * page_groups + Int(group.place))
      list_bits(group.bits, first, end, edit blocks)
    }
  }

  blocks.sort()
  blocks.dedup()  // A block may have been added both before and after its tile became flat.
  blocks
}

// Adds the blocks before `end` whose bits are set, in a word that starts at block `first`.
fn list_bits(word: u64, first: Size, end: Size, edit blocks: List<Size>) {
  var left = word
  while left != 0 {
    decreases left

    block = first + left.trailing_zeros()
    if block < end { blocks.push(block) }
    left &= left - 1
  }
}

// Says that the blocks from `end` on no longer matter. They're dropped if that frees much memory.
pub fn BlockSet.trim(edit self, end: Size) {
  if end >= @end / 4 { return }

  blocks = @take_before(end)
  self = BlockSet.new()
  for block in blocks { @add(block, block + 1, is_flat: false) }
}
