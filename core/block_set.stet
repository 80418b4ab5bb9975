// A set of blocks that stays small beside their sums. A flat block has 8 bytes of sum, so it can
// afford a bit whether or not it's in the set. A tiled block that was never written takes no room,
// so those are listed instead, at 4 bytes for each group of 16 that has any.

import ./marks { Marks }

const group_blocks = 16
const page_groups = 1 << 14

type Place = u16 where it < page_groups

// A group's place in its page, and a bit for each of its blocks.
type Group { place: Place, bits: u16 }

// A search would miss the cache, so groups are only added to the end. Those that share a place are
// joined once there are `limit` in all.
type Page { groups: List<Group> = [], limit: Size = 16 }

pub type BlockSet {
  flat: Marks = Marks.new(),
  pages: List<Page> = [],
  used_pages: List<Size> = [],  // These let a few blocks be listed without a look at every page.
  end: Size = 0,                // No block from here on has been added.
}
  claim @pages.size <= 1 << 38 and every number in @used_pages { number < @pages.size }
  claim every number, page in @pages { page.groups.is_empty() or @used_pages.has(number) }

// The claims say only that no block is lost.
pub spec fn BlockSet.holds(self, block: Int) -> Bool {
  opaque

  @flat.holds(block) or is_in_pages(@pages, block)
}

spec fn is_in_pages(pages: [Page], block: Int) -> Bool {
  number = block / group_blocks / page_groups
  0 <= block
    and number < pages.size
    and has(pages[number].groups, block / group_blocks % page_groups, block % group_blocks)
}

spec fn has(groups: [Group], place: Int, bit: Int) -> Bool {
  any group in groups { group.place == place and has_bit(group.bits, bit) }
}

pub spec fn BlockSet.has_added(self, before: BlockSet, first: Int, end: Int) -> Bool {
  every block: Size {
    if before.holds(block) or first <= block < end { @holds(block) }
  }
}

pub fn BlockSet.new() -> BlockSet { BlockSet {} }

// Adds the blocks first..end.
pub inline fn BlockSet.add(edit self, first: Size, end: Size, is_flat: Bool) {
  proved require first < end
  claim @has_added(old self, first, end)

  @end = max(@end, end)
  if is_flat and end == first + 1 { @flat.add(first) } else { @add_groups(first, end, is_flat) }
}

fn BlockSet.add_groups(edit self, first: Size, end: Size, is_flat: Bool) {
  proved require first < end
  claim @has_added(old self, first, end)

  for group in first / group_blocks..end.ceil_div(group_blocks) {
    invariant @has_added(old self, first, min(group_blocks * group, end))

    start = group * group_blocks
    bits = bits_between(max(first - start, 0), min(end - start, group_blocks))
    if is_flat { @flat.add_group(start, bits) } else { @add_group(group, bits) }
  }
}

inline fn bits_between(first: Size, end: Size) -> u16 {
  proved require first <= end <= group_blocks
  claim every bit in 0..group_blocks { has_bit(result, bit) == (first <= bit < end) }

  u16((1 << end) - (1 << first))
}

fn BlockSet.add_group(edit self, group: Size, bits: u16) {
  proved require group < 1 << 52
  claim every block: Size {
    if (old self).holds(block)
        or (block / group_blocks == group and has_bit(bits, block % group_blocks)) {
      @holds(block)
    }
  }

  number = group / page_groups
  @pages.grow_to(number + 1, Page {})
  edit page = @pages[number]
  if page.groups.is_empty() { @used_pages.push(number) }
  if page.groups.size >= page.limit { page.make_room() }
  page.groups.push(Group { place: u16(group % page_groups), bits })
}

// A list that doubled would take too much memory, so this leaves room for about an eighth more.
fn Page.make_room(edit self) {
  claim every place in 0..page_groups {
    every bit in 0..group_blocks {
      if has(old @groups, place, bit) { has(@groups, place, bit) }
    }
  }

  var joined = [u16(0); page_groups]
  for index, group in @groups {
    invariant every done in 0..index {
      every bit in 0..group_blocks {
        if has_bit(@groups[done].bits, bit) { has_bit(joined[@groups[done].place], bit) }
      }
    }

    joined[group.place] |= group.bits
  }

  spec all = joined
  var count: Size = 0
  for index in 0..@groups.size {
    invariant count <= index
      and @groups.size == old @groups.size
      and @groups[index..] == (old @groups)[index..]
    invariant every done in 0..index { joined[(old @groups)[done].place] == 0 }
    invariant every each in 0..page_groups {
      joined[each] == all[each]
        or (joined[each] == 0
          and any at in 0..count { @groups[at].place == each and @groups[at].bits == all[each] })
    }

    place = @groups[index].place
    if joined[place] != 0 {
      @groups[count] = Group { place, bits: replace(edit joined[place], 0) }
      count += 1
    }
  }

  @groups.truncate(count)
  @limit = count + count / 8 + 16
  @groups.reserve_exact(@limit - count)
}

// Empties the set, and returns the blocks that it had before `end`, in ascending order.
pub fn BlockSet.take_before(edit self, end: Size) -> List<Size> {
  claim every block in result { block < end }
  claim every block in 0..end {
    if (old self).holds(block) { result.has(block) }
  }

  var blocks = take_marks(edit @flat, end)
  used = @used_pages.take()
  for index, number in used {
    invariant every each, page in @pages { page.groups.is_empty() or used[index..].has(each) }
    invariant every block in 0..end {
      if (old self).holds(block) { blocks.has(block) or is_in_pages(@pages, block) }
    }

    list_page(replace(edit @pages[number], Page {}), number, end, edit blocks)
  }

  sort_without_repeats(edit blocks)  // A block may be in several groups, and be flat by now too.
  blocks
}

fn sort_without_repeats(edit blocks: List<Size>) {
  claim every block: Size { blocks.has(block) == (old blocks).has(block) }

  blocks.sort()
  blocks.dedup()
}

fn take_marks(edit flat: Marks, end: Size) -> List<Size> {
  claim every block in result { block < end }
  claim every block in 0..end {
    if (old flat).holds(block) { result.has(block) }
  }

  var blocks = List<Size>()
  while not flat.is_empty() {
    invariant every block in blocks { block < end }
    invariant every block in 0..end {
      if (old flat).holds(block) { blocks.has(block) or flat.holds(block) }
    }

    decreases flat.page_count()

    (first, words) = flat.pop_page()
    for place, word in words {
      invariant every block in 0..end {
        if (old flat).holds(block) and not (blocks.has(block) or flat.holds(block)) {
          first + 64 * place <= block < first + marks.page_bits
            and has_bit(words[block % marks.page_bits / 64], block % 64)
        }
      }

      list_bits(word, first + 64 * place, end, edit blocks)
    }
  }

  blocks
}

fn list_page(page: Page, number: Size, end: Size, edit blocks: List<Size>) {
  proved require number < 1 << 38, every block in blocks { block < end }
  claim every block in blocks { block < end }
  claim has_listed(old blocks, blocks, page.groups, number, end)

  for group in page.groups {
    first = group_blocks * (number * page_groups + Int(group.place))
    list_bits(group.bits, first, end, edit blocks)
  }
}

spec fn has_listed(before: [Size], after: [Size], groups: [Group], number: Int, end: Int) -> Bool {
  every block: Size {
    is_in_page = block / group_blocks / page_groups == number
      and has(groups, block / group_blocks % page_groups, block % group_blocks)
    if before.has(block) or (block < end and is_in_page) { after.has(block) }
  }
}

// Adds the blocks before `end` whose bits are set, in a word that starts at block `first`.
fn list_bits(word: u64, first: Size, end: Size, edit blocks: List<Size>) {
  proved require every block in blocks { block < end }
  claim every block in blocks { block < end }
  claim every block: Size {
    is_set = first <= block < min(first + 64, end) and has_bit(word, block - first)
    if (old blocks).has(block) or is_set { blocks.has(block) }
  }

  var left = word
  while left != 0 {
    decreases left

    block = first + left.trailing_zeros()
    if block < end { blocks.push(block) }
    left &= left - 1
  }
}

// Says that the blocks from `end` on no longer matter. They're dropped if that frees much memory.
pub fn BlockSet.trim(edit self, end: Size, flat_count: Size) {
  claim every block in 0..end {
    if (old self).holds(block) { @holds(block) }
  }

  if end >= @end / 4 { return }

  blocks = @take_before(end)
  self = BlockSet.new()
  for index, block in blocks {
    invariant every done in blocks[..index] { @holds(done) }

    @add(block, block + 1, is_flat: block < flat_count)
  }
}
