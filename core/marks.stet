// A set of indexes, kept as a bit set that has only the pages that are in use. So a few marks are
// cheap to hold and to list, however far apart they are. stale.stet marks the nodes that wait for a
// refresh, and block_set.stet marks the blocks that have been rewritten.

pub const page_words = 16
pub const page_bits = 64 * page_words

pub type Index = Int where 0 <= it < 1 << 56

type PageNumber = Int where 0 <= it < (1 << 56) / page_bits

type Page { number: PageNumber, words: [u64; page_words] }

pub type Marks {
  pages: List<Page> = [],

  // For each page number, 1 more than its place in `pages`, or 0 if it has no page.
  slots: List<Size> = [],
}
  claim every number, slot in @slots {
    slot == 0 or (slot <= @pages.size and @pages[slot - 1].number == number)
  }
  claim every place, page in @pages {
    page.number < @slots.size and @slots[page.number] == place + 1
  }

// The set that the pages stand for.
pub spec fn Marks.holds(self, index: Int) -> Bool {
  opaque

  claim if result { 0 <= index < 1 << 56 and not @is_empty() }

  if not 0 <= index < page_bits * @slots.size { return false }
  slot = @slots[index / page_bits]
  slot > 0 and has_bit(@pages[slot - 1].words[index % page_bits / 64], index % 64)
}

pub fn Marks.new() -> Marks {
  claim result.is_empty()

  Marks {}
}

pub fn Marks.is_empty(self) -> Bool { @pages.is_empty() }

pub fn Marks.page_count(self) -> Size { @pages.size }

pub inline fn Marks.has(self, index: Size) -> Bool {
  claim result == @holds(index)

  slot = @slots.get(index / page_bits) else 0
  slot > 0 and ((@pages[slot - 1].words[index % page_bits / 64] >> (index % 64)) & 1) == 1
}

pub inline fn Marks.add(edit self, index: Index) {
  claim @holds(index)
  claim every other: Int { other == index or @holds(other) == (old self).holds(other) }

  number = index / page_bits
  if (@slots.get(number) else 0) == 0 { @add_page(number) }
  @pages[@slots[number] - 1].words[index % page_bits / 64] |= u64(1) << (index % 64)
}

// Adds those of the 16 indexes from `first` on whose bits are set.
pub inline fn Marks.add_group(edit self, first: Index, bits: u16) {
  proved require first % 16 == 0
  claim every index: Int {
    @holds(index)
      == ((old self).holds(index) or (first <= index < first + 16 and has_bit(bits, index - first)))
  }

  number = first / page_bits
  if (@slots.get(number) else 0) == 0 { @add_page(number) }
  @pages[@slots[number] - 1].words[first % page_bits / 64] |= u64(bits) <<% (first % 64)
  proof shifted_group(bits, first % 64)
}

proof fn shifted_group(bits: u16, shift: Int) {
  require shift == 0 or shift == 16 or shift == 32 or shift == 48
  claim every bit in 0..64 {
    has_bit(u64(bits) <<% shift, bit) == (shift <= bit < shift + 16 and has_bit(bits, bit - shift))
  }
}

fn Marks.add_page(edit self, number: PageNumber) {
  proved require (@slots.get(number) else 0) == 0
  claim number < @slots.size and @slots[number] > 0
  claim every index: Int { @holds(index) == (old self).holds(index) }

  @slots.grow_to(number + 1, 0)
  @pages.push(Page { number, words: [0; page_words] })
  @slots[number] = @pages.size
}

// Removes a page of marks. It returns the page's first index, and a bit for each from there on.
pub fn Marks.pop_page(edit self) -> (Index, [u64; page_words]) {
  require not @is_empty()
  claim @page_count() == (old self).page_count() - 1
  claim result.0 % page_bits == 0
  claim every index: Int {
    if result.0 <= index < result.0 + page_bits {
      not @holds(index)
        and (old self).holds(index) == has_bit(result.1[index % page_bits / 64], index % 64)
    } else {
      @holds(index) == (old self).holds(index)
    }
  }

  page = @pages.pop() else never
  @slots[page.number] = 0
  (page.number * page_bits, page.words)
}
