// The set of a level's nodes that wait for a refresh. It's a bit set that has only the pages that
// are in use, so a few marks are cheap to hold and to list, however wide the level is.

const page_words = 16
const page_bits = 64 * page_words

type Page { number: Size, words: [u64; page_words] }

pub type Marks {
  pages: List<Page> = [],

  // For each page number, 1 more than its place in `pages`, or 0 if it has no marks.
  slots: List<Size> = [],
}

pub fn Marks.new() -> Marks { Marks {} }

pub fn Marks.is_empty(self) -> Bool { @pages.is_empty() }

pub inline fn Marks.has(self, index: Size) -> Bool {
  slot = @slots.get(index / page_bits) else 0
  slot > 0 and ((@pages[slot - 1].words[index % page_bits / 64] >> (index % 64)) & 1) == 1
}

pub inline fn Marks.add(edit self, index: Size) {
  number = index / page_bits
  if (@slots.get(number) else 0) == 0 { @add_page(number) }
  @pages[@slots[number] - 1].words[index % page_bits / 64] |= u64(1) << (index % 64)
}

fn Marks.add_page(edit self, number: Size) {
  @slots.grow_to(number + 1, 0)
  @pages.push(Page { number, words: [0; page_words] })
  @slots[number] = @pages.size
}

// Removes every mark, and passes each to `visit`, in no particular order.
pub fn Marks.drain(edit self, visit: fn(Size)) {
  for page in @pages {
    @slots[page.number] = 0
    for place, word in page.words {
      var rest = word
      while rest != 0 {
        decreases rest

        visit(page.number * page_bits + 64 * place + rest.trailing_zeros())
        rest &= rest - 1
      }
    }
  }

  @pages.clear()
}
