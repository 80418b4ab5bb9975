const page_blocks = page_groups * group_blocks

// Blocks have to meet each other, so each is near the start of one of a few pages.
type Nudge = Int where -40 <= it <= 40
type PageNumber = Int where 1 <= it <= 9
data Spot { page: PageNumber, nudge: Nudge }

fn Spot.block(self) -> Size { @page * page_blocks + @nudge }

type Count = Int where 1 <= it <= 70
type Step = add(Spot, Count, Bool) | trim(Spot) | take_before(Spot)

test "a set lists what was added since it was last emptied" (steps: List<Step>) {
  var set = BlockSet.new(), added = Set<Size>(), end: Size = 1 << 56
  for step in steps {
    match step {
      :add(spot, count, is_flat) => {
        set.add(spot.block(), spot.block() + count, is_flat)
        for offset in 0..count { added.add(spot.block() + offset) }
      }
      :trim(spot) => {
        end = min(end, spot.block())
        set.trim(end, flat_count: page_blocks)
      }
      :take_before(spot) => {
        end = min(end, spot.block())
        expect set.take_before(end) == added.keys().filter(block => block < end).sorted()
        (added, end) = (Set(), 1 << 56)
      }
    }
  }

  expect set.take_before(end) == added.keys().filter(block => block < end).sorted()
}

test "a page can be filled in any order, and keeps few repeats" {
  var set = BlockSet.new()
  for step in 0..page_blocks {
    block = step * 4099 % page_blocks
    set.add(block, block + 1, is_flat: false)
  }

  expect set.pages[0].groups.size < page_groups * 5 / 4
  set.add(7, 8, is_flat: true)
  expect set.take_before(page_blocks) == List.filled_by(page_blocks, block => block)
}

test "a deep cut frees the memory of the blocks that it drops" {
  var set = BlockSet.new()
  for block in [3, 5000, 900_000] { set.add(block, block + 1, is_flat: block < 8192) }
  set.trim(100, flat_count: 100)
  expect set.flat.page_count() == 1 and set.pages.is_empty()
  expect set.take_before(100) == [3]
}
