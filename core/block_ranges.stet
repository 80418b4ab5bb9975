// Runs of blocks.

// The blocks from `first` to `last`, including both.
pub data BlockRange { first: Size, last: Size } where first <= last

// No block has a larger number, since this is the largest Size.
const last_possible_block = 1 << 56

// Returns every block from `first` on, however many the file turns out to have.
pub fn all_from(first: Size) -> BlockRange { BlockRange { first, last: last_possible_block } }

pub spec fn covers(ranges: [BlockRange], block: Int) -> Bool {
  any range in ranges { range.first <= block <= range.last }
}

// The ranges ascend, and no two overlap or adjoin.
pub spec fn are_merged(ranges: [BlockRange]) -> Bool {
  every late in 0..ranges.size {
    every early in 0..late { ranges[early].last + 1 < ranges[late].first }
  }
}

pub fn merged(ranges: [BlockRange]) -> List<BlockRange> {
  claim are_merged(result)
  claim every block: Size { covers(result, block) == covers(ranges, block) }

  var joined = List<BlockRange>()
  sorted = ranges.sorted_by(range => range.first)
  for index, range in sorted {
    invariant every block: Size { covers(joined, block) == covers(sorted[..index], block) }

    add(edit joined, range)
  }

  joined
}

pub fn add(edit ranges: List<BlockRange>, range: BlockRange) {
  proved require are_merged(ranges), every each in ranges { each.first <= range.first }
  claim are_merged(ranges) and every each in ranges { each.first <= range.first }
  claim every block: Size {
    covers(ranges, block) == (covers(old ranges, block) or range.first <= block <= range.last)
  }

  if ranges.last() is some(latest) and range.first <= latest.last + 1 {
    ranges[ranges.size - 1] = BlockRange { first: latest.first, last: max(latest.last, range.last) }
  } else {
    ranges.push(range)
  }
}

// Only the ranges before one have earlier blocks, and they have no others.
pub proof fn around_a_range(ranges: [BlockRange], index: Int, block: Int) {
  require are_merged(ranges), 0 <= index < ranges.size

  spec is_inside = ranges[index].first <= block <= ranges[index].last
  claim covers(ranges[..index], block) == (covers(ranges, block) and block < ranges[index].first)
  claim covers(ranges[..index + 1], block) == (covers(ranges[..index], block) or is_inside)
  claim if is_inside { covers(ranges, block) }
}
