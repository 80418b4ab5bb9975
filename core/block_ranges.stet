// Runs of blocks.

// The blocks from `first` to `last`, including both.
pub data BlockRange { first: Size, last: Size } where first <= last

// Returns the same blocks as ascending ranges, of which no two overlap or adjoin.
pub fn merged(ranges: [BlockRange]) -> List<BlockRange> {
  var joined = List<BlockRange>()
  for range in ranges.sorted_by(range => range.first) { add(edit joined, range) }

  joined
}

// Adds a range to merged ones, none of which starts after it.
pub fn add(edit ranges: List<BlockRange>, range: BlockRange) {
  if ranges.last() is some(latest) and range.first <= latest.last + 1 {
    ranges[ranges.size - 1] = BlockRange { first: latest.first, last: max(latest.last, range.last) }
  } else {
    ranges.push(range)
  }
}
