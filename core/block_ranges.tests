type Start = Int where 0 <= it <= 30
type Length = Int where 1 <= it <= 6

test "merged ranges have the same blocks, with a gap after each" (runs: List<(Start, Length)>) {
  ranges = runs.map(((first, length)) => BlockRange { first, last: first + length - 1 })
  joined = merged(ranges)
  for index in 1..max(1, joined.size) { expect joined[index - 1].last + 1 < joined[index].first }
  for block in 0..40 {
    expect joined.any(range => range.first <= block <= range.last)
      == ranges.any(range => range.first <= block <= range.last)
  }
}
