// The array as it's saved.

part of sums

// Takes what `pack` wrote, and returns none if its size is wrong. No sum is checked.
pub fn Sums.unpack(take bytes: List<u8>, block_count: Size) -> Sums? {
  starts = layout(block_count)
  if bytes.size != starts[max_level + 1] { return none }
  Sums { block_count, bytes, starts, stale: [Marks.new(); max_level + 1] }
}

// Returns the array without its room to grow. The list can take `spare` more bytes without moving.
pub fn Sums.pack(self, spare: Size) -> List<u8> {
  require not @needs_refresh()

  var bytes = List<u8>()
  bytes.reserve_exact(layout(@block_count)[max_level + 1] + spare)
  for level in 0..=top_level(@block_count) { bytes.extend(@level_bytes(level)) }
  bytes
}
