// The array as it's saved.

part of sums

// Takes what `pack` wrote, and returns none if its size is wrong. No sum is checked.
pub fn Sums.unpack(take bytes: List<u8>, block_count: Size) -> Sums? {
  if bytes.size != layout(block_count, block_count)[max_level + 1] { return none }
  Sums.of_levels(bytes, block_count, block_count)
}

// Returns the array without its room to grow. The list can take `spare` more bytes without moving.
pub fn Sums.pack(self, spare: Size) -> List<u8> {
  require not @needs_refresh()

  var bytes = List<u8>()
  bytes.reserve_exact(layout(@block_count, @block_count)[max_level + 1] + spare)
  for level in 0..=top_level(@block_count) {
    bytes.extend(@level_bytes(level))
    for index in @flat_width(level)..width(@block_count, level) {
      bytes.put_le64(@sum(Node { level, index }))
    }
  }

  bytes
}
