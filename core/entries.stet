// The entries of one tile (tiles.stet). Each has 10 bytes: a node's position in the tile, and then
// its sum. They're in order of position.

part of sums

// Level 2 comes first in a tile and level 0 last, so that an appended block moves no entries.
const first_positions = [16 + 256, 16, 0]
const tile_positions = 16 + 256 + tile_blocks

const entry_size = 2 + sum_size

// The sum that a tile has for a position, if it has one.
spec fn stored(entries: [u8], position: Int) -> u64? {
  opaque

  index = try range_list(0, entries.size / entry_size)
    .first_where(index => key(entries, index) == position)
  value(entries, index)
}

spec fn key(entries: [u8], index: Int) -> Int {
  if 0 <= index < entries.size / entry_size { entries.load_le16(entry_size * index) } else { 0 }
}

spec fn value(entries: [u8], index: Int) -> u64 { word_at(entries, entry_size * index + 2) }

spec fn is_ordered(entries: [u8]) -> Bool {
  opaque

  entries.size % entry_size == 0 and every late in 0..entries.size / entry_size {
    key(entries, late) < tile_positions
      and every early in 0..late { key(entries, early) < key(entries, late) }
  }
}

// `position` belongs at this index, whether or not the tile has it.
spec fn is_rank(entries: [u8], position: Int, index: Int) -> Bool {
  0 <= index <= entries.size / entry_size
    and (index == 0 or key(entries, index - 1) < position)
    and (index == entries.size / entry_size or position <= key(entries, index))
}

// Every entry is for a node above one of the tile's first blocks.
spec fn stays_within(entries: [u8], blocks: Int) -> Bool {
  opaque

  every position in 0..tile_positions {
    stored(entries, position) is none or first_block_below(position) < blocks
  }
}

spec fn first_block_below(position: Int) -> Int {
  if position < first_positions[1] {
    256 * position
  } else if position < first_positions[0] {
    fan_out * (position - first_positions[1])
  } else {
    position - first_positions[0]
  }
}

// A node's position in its tile.
spec fn place_of(level: Int, index: Int) -> Int {
  if level == 0 {
    first_positions[0] + index % tile_blocks
  } else if level == 1 {
    first_positions[1] + index % 256
  } else {
    index % fan_out
  }
}

inline fn position(node: Node) -> Size {
  proved require node.level < tile_level
  claim result == place_of(node.level, node.index)

  first_positions[node.level] + (node.index & (ancestor(tile_blocks, node.level) - 1))
}

// Returns the node at a position in the tile that starts at `first_block`.
fn node_at(first_block: Size, position: Size) -> Node {
  proved require first_block % tile_blocks == 0, first_block < max_blocks, position < tile_positions
  claim result.level < tile_level and place_of(result.level, result.index) == position
  claim first_block_of(result.level, result.index) == first_block + first_block_below(position)

  level = Int(position < first_positions[0]) + Int(position < first_positions[1])
  Node { level, index: ancestor(first_block, level) + position - first_positions[level] }
}

// The first block below a node of a tile.
spec fn first_block_of(level: Int, index: Int) -> Int {
  if level == 0 { index } else if level == 1 { fan_out * index } else { 256 * index }
}

fn Node.first_block(self) -> Size {
  proved require @level < tile_level, first_block_of(@level, @index) <= max_blocks
  claim result == first_block_of(@level, @index)

  @index << (fan_out_bits * @level)
}

inline fn position_at(entries: [u8], index: Int) -> Size {
  proved require 0 <= index < entries.size / entry_size
  claim result == key(entries, index)

  entries.load_le16(entry_size * index)
}

inline fn sum_at(entries: [u8], index: Int) -> u64 {
  proved require 0 <= index < entries.size / entry_size
  claim result == value(entries, index)

  entries.load_le64(entry_size * index + 2)
}

// Returns how many of a tile's entries come before a position.
inline fn rank(entries: [u8], count: Size, position: Size) -> Size {
  proved require is_ordered(entries), entries.size == entry_size * count, position < tile_positions
  claim is_rank(entries, position, result)

  proof keys_spread(entries)

  // Appends work on the last entry.
  if count == 0 or position_at(entries, count - 1) < position { return count }
  if position_at(entries, count - 1) == position { return count - 1 }

  // No two entries have one position, so the fuller the tile is, the less there is to search.
  var low = max(0, position - (tile_positions - count)), left = min(count - 1, position) - low + 1
  while left > 1 {
    invariant position <= key(entries, low + left - 1)
    decreases left

    half = left / 2
    low += half * Int(position_at(entries, low + half - 1) < position)
    left -= half
  }

  low
}

// The entries are in order, and `position` would come after all of them.
spec fn ends_before(entries: [u8], position: Int) -> Bool {
  is_ordered(entries)
    and entries.size % entry_size == 0
    and (entries.is_empty() or key(entries, entries.size / entry_size - 1) < position)
}

inline fn add_entry(edit entries: List<u8>, position: Size, sum: u64) {
  proved require ends_before(entries, position), position < tile_positions
  claim ends_before(entries, position + 1) and entries.size == old entries.size + entry_size
  claim stores_one_more(old entries, entries, position, sum)

  entries.put_le16(u16(position))
  entries.put_le64(sum)
  spec index = old entries.size / entry_size
  proof inserted_entry(old entries, entries, index)
}

// `after` has those of the entries that are for nodes above the tile's first blocks.
spec fn is_trimmed_from(before: [u8], after: [u8], blocks: Int) -> Bool {
  opaque

  every position in 0..tile_positions {
    stored(after, position)
      == if first_block_below(position) < blocks { stored(before, position) } else { none }
  }
}

fn trimmed(entries: [u8], blocks: Size) -> List<u8> {
  proved require is_ordered(entries)
  claim is_ordered(result) and result.size <= entries.size and result.size % entry_size == 0
  claim is_trimmed_from(entries, result, blocks)

  var kept = List<u8>()
  count = entries.size / entry_size
  for index in 0..count {
    spec next = if index < count { key(entries, index) } else { tile_positions }

    invariant kept.is_empty() or key(kept, kept.size / entry_size - 1) < next
    invariant every place in 0..tile_positions {
      stored(kept, place)
        == if place < next and first_block_below(place) < blocks {
          stored(entries, place)
        } else {
          none
        }
    }

    node = node_at(0, position_at(entries, index))
    if node.first_block() < blocks {
      spec before = kept
      kept.extend(entries[entry_size * index..entry_size * (index + 1)])
      proof inserted_entry(before, kept, before.size / entry_size)
    }
  }

  kept
}
