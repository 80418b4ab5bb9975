// Lemmas on a tile's entries.

part of sums

proof fn keys_rise(entries: [u8]) {
  require is_ordered(entries)
  claim entries.size % entry_size == 0
  claim every late in 0..entries.size / entry_size {
    0 <= key(entries, late) < tile_positions
      and every early in 0..late { key(entries, early) < key(entries, late) }
  }
}

proof fn keys_apart(entries: [u8], early: Int, late: Int) {
  require is_ordered(entries), 0 <= early <= late < entries.size / entry_size
  decreases late
  claim key(entries, late) - key(entries, early) >= late - early

  if early < late { keys_apart(entries, early, late - 1) }
}

// Each entry needs a position of its own, so it leaves enough for those on either side.
proof fn keys_spread(entries: [u8]) {
  require is_ordered(entries)

  spec count = entries.size / entry_size
  claim every index in 0..count {
    index <= key(entries, index) <= tile_positions - count + index
  } by {
    keys_apart(entries, index, count - 1)
  }
}

proof fn stored_is_an_entry(entries: [u8], position: Int) {
  claim if stored(entries, position) is some(sum) {
    any index in 0..entries.size / entry_size {
      key(entries, index) == position and value(entries, index) == sum
    }
  } else {
    every index in 0..entries.size / entry_size { key(entries, index) != position }
  }
}

proof fn stored_at_rank(entries: [u8], position: Int, index: Int) {
  require is_ordered(entries), is_rank(entries, position, index)

  spec is_there = index < entries.size / entry_size and key(entries, index) == position
  claim stored(entries, position) == if is_there { some(value(entries, index)) } else { none }
}

proof fn entries_are_stored(entries: [u8]) {
  require is_ordered(entries)
  claim every index in 0..entries.size / entry_size {
    stored(entries, key(entries, index)) == value(entries, index)
  }
}

// Nothing is stored between an entry and the one before it.
proof fn gaps_are_empty(entries: [u8], index: Int) {
  require is_ordered(entries), 0 <= index <= entries.size / entry_size

  spec first = if index == 0 { 0 } else { key(entries, index - 1) + 1 }
  spec end = if index == entries.size / entry_size { 1 << 16 } else { key(entries, index) }
  claim every position in first..end { stored(entries, position) is none }
}

// `after` has one sum that `before` may not, and is otherwise the same.
spec fn stores_one_more(before: [u8], after: [u8], position: Int, sum: u64) -> Bool {
  is_ordered(after) and every place in 0..tile_positions {
    stored(after, place) == if place == position { some(sum) } else { stored(before, place) }
  }
}

proof fn replaced_entry(before: [u8], after: [u8], index: Int) {
  require is_ordered(before), is_replaced(before, after, index)
  claim key(after, index) == key(before, index)
  claim stores_one_more(before, after, key(after, index), value(after, index))

  prove every other in 0..before.size / entry_size {
    if other != index {
      key(after, other) == key(before, other) and value(after, other) == value(before, other)
    }
  }

  entries_are_stored(after)
}

proof fn inserted_entry(before: [u8], after: [u8], index: Int) {
  require is_ordered(before), is_inserted(before, after, index)

  spec position = key(after, index)
  spec count = before.size / entry_size

  require position < tile_positions, is_rank(before, position, index)
  require index == count or key(before, index) != position

  claim stores_one_more(before, after, position, value(after, index))

  prove every early in 0..index {
    key(after, early) == key(before, early) and value(after, early) == value(before, early)
  }

  prove every late in index + 1..count + 1 {
    key(after, late) == key(before, late - 1) and value(after, late) == value(before, late - 1)
  }

  prove every place in 0..tile_positions {
    if place != position { stored(after, place) == stored(before, place) }
  } by {
    stored_is_an_entry(before, place)
  }
}
