// Where each sum lies in the array.

part of sums

// Where each level starts in the array, and last, where the array ends.
type Starts = [Int; max_level + 2]

fn layout(block_count: Size) -> Starts {
  var starts = [0; max_level + 2]
  for level in 0..=max_level {
    starts[level + 1] = starts[level] + sum_size * width(block_count, level)
  }

  starts
}

fn Sums.offset(self, level: Level, index: Size) -> Int { @starts[level] + sum_size * index }

fn Sums.sum(self, node: Node) -> u64 { @bytes.load_le64(@offset(node.level, node.index)) }

pub fn Sums.shrink_to_fit(edit self) {
  @move_levels(@block_count)
  @bytes.shrink_to_fit()
}

// How many blocks the array has room for.
fn Sums.room(self) -> Size { @starts[1] / sum_size }

// Lays the array out for `room` blocks. Level 0, which is nearly all of it, stays in place.
fn Sums.move_levels(edit self, room: Size) {
  require room >= @block_count

  nodes = List.filled_by(top_level(@block_count), below => copy @level_bytes(below + 1))
  @bytes.truncate(@offset(0, @block_count))
  @starts = layout(room)
  @bytes.reserve_exact(@starts[max_level + 1] - @bytes.size)
  for below, sums in nodes {
    @bytes.grow_to(@starts[below + 1], 0)
    @bytes.extend(sums)
  }

  @bytes.grow_to(@starts[max_level + 1], 0)
}

fn Sums.level_bytes(self, level: Level) -> [u8] {
  @bytes[@offset(level, 0)..@offset(level, width(@block_count, level))]
}
