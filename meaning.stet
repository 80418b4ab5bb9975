// The words that the claims use, for what a tree says about a file. None of this is built.

part of sumtree

// The bytes from `start` to `end`, or as many of them as there are.
pub spec fn part(bytes: [u8], start: Int, end: Int) -> [u8] {
  if 0 <= start <= min(end, bytes.size) { bytes[start..min(end, bytes.size)] } else { [] }
}

// What a file holds after a write, and after it's cut or grown by zeros.
pub spec fn written(bytes: [u8], at: Int, data: [u8]) -> [u8] {
  if at > bytes.size and not data.is_empty() { return resized(bytes, at) + data }
  part(bytes, 0, at) + data + part(bytes, at + data.size, bytes.size)
}

pub spec fn resized(bytes: [u8], size: Int) -> [u8] {
  part(bytes, 0, size) + repeated_byte(0, max(size - bytes.size, 0))
}

// What a file would hold if nothing had been damaged. It can be longer than a list in memory.
pub spec data Contents { bytes: List<u8> }

// Where a block starts. Naming it keeps products out of most proofs.
pub spec fn start_of(block: Int, block_size: Int) -> Int {
  opaque

  block * block_size
}

pub spec fn Tree.block_start(self, block: Int) -> Int { start_of(block, @block_size) }

pub spec fn Tree.block_end(self, block: Int) -> Int {
  min(@block_start(block) + @block_size, @size)
}

// The block that has the byte at an offset.
pub spec fn Tree.block_at(self, at: Int) -> Int { at / @block_size }

// The block has bytes on both sides of an offset.
pub spec fn Tree.splits(self, block: Int, at: Int) -> Bool {
  @block_start(block) < at < @block_end(block)
}

// The node is on the path of one of the bytes start..end.
pub spec fn Tree.is_above(self, node: Node, start: Int, end: Int) -> Bool {
  sums.is_over(@block_at(start), @block_at(end - 1) + 1, node.level, node.index)
}

// The CRC keeps the laws in core/checksum.stet, which are only tested.
pub spec fn Tree.is_lawful(self) -> Bool { checksum.is_lawful(@block_size) }

pub spec fn Tree.has_range(self, at: Int, size: Int) -> Bool {
  0 <= at and 0 <= size and at + size <= @size
}

// `bytes` starts at an offset in the file. It has the whole of a block, and that matches its sum.
pub spec fn Tree.block_matches(self, bytes: [u8], offset: Int, block: Int) -> Bool {
  opaque

  (start, end) = (@block_start(block) - offset, @block_end(block) - offset)
  0 <= start <= end <= bytes.size and checksum.sum_of(bytes[start..end]) == @sums.at(0, block)
}

pub spec fn Tree.blocks_match(self, bytes: [u8], offset: Int, first: Int, end: Int) -> Bool {
  every block in first..end { @block_matches(bytes, offset, block) }
}

// The tree has the size and the blocks' sums of a file with these contents. The real file may have
// been damaged since.
pub spec fn Tree.describes(self, contents: [u8]) -> Bool {
  opaque

  claim if result { contents.size == @size }

  contents.size == @size and @blocks_match(contents, 0, 0, @block_count())
}

// The two trees have the same size and the same sum for each block.
pub spec fn Tree.has_blocks_of(self, other: Tree) -> Bool {
  @size == other.size and @block_size == other.block_size and @sums.has_blocks_of(other.sums)
}

// Every node is the sum of its children, or else waits for a refresh.
pub spec fn Tree.is_sound(self) -> Bool { @sums.is_sound() }

// One block of a file.
pub spec fn Tree.block_in(self, file: [u8], block: Int) -> [u8] {
  part(file, @block_start(block), @block_end(block))
}

// A block of the file isn't that of `contents`, and has the same sum by chance.
pub spec fn Tree.collides(self, file: [u8], contents: [u8], block: Int) -> Bool {
  @block_in(file, block) != @block_in(contents, block)
    and checksum.sum_of(@block_in(file, block)) == checksum.sum_of(@block_in(contents, block))
}

// No node above the blocks first..end disagrees, and each of them matches its sum.
pub spec fn Tree.blocks_pass(self, file: [u8]?, first: Int, end: Int) -> Bool {
  @sums.is_sound_over(first, end) and @file_matches(file, first, end)
}

// If the file's bytes aren't known, this and the next few say only what they can without them.
pub spec fn Tree.file_matches(self, file: [u8]?, first: Int, end: Int) -> Bool {
  if @is_lawful() and file is some(bytes) { @blocks_match(bytes, 0, first, end) } else { true }
}

// This is the lowest and first node above the blocks first..end that disagrees with its children.
// Or else there's none, and it's the first of those blocks that doesn't match its sum.
pub spec fn Tree.is_first_fault(self, file: [u8]?, first: Int, end: Int, damage: Damage) -> Bool {
  match damage {
    :node(node) => @sums.is_first_damage(first, end, node)
    :block(block) => @sums.is_sound_over(first, end) and @is_first_mismatch(file, first, end, block)
  }
}

pub spec fn Tree.is_first_mismatch(self, file: [u8]?, first: Int, end: Int, block: Int) -> Bool {
  first <= block < end
    and if @is_lawful() and file is some(bytes) {
      @blocks_match(bytes, 0, first, block) and not @block_matches(bytes, 0, block)
    } else {
      true
    }
}

// The same two, for the blocks that hold a range of bytes.
pub spec fn Tree.passes(self, file: [u8]?, at: Int, size: Int) -> Bool {
  size == 0 or @blocks_pass(file, @block_at(at), @block_at(at + size - 1) + 1)
}

pub spec fn Tree.blames(self, file: [u8]?, at: Int, size: Int, damage: Damage) -> Bool {
  size > 0 and @is_first_fault(file, @block_at(at), @block_at(at + size - 1) + 1, damage)
}

// `data` was cut at an offset from whole blocks, and each of those matches its sum.
pub spec fn Tree.vouches_for(self, data: [u8], at: Int) -> Bool {
  opaque

  (first, end) = (@block_at(at), @block_at(at + data.size - 1) + 1)
  offset = @block_start(first)
  data.is_empty() or any blocks: List<u8> {
    @blocks_match(blocks, offset, first, end)
      and data == part(blocks, at - offset, at - offset + data.size)
  }
}

// The node does disagree with its children, or the file's block doesn't match its sum.
pub spec fn Tree.has_fault(self, file: [u8]?, damage: Damage) -> Bool {
  match damage {
    :node(node) => @sums.disagrees(node.level, node.index)
    :block(block) => block < @block_count() and @is_first_mismatch(file, block, block + 1, block)
  }
}

// The damage is real, and it's in a block that the write splits or a node on the write's paths.
pub spec fn Tree.stops_write(self, file: [u8]?, at: Int, size: Int, damage: Damage) -> Bool {
  size > 0 and @has_fault(file, damage) and match damage {
    :block(block) => @splits(block, at) or @splits(block, at + size)
    :node(node) => @is_above(node, min(at, @size - 1), min(at + size, @size))
  }
}

pub spec fn Tree.stops_truncation(self, file: [u8]?, size: Int, damage: Damage) -> Bool {
  size > 0 and @has_fault(file, damage) and match damage {
    :block(block) => @splits(block, size)
    :node(node) => @is_above(node, size - 1, size)
  }
}

// The nodes that disagree are those that did before, apart from any that were cut off. So a change
// has neither hidden any damage to the tree nor made any.
pub spec fn Tree.has_damage_of(self, before: Tree) -> Bool {
  @block_size == before.block_size and @sums.has_damage_of(before.sums)
}

// Every node above a range of bytes waits for a refresh.
pub spec fn Tree.has_marked(self, at: Int, size: Int) -> Bool {
  size == 0 or @sums.has_marked(@block_at(at), @block_at(at + size - 1) + 1)
}

// Whatever contents the tree described before, it now describes them with `data` added.
pub spec fn Tree.has_appended(self, before: Tree, data: [u8]) -> Bool {
  opaque

  claim if result {
    @size == before.size + data.size and @block_size == before.block_size
  }

  @size == before.size + data.size
    and @block_size == before.block_size
    and every contents: Contents {
      if @is_lawful() and before.describes(contents.bytes) { @describes(contents.bytes + data) }
    }
}

// The tree describes some contents, and no block of the file collides with theirs.
pub spec fn Tree.can_tell(self, file: [u8]?, contents: [u8]) -> Bool {
  @is_lawful()
    and @describes(contents)
    and file is some(bytes)
    and every block in 0..@block_count() { not @collides(bytes, contents, block) }
}

// Wherever the two files differ, or their trees do, no block or node has the same sum by chance.
pub spec fn Tree.has_no_collision_with(self, other: Tree, mine: [u8], theirs: [u8]) -> Bool {
  @sums.has_no_collision_with(other.sums)
    and every block in 0..min(@block_count(), other.block_count()) {
      (one, another) = (@block_in(mine, block), other.block_in(theirs, block))
      one == another or checksum.sum_of(one) != checksum.sum_of(another)
    }
}

// This is a sound tree, after any damage to the sums below its top that isn't a collision. A load
// checks the top against the root.
pub spec fn Tree.stands_for(self, sound: Tree) -> Bool {
  @size == sound.size and @block_size == sound.block_size and @sums.stands_for(sound.sums)
}

// Outside these blocks, the file has just the bytes of `contents`: no more, and no fewer.
pub spec fn Tree.differs_only_in(self, ranges: [BlockRange], file: [u8], contents: [u8]) -> Bool {
  every block: Size {
    (start, end) = (@block_start(block), @block_start(block) + @block_size)
    block_ranges.covers(ranges, block) or part(file, start, end) == part(contents, start, end)
  }
}
