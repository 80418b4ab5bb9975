// Lemmas on where blocks start and end.

part of sumtree

proof fn starts_keep_order(early: Int, late: Int, block_size: Int) {
  require block_size >= 1
  claim if early < late {
    start_of(early, block_size) + block_size <= start_of(late, block_size)
  }

  claim if early > late {
    start_of(early, block_size) >= start_of(late, block_size) + block_size
  }

  claim if early + 1 == late {
    start_of(early, block_size) + block_size == start_of(late, block_size)
  }

  claim start_of(0, block_size) == 0 and (early < 0 or start_of(early, block_size) >= early)
}

proof fn block_holds(at: Int, block_size: Int) {
  require block_size >= 1, at >= 0

  spec start = start_of(at / block_size, block_size)
  claim 0 <= at / block_size <= start <= at < start + block_size and at % block_size == at - start
}

// The blocks of a file are those that start before its end.
proof fn block_is_in_file(size: Int, block_size: Int, block: Int) {
  require block_size >= 1, size >= 0

  spec count = size.ceil_div(block_size)
  claim (block < count) == (start_of(block, block_size) < size)
  claim 0 <= count <= size and size <= start_of(count, block_size) < size + block_size
  claim if size > 0 { count == (size - 1) / block_size + 1 }
}

// A block that was read into a buffer matches its sum there just if it does in the file.
proof fn blocks_were_read(tree: Tree, file: [u8], buffer: [u8], count: Int, first: Int, end: Int) {
  spec offset = tree.block_start(first)

  require 0 <= first < end <= tree.block_count(), buffer.size == tree.size_of_blocks(first, end)
  require 0 <= count <= buffer.size, buffer[..count] == part(file, offset, offset + buffer.size)

  claim every block in first..end {
    tree.block_matches(file, 0, block) == tree.was_read_right(buffer, count, first, block)
  } by {
    (from, to) = (tree.block_start(block), tree.block_end(block))
    starts_keep_order(first, block, tree.block_size)
    starts_keep_order(block, end, tree.block_size)
    block_is_in_file(tree.size, tree.block_size, block)
    if to <= offset + count { prove buffer[from - offset..to - offset] == file[from..to] }
    unfold tree.block_matches(file, 0, block)
    unfold tree.block_matches(buffer, offset, block)
  }
}

proof fn cut_from_blocks(tree: Tree, blocks: List<u8>, data: [u8], at: Int) {
  spec first = tree.block_at(at)
  spec offset = tree.block_start(first)

  require blocks.size <= 1 << 48,
    tree.blocks_match(blocks, offset, first, tree.block_at(at + data.size - 1) + 1)
  require data == part(blocks, at - offset, at - offset + data.size)

  claim tree.vouches_for(data, at)

  unfold tree.vouches_for(data, at)
}

proof fn blocks_of_range(tree: Tree, at: Int, size: Int) {
  require tree.has_range(at, size), size > 0
  claim 0 <= tree.block_at(at) <= tree.block_at(at + size - 1) < tree.block_count()

  block_holds(at, tree.block_size)
  block_holds(at + size - 1, tree.block_size)
  starts_keep_order(tree.block_at(at), tree.block_at(at + size - 1), tree.block_size)
  block_is_in_file(tree.size, tree.block_size, tree.block_at(at + size - 1))
}

proof fn described_block(tree: Tree, contents: [u8], block: Int) {
  require tree.describes(contents), 0 <= block < tree.block_count()
  claim 0 <= tree.block_start(block) < tree.size
  claim tree.sums.at(0, block)
    == checksum.sum_of(contents[tree.block_start(block)..tree.block_end(block)])

  block_is_in_file(tree.size, tree.block_size, block)
  unfold tree.describes(contents)
  unfold tree.block_matches(contents, 0, block)
}

proof fn block_against_contents(tree: Tree, file: [u8], contents: [u8], block: Int) {
  require tree.describes(contents), 0 <= block < tree.block_count()
  claim if tree.block_in(file, block) == tree.block_in(contents, block) {
    tree.block_matches(file, 0, block)
  } else {
    not tree.block_matches(file, 0, block) or tree.collides(file, contents, block)
  }

  described_block(tree, contents, block)
  unfold tree.block_matches(file, 0, block)
}

proof fn same_blocks_same_bytes(tree: Tree, file: [u8], contents: [u8], at: Int, size: Int) {
  require contents.size == tree.size, tree.has_range(at, size), size > 0
  require every block in tree.block_at(at)..tree.block_at(at + size - 1) + 1 {
    tree.block_in(file, block) == tree.block_in(contents, block)
  }

  claim part(file, at, at + size) == contents[at..at + size]

  prove every place in at..at + size { place < file.size and file[place] == contents[place] } by {
    block = tree.block_at(place)
    blocks_of_range(tree, at, place - at + 1)
    blocks_of_range(tree, place, at + size - place)
    block_holds(place, tree.block_size)
    prove tree.block_in(file, block) == tree.block_in(contents, block)
    prove tree.block_in(file, block)[place - tree.block_start(block)] == contents[place]
  }

  prove at + size - 1 < file.size and file[at + size - 1] == contents[at + size - 1]
}

proof fn whole_blocks(count: Int, block_size: Int) {
  require block_size >= 1, count >= 0
  claim start_of(count, block_size) == count * block_size
    and (count * block_size).ceil_div(block_size) == count
}
