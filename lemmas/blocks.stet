// Lemmas on where blocks start and end.

part of sumtree

proof fn starts_keep_order(early: Int, late: Int, block_size: Int) {
  require block_size >= 1
  claim if early < late {
    start_of(early, block_size) + block_size <= start_of(late, block_size)
  }

  claim if early > late {
    start_of(early, block_size) >= start_of(late, block_size) + block_size
  }

  claim if early + 1 == late {
    start_of(early, block_size) + block_size == start_of(late, block_size)
  }

  claim start_of(0, block_size) == 0 and (early < 0 or start_of(early, block_size) >= early)
}

proof fn block_holds(at: Int, block_size: Int) {
  require block_size >= 1, at >= 0

  spec start = start_of(at / block_size, block_size)
  claim 0 <= at / block_size <= start <= at < start + block_size and at % block_size == at - start
}

// A block that was read into a buffer matches its sum there just if it does in the file.
proof fn blocks_were_read(tree: Tree, file: [u8], buffer: [u8], count: Int, first: Int, end: Int) {
  spec offset = tree.block_start(first)

  require 0 <= first < end <= tree.block_count(), buffer.size == tree.size_of_blocks(first, end)
  require 0 <= count <= buffer.size, buffer[..count] == part(file, offset, offset + buffer.size)

  claim every block in first..end {
    tree.block_matches(file, 0, block) == tree.was_read_right(buffer, count, first, block)
  }
}

proof fn described_block(tree: Tree, contents: [u8], block: Int) {
  require tree.describes(contents), 0 <= block < tree.block_count()
  claim 0 <= tree.block_start(block) < tree.size
  claim tree.sums.at(0, block)
    == checksum.sum_of(contents[tree.block_start(block)..tree.block_end(block)])
}

proof fn block_against_contents(tree: Tree, file: [u8], contents: [u8], block: Int) {
  require tree.describes(contents), 0 <= block < tree.block_count()
  claim if tree.block_in(file, block) == tree.block_in(contents, block) {
    tree.block_matches(file, 0, block)
  } else {
    not tree.block_matches(file, 0, block) or tree.collides(file, contents, block)
  }
}

proof fn same_blocks_same_bytes(tree: Tree, file: [u8], contents: [u8], at: Int, size: Int) {
  require contents.size == tree.size, tree.has_range(at, size), size > 0
  require every block in tree.block_at(at)..tree.block_at(at + size - 1) + 1 {
    tree.block_in(file, block) == tree.block_in(contents, block)
  }

  claim part(file, at, at + size) == contents[at..at + size]

  prove every place in at..at + size { place < file.size and file[place] == contents[place] } by {
    block_holds(place, tree.block_size)
  }
}

proof fn whole_blocks(count: Int, block_size: Int) {
  require block_size >= 1, count >= 0
  claim start_of(count, block_size) == count * block_size
    and (count * block_size).ceil_div(block_size) == count
}
