// Lemmas on what a tree describes after a change.

part of sumtree

// An append starts in the last block if that has room, and else in the next. It stays under the
// last block's path, or to the right of it.
proof fn last_block(tree: Tree, more: Int) {
  require more > 0

  spec count = tree.block_count()
  spec first = tree.block_at(tree.size)
  claim first == if tree.size % tree.block_size != 0 { count - 1 } else { count }
  claim first >= 0 and (tree.size % tree.block_size == 0) == (tree.block_start(count) == tree.size)
  claim tree.block_start(first) <= tree.size <= tree.block_start(count)
  claim if tree.size + more <= tree.block_start(count) {
    tree.block_at(tree.size + more - 1) == count - 1
  }

  claim if tree.is_last_path_sound() {
    tree.sums.is_sound_over(first, tree.block_at(tree.size + more - 1) + 1)
  }

  last = tree.block_at(tree.size + more - 1)
  sums.sound_over_less(tree.sums, count - 1, count, first, last + 1)
}

proof fn last_path_stays_sound(before: Tree, after: Tree) {
  require before.is_last_path_sound(), after.has_damage_of(before), after.size >= before.size
  claim after.is_last_path_sound() and after.block_count() >= before.block_count()

  (was, count) = (before.block_count(), after.block_count())
  sums.sound_over_less(before.sums, was - 1, was, count - 1, count)
}

// The new sums are right if the bytes on either side of the write were those of `contents`.
proof fn recorded_write(
  before: Tree,
  after: Tree,
  contents: [u8],
  at: Int,
  data: [u8],
  sum_before: u64,
  tail: [u8],
) {
  spec first = before.block_at(at)
  spec last = before.block_at(at + data.size - 1)

  require 0 <= at <= before.size,
    data.size > 0,
    after.has_recorded(before, at, data, sum_before, tail)
  require before.is_lawful(), before.describes(contents)
  require sum_before == checksum.sum_of(part(contents, before.block_start(first), at))
  require tail == part(contents, at + data.size, before.block_start(last) + before.block_size)

  claim after.describes(written(contents, at, data))

  block_size = before.block_size
  now = written(contents, at, data)
  block_holds(at, block_size)
  prove every block in 0..after.block_count() { after.block_matches(now, 0, block) } by {
    (start, end) = (after.block_start(block), after.block_end(block))
    starts_keep_order(block, first, block_size)
    starts_keep_order(block, last, block_size)
    if block < first or block > last {
      described_block(before, contents, block)
    } else {
      head = part(contents, start, at)
      share = part(data, max(start - at, 0), start - at + block_size)
      rest = part(contents, at + data.size, start + block_size)
      block_after_write(contents, at, data, start, block_size)
      checksum.sum_carries_on(block_size, head, share)
      checksum.sum_carries_on(block_size, head + share, rest)
    }
  }
}

proof fn block_after_write(contents: [u8], at: Int, data: [u8], start: Int, block_size: Int) {
  require 0 <= at <= contents.size,
    0 <= start < at + data.size,
    at < start + block_size,
    block_size >= 1

  spec now = written(contents, at, data)
  claim now[start..min(start + block_size, now.size)]
    == part(contents, start, at)
      + part(data, max(start - at, 0), start - at + block_size)
      + part(contents, at + data.size, start + block_size)
}

proof fn recorded_append(before: Tree, after: Tree, data: [u8], sum_before: u64) {
  require data.size > 0, after.has_recorded(before, before.size, data, sum_before, [])
  require sum_before
    == if before.size % before.block_size != 0 {
      before.sums.at(0, before.block_count() - 1)
    } else {
      checksum.empty_sum
    }

  claim after.has_appended(before, data)

  last_block(before, data.size)
  prove every contents: Contents {
    if after.is_lawful() and before.describes(contents.bytes) {
      after.describes(contents.bytes + data)
    }
  } by {
    checksum.sum_carries_on(before.block_size, [], [])
    if before.size % before.block_size != 0 {
      described_block(before, contents.bytes, before.block_count() - 1)
    }

    recorded_write(before, after, contents.bytes, before.size, data, sum_before, [])
  }
}

proof fn appended_to(before: Tree, after: Tree, contents: [u8], data: [u8]) {
  require after.has_appended(before, data)
  claim if after.is_lawful() and before.describes(contents) { after.describes(contents + data) }
}

// An append that fits in the last block needs only to carry that block's sum on.
proof fn filled_last_block(before: Tree, after: Tree, data: [u8]) {
  spec last = before.block_count() - 1

  require data.size > 0, after.size == before.size + data.size <= before.block_start(last + 1)
  require after.block_size == before.block_size, after.block_count() == last + 1
  require after.sums.has_blocks_of_except(before.sums, last, last + 1)
  require after.sums.at(0, last) == checksum.extended(before.sums.at(0, last), data)

  claim after.has_appended(before, data)

  prove every contents: Contents {
    if after.is_lawful() and before.describes(contents.bytes) {
      after.describes(contents.bytes + data)
    }
  } by {
    now = contents.bytes + data
    prove every block in 0..last + 1 { after.block_matches(now, 0, block) } by {
      start = after.block_start(block)
      if block == last {
        checksum.sum_carries_on(before.block_size, contents.bytes[start..], data)
      }
    }
  }
}

proof fn added_more_zeros(start: Tree, before: Tree, after: Tree, zeros: [u8]) {
  spec count = before.size - start.size

  require count >= 0, before.has_added_zeros(start, count), every byte in zeros { byte == 0 }
  require after.has_appended(before, zeros), after.has_damage_of(before)
  require if zeros.is_empty() { identical(after, before) } else { after.needs_refresh() }

  claim after.has_added_zeros(start, after.size - start.size)

  last_path_stays_sound(before, after)
  sums.damage_carries_on(start.sums, before.sums, after.sums)
}

proof fn added_zero_blocks(before: Tree, after: Tree, zeros: [u8]) {
  spec was = before.block_count()
  spec count = after.block_count()

  require after.block_size == before.block_size == zeros.size, every byte in zeros { byte == 0 }
  require before.size == before.block_start(was),
    after.size == after.block_start(count),
    after.size > before.size
  require after.sums.has_blocks_of(before.sums)
  require not after.is_lawful()
    or every block in was..count { after.sums.at(0, block) == checksum.sum_of(zeros) }

  spec added = repeated_byte(0, after.size - before.size)
  claim after.has_appended(before, added)

  prove every contents: Contents {
    if after.is_lawful() and before.describes(contents.bytes) {
      after.describes(contents.bytes + added)
    }
  } by {
    now = contents.bytes + added
    prove every block in 0..count { after.block_matches(now, 0, block) }
  }
}

proof fn read_a_true_block(tree: Tree, file: [u8]?, contents: [u8], block: Int, buffer: [u8]) {
  require tree.can_tell(file, contents),
    0 <= block < tree.block_count(),
    tree.has_read_block(file, block, buffer)
  claim buffer == tree.block_in(contents, block)

  if file is some(bytes) { block_against_contents(tree, bytes, contents, block) }
}

// The edge blocks have passed their checks, so the bytes that a write keeps of them are right.
proof fn kept_edges(
  tree: Tree,
  file: [u8]?,
  contents: [u8],
  at: Int,
  data_end: Int,
  head: [u8],
  tail: [u8],
) {
  require tree.can_tell(file, contents), 0 <= at < min(data_end, tree.size)
  require tree.has_read_edges(file, at, data_end, head, tail)

  spec first = tree.block_at(at)
  spec last = tree.block_at(data_end - 1)
  spec edge = if first == last { head } else { tail }
  claim part(head, 0, at - tree.block_start(first)) == part(contents, tree.block_start(first), at)
  claim part(edge, data_end - tree.block_start(last), edge.size)
    == part(contents, data_end, tree.block_start(last) + tree.block_size)

  block_holds(at, tree.block_size)
  if not head.is_empty() { read_a_true_block(tree, file, contents, first, head) }
}

proof fn cut_at(tree: Tree, size: Int) {
  require 0 <= size <= tree.size

  spec kept = size.ceil_div(tree.block_size)
  spec start = tree.block_start(kept - 1)
  claim 0 <= kept <= tree.block_count() and tree.block_start(kept) == start + tree.block_size
  claim if size % tree.block_size == 0 {
    size == tree.block_start(kept) and (size == tree.size or kept < tree.block_count())
  } else {
    kept > 0 and size == start + size % tree.block_size
  }
}

proof fn recorded_cut(before: Tree, after: Tree, contents: [u8]) {
  require before.describes(contents),
    after.block_size == before.block_size,
    after.size <= before.size

  spec last = after.block_count() - 1

  require if after.size < before.size and after.size % after.block_size != 0 {
    after.sums.has_blocks_of_except(before.sums, last, last + 1)
      and after.sums.at(0, last)
        == checksum.sum_of(part(contents, after.block_start(last), after.size))
  } else {
    after.sums.has_blocks_of(before.sums)
  }

  claim after.describes(part(contents, 0, after.size))

  now = contents[..after.size]
  cut_at(before, after.size)
  prove every block in 0..last + 1 { after.block_matches(now, 0, block) }
}
