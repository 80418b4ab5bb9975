// What a recovery knows as it reads, and lemmas on that.

part of sumtree

spec fn Tree.is_scanning(self, scan: Scan, found: Findings) -> Bool {
  scan.at <= scan.end
    and 1 <= scan.room <= @block_size
    and scan.at + scan.room == @block_start(scan.block) + @block_size
    and sums.ascend_before(found.sums, scan.block)
}

// The scan's sum is that of what the file has of its block so far.
spec fn Tree.has_summed(self, scan: Scan, file: [u8]?) -> Bool {
  @is_sum_in(scan.sum, file, scan.block, scan.at)
}

// This is the sum of the file's bytes from a block's start to an offset.
spec fn Tree.is_sum_in(self, sum: u64, file: [u8]?, block: Int, end: Int) -> Bool {
  opaque

  if @is_lawful() and file is some(bytes) {
    sum == checksum.sum_of(part(bytes, @block_start(block), end))
  } else {
    true
  }
}

spec fn was_read_at(data: [u8], file: [u8]?, at: Int) -> Bool {
  if file is some(bytes) { data == part(bytes, at, at + data.size) } else { true }
}

// The sum that a block will have once the findings are recorded.
spec fn Tree.sum_found(self, found: Findings, block: Int) -> u64 {
  unset = if block < @block_count() { @sums.at(0, block) } else { found.zero_sum }
  sums.sum_for(found.sums, block) else unset
}

spec fn Tree.is_changed_by(self, set: [BlockSum], block: Int) -> Bool {
  sums.sum_for(set, block) is some(sum) and sum != @sums.at(0, block)
}

spec fn Tree.has_added(self, before: Findings, after: Findings, added: Int, sum: u64) -> Bool {
  every block: Size {
    @sum_found(after, block) == if block == added { sum } else { @sum_found(before, block) }
  }
}

// The whole blocks first..end were read, and nothing else has changed.
spec fn Tree.has_scanned(
  self,
  before: Findings,
  after: Findings,
  file: [u8]?,
  first: Int,
  end: Int,
) -> Bool {
  first <= end
    and (after.size, after.zero_sum) == (before.size, before.zero_sum)
    and every block: Size {
      if first <= block < end {
        @is_sum_in(@sum_found(after, block), file, block, @block_start(block) + @block_size)
      } else {
        @sum_found(after, block) == @sum_found(before, block)
      }
    }
}

spec fn Tree.has_ended(self, before: Findings, after: Findings, scan: Scan) -> Bool {
  sum = if scan.room < @block_size { scan.sum } else { @sum_found(before, scan.block) }
  (after.size, after.zero_sum) == (scan.at, before.zero_sum)
    and @has_added(before, after, scan.block, sum)
}

// This is the sum that a block should have after a recovery that ends with this size.
spec fn Tree.is_due(self, sum: u64, block: Int, size: Int, file: [u8]?, is_in_doubt: Bool) -> Bool {
  end = min(@block_start(block) + @block_size, size)
  if is_in_doubt and not (file is some(bytes) and bytes.size < end) {
    @is_sum_in(sum, file, block, end)
  } else {
    block < @block_count() and sum == @sums.at(0, block)
  }
}

// The first `count` ranges have been read, and they end before the tree does.
spec fn Tree.has_passed(
  self,
  found: Findings,
  file: [u8]?,
  ranges: [BlockRange],
  count: Int,
) -> Bool {
  0 <= count <= ranges.size
    and (found.size, found.zero_sum) == (@size, checksum.zeros_sum(@block_size))
    and (every done in 0..count { @block_start(ranges[done].last + 1) < @size })
    and every block in 0..@block_count() {
      is_in_doubt = block_ranges.covers(ranges[..count], block)
      @is_due(@sum_found(found, block), block, @size, file, is_in_doubt)
    }
}

spec fn Tree.has_found_all(self, found: Findings, file: [u8]?, ranges: [BlockRange]) -> Bool {
  found.zero_sum == checksum.zeros_sum(@block_size)
    and @is_size_found(found.size, file, ranges)
    and every block in 0..found.size.ceil_div(@block_size) {
      @is_due(@sum_found(found, block), block, found.size, file, block_ranges.covers(ranges, block))
    }
}

// The scan has read as much of a range as the file has.
spec fn Tree.has_read_range(
  self,
  before: Findings,
  after: Findings,
  scan: Scan,
  file: [u8]?,
  range: BlockRange,
) -> Bool {
  @is_scanning(scan, after)
    and @has_summed(scan, file)
    and @has_scanned(before, after, file, range.first, scan.block)
    and scan.end == min(@block_start(range.last + 1), max_file_size)
    and is_nearest_length(scan.at, file, @block_start(range.first), scan.end)
}

proof fn began_scan(tree: Tree, scan: Scan, file: [u8]?) {
  require scan.at == tree.block_start(scan.block), scan.sum == checksum.empty_sum
  claim tree.has_summed(scan, file)

  if tree.is_lawful() { checksum.sum_carries_on(tree.block_size, [], []) }
}

proof fn summed_more(tree: Tree, scan: Scan, found: Findings, file: [u8]?, share: [u8]) {
  require tree.is_scanning(scan, found), tree.has_summed(scan, file)
  require 0 < share.size <= scan.room, was_read_at(share, file, scan.at)
  claim tree.is_sum_in(checksum.extended(scan.sum, share), file, scan.block, scan.at + share.size)
  claim tree.is_sum_in(checksum.empty_sum, file, scan.block + 1, tree.block_start(scan.block + 1))

  if tree.is_lawful() and file is some(bytes) {
    start = tree.block_start(scan.block)
    checksum.sum_carries_on(tree.block_size, part(bytes, start, scan.at), share)
  }
}

proof fn block_is_in_file(block: Int, size: Int, block_size: Int) {
  require block_size >= 1, size >= 0, block >= 0
  claim (block < size.ceil_div(block_size)) == (start_of(block, block_size) < size)
}

proof fn passed_a_range(
  tree: Tree,
  before: Findings,
  after: Findings,
  scan: Scan,
  file: [u8]?,
  ranges: [BlockRange],
  index: Int,
) {
  require block_ranges.are_merged(ranges),
    0 <= index < ranges.size,
    tree.has_passed(before, file, ranges, index)
  require tree.has_read_range(before, after, scan, file, ranges[index]), scan.end < tree.size
  claim tree.has_passed(after, file, ranges, index + 1)
  claim scan.block <= min(ranges[index].last + 1, tree.block_count())

  range = ranges[index]
  starts_keep_order(scan.block, range.last + 1, tree.block_size)
}

proof fn found_no_end(tree: Tree, found: Findings, file: [u8]?, ranges: [BlockRange], index: Int) {
  require block_ranges.are_merged(ranges), tree.has_passed(found, file, ranges, index)
  require index == ranges.size or tree.block_start(ranges[index].first) > tree.size
  claim tree.has_found_all(found, file, ranges)
}

proof fn found_the_end(
  tree: Tree,
  before: Findings,
  whole: Findings,
  after: Findings,
  scan: Scan,
  file: [u8]?,
  ranges: [BlockRange],
  index: Int,
) {
  require block_ranges.are_merged(ranges),
    0 <= index < ranges.size,
    tree.has_passed(before, file, ranges, index)
  require tree.has_read_range(before, whole, scan, file, ranges[index]), tree.ends_in(ranges[index])
  require tree.has_ended(whole, after, scan)
  claim tree.has_found_all(after, file, ranges)

  prove every block in 0..after.size.ceil_div(tree.block_size) {
    is_in_doubt = block_ranges.covers(ranges, block)
    tree.is_due(tree.sum_found(after, block), block, after.size, file, is_in_doubt)
  } by {
    block_ranges.around_a_range(ranges, index, block)
    block_is_in_file(block, after.size, tree.block_size)
    block_is_in_file(block, tree.size, tree.block_size)
    starts_keep_order(block, scan.block, tree.block_size)
  }
}

proof fn recorded_findings(
  before: Tree,
  after: Tree,
  file: [u8]?,
  ranges: [BlockRange],
  found: Findings,
) {
  require after.block_size == before.block_size, after.size == found.size, after.is_lawful()
  require before.has_found_all(found, file, ranges)
  require every block in 0..after.block_count() {
    after.sums.at(0, block) == before.sum_found(found, block)
  }

  claim after.has_recovered(before, file, ranges)
}

// Every block between the two ends has changed, so one range has them both.
proof fn found_real_size(tree: Tree, size: Int, contents: [u8], file: [u8], ranges: [BlockRange]) {
  require contents.size == tree.size,
    tree.differs_only_in(ranges, file, contents),
    file.size <= 1 << 56
  require block_ranges.are_merged(ranges), tree.is_size_found(size, file, ranges)
  claim size == file.size

  (low, high) = (min(file.size, tree.size), max(file.size, tree.size))

  prove every range in ranges {
    not tree.ends_in(range)
      or tree.block_start(range.first) <= file.size <= tree.block_start(range.last + 1)
  } by {
    prove not block_ranges.covers(ranges, range.first - 1)
      and not block_ranges.covers(ranges, range.last + 1)
  }

  if low < high {
    at = if file.size < tree.size { tree.size - 1 } else { tree.size }
    block = tree.block_at(at)
    prove block_ranges.covers(ranges, block)
  }
}
