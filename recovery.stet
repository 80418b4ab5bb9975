// Recovery from a crash. It reads the blocks in doubt into a patch, and changes the tree last.

part of sumtree

// Takes the blocks in doubt as the file now holds them, and returns those that differ from the tree
// before, as ascending, merged ranges. Rot inside one can't be told from a write.
//
// If a range contains or adjoins the tree's end, the size becomes the file's real length, or the
// nearest within that range. A block that's missing or incomplete at that size keeps its old sum.
pub fn Tree.recover<S: Source>(
  edit self,
  file: S,
  in_doubt: [BlockRange],
) -> ignorable List<BlockRange> fails Damage | S.Failure {
  ranges = block_ranges.merged(in_doubt)
  @check_paths_in_doubt(ranges)

  var found = Findings { size: @size, zero_sum: checksum.zeros_sum(@block_size) }
  for range in ranges {
    if @scan_of(range) is some(scan) { @read_range(file, scan, edit found) }
  }

  @record_findings(found)
}

// The file's size, and the sums that were found in it. A block that was read may be left out if it
// has the sum that it had, or if it's new and all zeros.
type Findings { size: Size, zero_sum: u64, sums: List<BlockSum> = [] }

// The bytes at..end are still to be read. `sum` is that of those before them in the same block.
type Scan { at: Size, end: Size, sum: u64 = checksum.empty_sum }

fn Tree.check_paths_in_doubt(self, ranges: [BlockRange]) fails Damage {
  for range in ranges {
    if range.first < @block_count() {
      @check_paths(range.first, min(range.last + 1, @block_count()))
    }
  }
}

// It's none if there's a gap between the tree's end and the range.
fn Tree.scan_of(self, range: BlockRange) -> Scan? {
  if range.first > @size / @block_size { return none }

  fits = range.last < max_file_size / @block_size
  end = if fits { (range.last + 1) * @block_size } else { max_file_size }
  Scan { at: range.first * @block_size, end }
}

// A Source has no size, so the file's end is where a read falls short.
fn Tree.read_range<S: Source>(self, file: S, start: Scan, edit found: Findings) fails S.Failure {
  var scan = start, piece = List<u8>()
  while scan.at < scan.end {
    decreases scan.end - scan.at

    scan.fit(edit piece)
    count = file.read_at(scan.at, edit piece)
    @sum_piece(edit scan, piece, count, edit found)
    if count < piece.size { break }
  }

  if scan.end >= @size { @end_file_at(scan, edit found) }
}

fn Scan.fit(self, edit piece: List<u8>) {
  proved require @at < @end

  size = min(@end - @at, piece_size)
  piece.truncate(size)
  piece.grow_to(size, 0)
}

// Takes in the first `count` bytes of a piece, which may start and end inside blocks.
fn Tree.sum_piece(self, edit scan: Scan, piece: [u8], count: Size, edit found: Findings) {
  proved require scan.at + piece.size <= scan.end

  if count > piece.size { panic("a Source can't read more than it's asked for") }

  var done: Size = 0
  while done < count {
    decreases count - done

    (block, room) = (scan.at / @block_size, @block_size - scan.at % @block_size)
    share = piece[done..min(done + room, count)]
    scan.sum = checksum.extend_sum(scan.sum, share)
    scan.at += share.size
    done += share.size
    if share.size == room {
      @add_finding(block, replace(edit scan.sum, checksum.empty_sum), edit found)
    }
  }
}

fn Tree.end_file_at(self, scan: Scan, edit found: Findings) {
  found.size = scan.at
  if scan.at % @block_size != 0 { @add_finding(scan.at / @block_size, scan.sum, edit found) }
}

// Leaving out what's known keeps a sparse tree sparse, and the next checkpoint small. The first
// block is always set, so a refresh is due as it is after a write of the same bytes.
fn Tree.add_finding(self, block: Size, sum: u64, edit found: Findings) {
  known = if block < @block_count() { @sums.block_sum(block) } else { found.zero_sum }
  if sum != known or found.sums.is_empty() { found.sums.push(BlockSum { block, sum }) }
}

fn Tree.record_findings(edit self, take found: Findings) -> List<BlockRange> fails Damage {
  Findings { size, sums, .. } = take found
  block_count = size.ceil_div(@block_size)
  patch = Patch { kept: min(@block_count(), block_count), block_count, sums }
  if @sums.damage_met_by(patch) is some(node) { fail Damage.node(node) }

  changed = @changed_by(patch)
  @record_patch(patch, size)
  changed
}

fn Tree.changed_by(self, patch: Patch) -> List<BlockRange> {
  proved require patch.kept <= @block_count()

  var changed = List<BlockRange>()
  for each in patch.sums {
    if each.block < patch.kept and each.sum != @sums.block_sum(each.block) {
      block_ranges.add(edit changed, BlockRange { first: each.block, last: each.block })
    }
  }

  end = max(@block_count(), patch.block_count)
  if patch.kept < end {
    block_ranges.add(edit changed, BlockRange { first: patch.kept, last: end - 1 })
  }

  changed
}
