// Recovery from a crash. It reads the blocks in doubt into a patch, and changes the tree last.

part of sumtree

// Takes the blocks in doubt as the file now holds them, and returns those that differ from the tree
// before, as ascending, merged ranges. Rot inside one can't be told from a write.
//
// If a range contains or adjoins the tree's end, the size becomes the file's real length, or the
// nearest within that range. A block that's missing or incomplete at that size keeps its old sum.
pub fn Tree.recover<S: Source>(
  edit self,
  file: S,
  in_doubt: [BlockRange],
) -> ignorable List<BlockRange> fails Damage | S.Failure {
  claim if fails { identical(self, old self) } else { @has_damage_of(old self) }
  claim if fails Damage(damage) { damage is :node(_) and @has_fault(none, damage) }
  claim if file.known_bytes() is not none { succeeds or fails Damage }
  claim if succeeds and @is_lawful() { @lists_changes_from(old self, result) }
  claim if succeeds and @is_lawful() {
    @has_recovered(old self, file.known_bytes(), block_ranges.merged(in_doubt))
  }

  ranges = block_ranges.merged(in_doubt)
  @check_paths_in_doubt(ranges)
  found = @read_in_doubt(file, ranges)
  spec findings = found
  changed = @record_findings(found)
  proof if @is_lawful() {
    recorded_findings(old self, self, file.known_bytes(), ranges, findings)
  }

  changed
}

// Takes all that the file has past the tree's end, as if it had been appended. Those bytes can't be
// checked, but the tree's own aren't read, so any damage to them still shows. If the file fails,
// some of the bytes may have been taken.
pub fn Tree.recover_appended<S: Source>(edit self, file: S) fails Damage | S.Failure {
  claim @size >= old @size and @has_damage_of(old self)
  claim if fails Damage(damage) { damage is :node(_) and @has_fault(none, damage) }

  // A recovery takes whole blocks, so the last one is filled first.
  @check_last_path(@block_count())
  var filling = List.filled(@room_in_last_block(), u8(0))
  count = file.read_at(@size, edit filling)
  @record_filling(filling, count)
  @recover(file, [block_ranges.all_from(@block_count())])
}

fn Tree.room_in_last_block(self) -> Size {
  claim @size + result <= max_file_size

  min(@offset_of(@block_count()), max_file_size) - @size
}

fn Tree.record_filling(edit self, filling: [u8], count: Size) {
  proved require @size + filling.size <= max_file_size, @is_last_path_sound()
  claim @size >= old @size and @has_damage_of(old self)

  require_count_fits(count, filling)
  @record_append(filling[..count])
}

// Each block in doubt that the file wholly has matches its sum, and every other has its old one.
pub spec fn Tree.has_recovered(self, before: Tree, file: [u8]?, ranges: [BlockRange]) -> Bool {
  @block_size == before.block_size
    and before.is_size_found(@size, file, ranges)
    and every block in 0..@block_count() {
      is_kept = block < before.block_count() and @sums.at(0, block) == before.sums.at(0, block)
      if not block_ranges.covers(ranges, block) {
        is_kept
      } else if file is some(bytes) {
        if @block_end(block) <= bytes.size { @block_matches(bytes, 0, block) } else { is_kept }
      } else {
        true
      }
    }
}

// The range contains or adjoins the tree's end.
pub spec fn Tree.ends_in(self, range: BlockRange) -> Bool {
  @block_start(range.first) <= @size <= @block_start(range.last + 1)
}

// It's the nearest to the file's length in the range at the tree's end, or else the tree's own.
pub spec fn Tree.is_size_found(self, size: Int, file: [u8]?, ranges: [BlockRange]) -> Bool {
  (size == @size and every range in ranges { not @ends_in(range) }) or any range in ranges {
    end = min(@block_start(range.last + 1), max_file_size)
    @ends_in(range) and is_nearest_length(size, file, @block_start(range.first), end)
  }
}

pub spec fn is_nearest_length(size: Int, file: [u8]?, least: Int, most: Int) -> Bool {
  least <= size <= most
    and if file is some(bytes) { size == max(least, min(bytes.size, most)) } else { true }
}

// The ranges have just the blocks whose sums differ, or that only one of the trees has.
pub spec fn Tree.lists_changes_from(self, before: Tree, ranges: [BlockRange]) -> Bool {
  block_ranges.are_merged(ranges) and every block: Size {
    block_ranges.covers(ranges, block)
      == if block < min(@block_count(), before.block_count()) {
        @sums.at(0, block) != before.sums.at(0, block)
      } else {
        block < max(@block_count(), before.block_count())
      }
  }
}

// The file's size, and the sums that were found in it. A block that was read may be left out if it
// has the sum that it had, or if it's new and all zeros.
type Findings { size: Size, zero_sum: u64, sums: List<BlockSum> = [] }

// The bytes at..end are still to be read. The first `room` of them would fill `block`, and `sum` is
// that of its earlier bytes.
type Scan { at: Size, end: Size, block: Size, room: Size, sum: u64 = checksum.empty_sum }

fn Tree.check_paths_in_doubt(self, ranges: [BlockRange]) fails Damage {
  for range in ranges {
    if range.first < @block_count() {
      @check_paths(range.first, min(range.last + 1, @block_count()))
    }
  }
}

fn Tree.read_in_doubt<S: Source>(self, file: S, ranges: [BlockRange]) -> Findings fails S.Failure {
  spec bytes = file.known_bytes()
  proved require block_ranges.are_merged(ranges)
  claim if succeeds {
    sums.ascend_before(result.sums, result.size.ceil_div(@block_size))
      and @has_found_all(result, bytes, ranges)
  }

  claim if bytes is not none { succeeds }

  var found = Findings { size: @size, zero_sum: checksum.zeros_sum(@block_size) }
  for index, range in ranges {
    invariant @has_passed(found, bytes, ranges, index)
      and sums.ascend_before(found.sums, @block_count())
    invariant index == ranges.size or sums.ascend_before(found.sums, ranges[index].first)

    var scan = @scan_of(range) else {
      proof found_no_end(self, found, bytes, ranges, index)
      return found
    }

    spec earlier = found
    proof began_scan(self, scan, bytes)
    @read_range(file, edit scan, edit found)
    if scan.end >= @size {
      spec whole = found
      @end_file_at(scan, edit found)
      proof found_the_end(self, earlier, whole, found, scan, bytes, ranges, index)
      return found
    }

    proof passed_a_range(self, earlier, found, scan, bytes, ranges, index)
  }

  proof found_no_end(self, found, bytes, ranges, ranges.size)
  found
}

// It's none if there's a gap between the tree's end and the range.
fn Tree.scan_of(self, range: BlockRange) -> Scan? {
  claim (result is none) == (@block_start(range.first) > @size)
  claim if result is some(scan) {
    scan.at == @block_start(range.first)
      and scan.at <= scan.end == min(@block_start(range.last + 1), max_file_size)
      and (scan.block, scan.room, scan.sum) == (range.first, @block_size, checksum.empty_sum)
  }

  if range.first > @size / @block_size { return none }

  fits = range.last < max_file_size / @block_size
  end = if fits { (range.last + 1) * @block_size } else { max_file_size }
  Scan { at: range.first * @block_size, end, block: range.first, room: @block_size }
}

// A Source has no size, so the file's end is where a read falls short.
fn Tree.read_range<S: Source>(self, file: S, edit scan: Scan, edit found: Findings)
    fails S.Failure {
  spec bytes = file.known_bytes()
  proved require @is_scanning(scan, found), @has_summed(scan, bytes)
  claim @is_scanning(scan, found) and @has_summed(scan, bytes)
  claim @has_scanned(old found, found, bytes, old scan.block, scan.block)
  claim if succeeds { is_nearest_length(scan.at, bytes, old scan.at, scan.end) }
  claim if bytes is not none { succeeds }

  var piece = List<u8>()
  while scan.at < scan.end {
    invariant @is_scanning(scan, found) and @has_summed(scan, bytes)
    invariant @has_scanned(old found, found, bytes, old scan.block, scan.block)
    invariant is_nearest_length(scan.at, bytes, old scan.at, scan.at)
    decreases scan.end - scan.at

    scan.fit(edit piece)
    count = file.read_at(scan.at, edit piece)
    @sum_piece(edit scan, piece, count, edit found, proof_only(bytes))
    if count < piece.size { break }
  }
}

fn Scan.fit(self, edit piece: List<u8>) {
  proved require @at < @end

  size = min(@end - @at, piece_size)
  piece.truncate(size)
  piece.grow_to(size, 0)
}

// Takes in the first `count` bytes of a piece, which may start and end inside blocks.
fn Tree.sum_piece(
  self,
  edit scan: Scan,
  piece: [u8],
  count: Size,
  edit found: Findings,
  file: ProofOnly<List<u8>?>,
) {
  proved require scan.at + piece.size <= scan.end, @is_scanning(scan, found)
  proved require @has_summed(scan, file), was_read_at(part(piece, 0, count), file, scan.at)
  claim @is_scanning(scan, found) and @has_summed(scan, file) and scan.at == old scan.at + count
  claim @has_scanned(old found, found, file, old scan.block, scan.block)

  require_count_fits(count, piece)

  var done: Size = 0
  while done < count {
    decreases count - done

    share = piece[done..min(done + scan.room, count)]
    @sum_share(edit scan, share, edit found, file)
    done += share.size
  }
}

// Takes in bytes that are all in one block.
fn Tree.sum_share(
  self,
  edit scan: Scan,
  share: [u8],
  edit found: Findings,
  file: ProofOnly<List<u8>?>,
) {
  proved require @is_scanning(scan, found), 0 < share.size <= min(scan.room, scan.end - scan.at)
  proved require @has_summed(scan, file), was_read_at(share, file, scan.at)
  claim @is_scanning(scan, found)
    and @has_summed(scan, file)
    and scan.at == old scan.at + share.size
  claim @has_scanned(old found, found, file, old scan.block, scan.block)

  proof summed_more(self, scan, found, file, share)
  scan.sum = checksum.extend_sum(scan.sum, share)
  scan.at += share.size
  scan.room -= share.size
  if scan.room > 0 { return }

  @add_finding(scan.block, scan.sum, edit found)
  (scan.block, scan.room, scan.sum) = (scan.block + 1, @block_size, checksum.empty_sum)
}

fn Tree.end_file_at(self, scan: Scan, edit found: Findings) {
  proved require @is_scanning(scan, found)
  claim @has_ended(old found, found, scan)
    and sums.ascend_before(found.sums, found.size.ceil_div(@block_size))

  found.size = scan.at
  if scan.room < @block_size { @add_finding(scan.block, scan.sum, edit found) }
}

// Leaving out what's known keeps a sparse tree sparse, and the next checkpoint small. The first
// block is always set, so a refresh is due as it is after a write of the same bytes.
fn Tree.add_finding(self, block: Size, sum: u64, edit found: Findings) {
  proved require sums.ascend_before(found.sums, block)
  claim sums.ascend_before(found.sums, block + 1) and @has_added(old found, found, block, sum)

  known = if block < @block_count() { @sums.block_sum(block) } else { found.zero_sum }
  if sum != known or found.sums.is_empty() { found.sums.push(BlockSum { block, sum }) }
}

fn Tree.record_findings(edit self, take found: Findings) -> List<BlockRange> fails Damage {
  proved require sums.ascend_before(found.sums, found.size.ceil_div(@block_size))
  proved require found.zero_sum == checksum.zeros_sum(@block_size)
  claim if fails {
    identical(self, old self)
  } else {
    @has_damage_of(old self) and @size == old found.size
  }

  claim if fails damage { damage is :node(_) and @has_fault(none, damage) }
  claim if succeeds and @is_lawful() { @lists_changes_from(old self, result) }
  claim if succeeds and @is_lawful() {
    every block in 0..@block_count() {
      @sums.at(0, block) == (old self).sum_found(old found, block)
    }
  }

  size = found.size
  block_count = size.ceil_div(@block_size)
  patch = Patch { kept: min(@block_count(), block_count), block_count, sums: take found.sums }
  if @sums.damage_met_by(patch) is some(node) { fail Damage.node(node) }

  changed = @changed_by(patch)
  @record_patch(patch, size)
  changed
}

fn Tree.changed_by(self, patch: Patch) -> List<BlockRange> {
  proved require patch.kept <= @block_count(), sums.ascend_before(patch.sums, patch.block_count)
  claim block_ranges.are_merged(result)
  claim every block: Size {
    block_ranges.covers(result, block)
      == if block < patch.kept {
        @is_changed_by(patch.sums, block)
      } else {
        block < max(@block_count(), patch.block_count)
      }
  }

  var changed = List<BlockRange>()
  for index, each in patch.sums {
    invariant every range in changed {
      range.first < patch.kept
        and (index == patch.sums.size or range.first < patch.sums[index].block)
    }

    invariant every block: Size {
      block_ranges.covers(changed, block)
        == (block < patch.kept and @is_changed_by(patch.sums[..index], block))
    }

    if each.block < patch.kept and each.sum != @sums.block_sum(each.block) {
      block_ranges.add(edit changed, BlockRange { first: each.block, last: each.block })
    }
  }

  end = max(@block_count(), patch.block_count)
  if patch.kept < end {
    block_ranges.add(edit changed, BlockRange { first: patch.kept, last: end - 1 })
  }

  changed
}
