// Changes to the file. Each sums its blocks at once, from the caller's bytes, and leaves the nodes
// above them to the next refresh. Whatever a change will take on trust is checked first, and the
// tree changes last, so a failure leaves the tree as it was.

part of sumtree

// Writes `data` at offset `at`. If that's past the end of the file, the gap is filled as it would
// be by `append_zeros`. An empty write changes nothing, wherever it is.
//
// A block that's only partly replaced has to pass its check. One that's wholly replaced isn't read,
// so that's the way to mend it. If the file fails, a block in the range may read as damaged until
// the write is repeated.
pub fn Tree.write<S: Storage>(edit self, edit file: S, at: Int, data: [u8])
    fails Damage | OutOfRange | S.Failure {
  spec was = (old file).known_bytes()
  claim if fails or data.is_empty() {
    identical(self, old self)
  } else {
    @size == max(old @size, at + data.size)
  }

  claim if succeeds { @has_damage_of(old self) and @has_marked(at, data.size) }
  claim every contents: Contents {
    if succeeds and (old self).can_tell(was, contents.bytes) {
      @describes(written(contents.bytes, at, data))
    }
  }

  // Past the end, it's an append of the zeros and the data, even if the file is damaged.
  claim if succeeds and at > old @size and not data.is_empty() {
    @has_appended(old self, repeated_byte(0, at - old @size) + data)
  }

  claim (fails OutOfRange) == not (0 <= at and at + data.size <= 1 << 56)
  claim if fails Damage(damage) { @stops_write(was, at, data.size, damage) }
  claim if fails Damage(_) or fails OutOfRange(_) { file.known_bytes() == was }
  claim if was is some(bytes) {
    fails Damage
      or fails OutOfRange
      or (succeeds
        and if at > old @size and not data.is_empty() {
          file.known_bytes() == written(resized(bytes, old @size), at, data)
        } else {
          bytes.size < min(at, old @size) or file.known_bytes() == written(bytes, at, data)
        })
  }

  match @check_write(file, at, data.size) {
    :empty => {}
    :at_end => @write_at_end(edit file, data, @fits_in_marked_block(data.size))
    :past_end => @write_past_end(edit file, at, data)
    :over(head, tail) => @write_over(edit file, at, data, head, tail)
  }
}

// Where a write that has passed its checks lies. One that starts inside the file has the blocks
// that `read_edges` read for it.
type CheckedWrite = empty | at_end | past_end | over(List<u8>, List<u8>)

// Makes every check that can refuse a write. `notice_of_write` calls this too, so that a write that
// has its notice isn't refused.
inline fn Tree.check_write<S: Source>(self, file: S, at: Int, size: Int) -> CheckedWrite
    fails Damage | OutOfRange | S.Failure {
  @check_possible_range(at, size)
  if size == 0 { return :empty }

  if at >= @size {
    @check_last_path(@block_count())
    return if at == @size { :at_end } else { :past_end }
  }

  (first, end) = @blocks_of(at, at + size)
  @sums.prefetch_path(first)
  @check_before_marking(first, min(end, @block_count()))  // New blocks have no paths yet.

  var head = List<u8>(), tail = List<u8>()
  @read_edges(file, at, at + size, edit head, edit tail)
  :over(head, tail)
}

// Refuses a range that no file could have. It may lie past the end of this one.
inline fn Tree.check_possible_range(self, at: Int, size: Int) fails OutOfRange {
  if at < 0 or size < 0 or at > max_file_size - size {
    fail OutOfRange { at, size, file_size: @size }
  }
}

inline fn Tree.write_over<S: Storage>(
  edit self,
  edit file: S,
  at: Size,
  data: [u8],
  head: [u8],
  tail: [u8],
) fails S.Failure {
  spec was = (old file).known_bytes()
  data_end = at + data.size
  file.write_at(at, data) catch failure {
    if data_end > @size { @drop_excess(edit file) }

    // A torn edge block would fail its check when the write is repeated, and the bytes beside the
    // range would be lost with it.
    put_back(edit file, at, @rest_of_block(head, at).first_items(data.size))
    if not tail.is_empty() {
      covered = data_end % @block_size
      put_back(edit file, data_end - covered, tail.first_items(covered))
    }

    fail failure
  }

  @record_write(at, data, head, tail, proof_only(was))
}

// This isn't `append_zeros` and then `append`, since the gap would stay if the data then failed.
fn Tree.write_past_end<S: Storage>(edit self, edit file: S, at: Size, data: [u8]) fails S.Failure {
  proved require @size < at, data.size > 0, at + data.size <= max_file_size, @is_last_path_sound()

  @grow_file(edit file, at)
  file.write_at(at, data) catch failure {
    @drop_excess(edit file)
    fail failure
  }

  @record_past_end(at, data)
}

fn Tree.record_past_end(edit self, at: Size, data: [u8]) {
  proved require @size < at, data.size > 0, at + data.size <= max_file_size, @is_last_path_sound()
  claim @has_appended(old self, repeated_byte(0, at - old @size) + data)
  claim @has_damage_of(old self) and @has_marked(at, data.size)

  @record_zeros(at - @size)
  spec grown = self
  @record_append(data)
  proof sums.damage_carries_on(old @sums, grown.sums, @sums)
}

// Writes back what a failed change may have overwritten or cut off. Pass it no more than that,
// since a full disk would stop at a hole beside it. If this fails too, the first failure is the one
// to report.
fn put_back<S: Storage>(edit file: S, at: Size, old_bytes: [u8]) {
  if not old_bytes.is_empty() {
    file.write_at(at, old_bytes) catch _ {}
  }
}

// Cuts off what a failed change may have added, which a tree built from scratch would take in. Here
// too, the first failure is the one to report.
fn Tree.drop_excess<S: Storage>(self, edit file: S) {
  file.resize(@size) catch _ {}
}

// Returns what a block has from an offset in the file on, or nothing if the block wasn't read.
fn Tree.rest_of_block(self, block: [u8], at: Size) -> [u8] {
  proved require block.is_empty() or at % @block_size <= block.size

  if block.is_empty() { block } else { block[at % @block_size..] }
}

// `head` and `tail` are what `read_edges` found in the file.
fn Tree.record_write(
  edit self,
  at: Size,
  data: [u8],
  head: [u8],
  tail: [u8],
  file: ProofOnly<List<u8>?>,
) {
  spec data_end = at + data.size
  proved require at < min(data_end, @size), data_end <= max_file_size
  proved require @has_read_edges(file, at, data_end, head, tail)
  proved require @sums.is_sound_over(@block_at(at), @block_at(data_end - 1) + 1)
  claim @size == max(old @size, data_end)
    and @has_damage_of(old self)
    and @has_marked(at, data.size)
  claim every contents: Contents {
    if (old self).can_tell(file, contents.bytes) { @describes(written(contents.bytes, at, data)) }
  }

  (first, end) = @blocks_of(at, at + data.size)
  proof whole_blocks(end - 1, @block_size)
  last = if first == end - 1 { head } else { tail }
  after = last[min(at + data.size - (end - 1) * @block_size, last.size)..]
  sum_before = checksum.block_sum(head[..at - @offset_of(first)])
  @record(at, data, sum_before, after)
  prove every contents: Contents {
    if (old self).can_tell(file, contents.bytes) { @describes(written(contents.bytes, at, data)) }
  } by {
    kept_edges(old self, file, contents.bytes, at, data_end, head, tail)
    recorded_write(old self, self, contents.bytes, at, data, sum_before, after)
  }
}

// Reads and checks the first and last blocks of a write, if it will keep a part of them. If they're
// the same block, it goes in `head`.
inline fn Tree.read_edges<S: Source>(
  self,
  file: S,
  at: Size,
  data_end: Size,
  edit head: List<u8>,
  edit tail: List<u8>,
) fails Damage | S.Failure {
  proved require at < min(data_end, @size), head.is_empty(), tail.is_empty()
  claim if succeeds {
    @has_read_edges(file.known_bytes(), at, data_end, head, tail)
  }

  claim if fails Damage(damage) {
    damage is :block(block)
      and @has_fault(file.known_bytes(), damage)
      and (@splits(block, at) or @splits(block, data_end))
  }

  claim if file.known_bytes() is not none { succeeds or fails Damage }

  (first, end) = @blocks_of(at, data_end)
  proof starts_keep_order(first, first + 1, @block_size)
  keeps_head = at > @offset_of(first)
  keeps_tail = data_end < @size and data_end < @offset_of(end)
  if keeps_head and keeps_tail and end - first == 2 {
    // A read costs more than a copy, so neighbors are read together.
    @read_blocks(file, first, end, edit head)
    tail = @split_after_block(edit head)
    return
  }

  if keeps_head or (keeps_tail and first == end - 1) {
    @read_blocks(file, first, first + 1, edit head)
  }

  if keeps_tail and first < end - 1 { @read_blocks(file, end - 1, end, edit tail) }
}

fn Tree.split_after_block(self, edit bytes: List<u8>) -> List<u8> {
  proved require bytes.size >= @block_size

  bytes.split_off(@block_size)
}

spec fn Tree.has_read_edges(
  self,
  file: [u8]?,
  at: Int,
  data_end: Int,
  head: [u8],
  tail: [u8],
) -> Bool {
  (first, last) = (@block_at(at), @block_at(data_end - 1))
  keeps_tail = data_end < @block_end(last)
  has_head = at > @block_start(first) or (keeps_tail and first == last)
  (if has_head { @has_read_block(file, first, head) } else { head.is_empty() })
    and if keeps_tail and first < last {
      @has_read_block(file, last, tail)
    } else {
      tail.is_empty()
    }
}

spec fn Tree.has_read_block(self, file: [u8]?, block: Int, buffer: [u8]) -> Bool {
  buffer.size == @block_end(block) - @block_start(block)
    and @file_matches(file, block, block + 1)
    and if file is some(bytes) { buffer == @block_in(bytes, block) } else { true }
}

// Adds `data` to the end of the file, without reading any of it.
pub fn Tree.append<S: Storage>(edit self, edit file: S, data: [u8]) fails Damage | S.Failure {
  claim if fails { identical(self, old self) } else { @size == old @size + data.size }
  claim if succeeds { @has_appended(old self, data) }
  claim if succeeds {
    @has_damage_of(old self) and @has_marked(old @size, data.size)
  }

  claim if fails Damage(damage) { damage is :node(_) and @has_fault(none, damage) }
  claim if fails Damage.node(node) { @is_above(node, @size - 1, @size) }
  claim if fails Damage(_) { file.known_bytes() == (old file).known_bytes() }
  claim if (old file).known_bytes() is some(bytes) {
    fails Damage
      or (succeeds
        and (bytes.size < old @size or file.known_bytes() == written(bytes, old @size, data)))
  }

  if data.is_empty() { return }

  @require_room_for(data.size)
  fits = @fits_in_marked_block(data.size)
  if not fits { @check_last_path(@block_count()) }
  @write_at_end(edit file, data, fits)
}

inline fn Tree.write_at_end<S: Storage>(edit self, edit file: S, data: [u8], fits: Bool)
    fails S.Failure {
  proved require data.size > 0, @size + data.size <= max_file_size
  proved require if fits { @fits_in_marked_block(data.size) } else { @is_last_path_sound() }

  file.write_at(@size, data) catch failure {
    @drop_excess(edit file)
    fail failure
  }

  if fits { @record_in_marked_block(data) } else { @record_append(data) }
}

// Most small appends fit in the last block, and find its path marked by the one before.
fn Tree.fits_in_marked_block(self, count: Size) -> Bool {
  proved require count > 0

  end = @block_count()
  @size + count <= @offset_of(end) and @sums.is_path_stale(end - 1, end)
}

fn Tree.record_in_marked_block(edit self, data: [u8]) {
  proved require data.size > 0, @size + data.size <= max_file_size, @fits_in_marked_block(data.size)
  claim @has_appended(old self, data)
    and @has_damage_of(old self)
    and @has_marked(old @size, data.size)

  last = @block_count() - 1
  @sums.set_stale_block(last, checksum.extend_sum(@sums.block_sum(last), data))
  @changes.add(@sums, last, last + 1)
  @size += data.size
  proof filled_last_block(old self, self, data)
}

// Cuts the file to `size` bytes. If that splits a block, the block has to pass its check. If the
// file fails, the blocks after that one may read as damaged until the truncation is repeated.
pub fn Tree.truncate<S: Storage>(edit self, edit file: S, size: Int)
    fails Damage | OutOfRange | S.Failure {
  spec was = (old file).known_bytes()
  claim if fails { identical(self, old self) } else { @size == size }
  claim if succeeds {
    @has_damage_of(old self) and (size == old @size or @needs_refresh())
  }

  claim every contents: Contents {
    if succeeds and (old self).can_tell(was, contents.bytes) {
      @describes(part(contents.bytes, 0, size))
    }
  }

  claim (fails OutOfRange) == not 0 <= size <= old @size
  claim if fails Damage(damage) { @stops_truncation(was, size, damage) }
  claim if fails Damage(_) or fails OutOfRange(_) { file.known_bytes() == was }
  claim if was is some(bytes) {
    fails Damage or fails OutOfRange or (succeeds and file.known_bytes() == resized(bytes, size))
  }

  last = @check_truncation(file, size)
  file.resize(size) catch failure {
    // If it took effect anyway, the block that it split would never pass its check again.
    put_back(edit file, size, @rest_of_block(last, size))
    fail failure
  }

  @record_cut(size, last, proof_only(was))
}

// Makes every check that can refuse a truncation, for `notice_of_truncation` too. It returns the
// block that the cut would split, or nothing if there's none.
inline fn Tree.check_truncation<S: Source>(self, file: S, size: Int) -> List<u8>
    fails Damage | OutOfRange | S.Failure {
  @check_range(0, size)
  kept_blocks = size.ceil_div(@block_size)
  @check_last_path(kept_blocks)

  splits_block = size < @size and size % @block_size != 0
  var last = List<u8>()
  if splits_block { @read_blocks(file, kept_blocks - 1, kept_blocks, edit last) }
  last
}

// If the cut splits a block, `last` has that block as it was read from the file.
fn Tree.record_cut(edit self, size: Size, last: [u8], file: ProofOnly<List<u8>?>) {
  spec kept = size.ceil_div(old @block_size)
  proved require size <= @size, kept == 0 or @sums.is_sound_over(kept - 1, kept)
  proved require if size < @size and size % @block_size != 0 {
    @has_read_block(file, kept - 1, last)
  } else {
    last.is_empty()
  }

  claim @size == size and @has_damage_of(old self) and (size == old @size or @needs_refresh())
  claim every contents: Contents {
    if (old self).can_tell(file, contents.bytes) { @describes(part(contents.bytes, 0, size)) }
  }

  proof cut_at(self, size)
  kept_blocks = size.ceil_div(@block_size)
  @size = size
  @sums.truncate(kept_blocks)
  @changes.cut(@sums, kept_blocks)
  if not last.is_empty() {
    spec cut = @sums
    sum = checksum.block_sum(last[..size % @block_size])
    proof sums.keeps_soundness(old @sums, cut, kept_blocks - 1, kept_blocks)
    @sums.set_blocks(kept_blocks - 1, kept_blocks, _ => sum)
    @changes.add(@sums, kept_blocks - 1, kept_blocks)
    proof sums.damage_carries_on(old @sums, cut, @sums)
  }

  prove every contents: Contents {
    if (old self).can_tell(file, contents.bytes) { @describes(part(contents.bytes, 0, size)) }
  } by {
    if not last.is_empty() {
      read_a_true_block(old self, file, contents.bytes, kept_blocks - 1, last)
    }

    recorded_cut(old self, self, contents.bytes)
  }
}

// Adds `count` zeros to the end of the file by resizing it, so a sparse file stays sparse.
pub fn Tree.append_zeros<S: Storage>(edit self, edit file: S, count: Int)
    fails Damage | OutOfRange | S.Failure {
  claim if fails { identical(self, old self) } else { @size == old @size + count }
  claim if succeeds { @has_appended(old self, repeated_byte(0, count)) }
  claim if succeeds {
    @has_damage_of(old self) and (count == 0 or @needs_refresh())
  }

  claim (fails OutOfRange) == not 0 <= count <= (1 << 56) - old @size
  claim if fails Damage(damage) { damage is :node(_) and @has_fault(none, damage) }
  claim if fails Damage.node(node) { @is_above(node, @size - 1, @size) }
  claim if fails Damage(_) or fails OutOfRange(_) { file.known_bytes() == (old file).known_bytes() }
  claim if (old file).known_bytes() is some(bytes) {
    fails Damage
      or fails OutOfRange
      or (succeeds
        and (count == 0 or file.known_bytes() == resized(resized(bytes, old @size), @size)))
  }

  @check_possible_range(@size, count)
  if count == 0 { return }

  @check_last_path(@block_count())
  @grow_file(edit file, @size + count)
  @record_zeros(count)
}

// Gives the file zeros from the tree's end to `size`, without writing them out.
fn Tree.grow_file<S: Storage>(self, edit file: S, size: Size) fails S.Failure {
  file.resize(@size)  // This drops what a crash may have left where the zeros will go.
  file.resize(size) catch failure {
    @drop_excess(edit file)
    fail failure
  }
}

// Fills the last block, adds whole blocks, which all have one sum, and then adds the rest.
fn Tree.record_zeros(edit self, count: Size) {
  proved require count > 0, @size + count <= max_file_size, @is_last_path_sound()
  claim @has_added_zeros(old self, count)

  new_size = @size + count
  zeros = List.filled(min(count, @block_size), u8(0))
  filling = zeros.first_items(@offset_of(@block_count()) - @size)
  @record_append(filling)
  proof added_more_zeros(old self, old self, self, filling)

  spec filled = self
  end = new_size / @block_size
  if @block_count() < end {
    @record_zero_blocks(end, zeros)
    proof added_more_zeros(old self, filled, self, repeated_byte(0, @size - filled.size))
  }

  spec nearly = self
  rest = zeros[..new_size - @size]
  @record_append(rest)
  proof added_more_zeros(old self, nearly, self, rest)
}

spec fn Tree.has_added_zeros(self, before: Tree, count: Int) -> Bool {
  @has_appended(before, repeated_byte(0, count))
    and @has_damage_of(before)
    and @is_last_path_sound()
    and @block_count() >= before.block_count()
    and (count == 0 or @needs_refresh())
}

// Adds copies of a block of zeros until there are `end` blocks.
fn Tree.record_zero_blocks(edit self, end: Size, zeros: [u8]) {
  proved require @size == @block_start(@block_count()), @block_count() < end
  proved require @block_start(end) <= max_file_size, @is_last_path_sound()
  proved require zeros.size == @block_size, every byte in zeros { byte == 0 }
  claim @size == @block_start(end) and @size > old @size and @needs_refresh()
  claim @has_appended(old self, repeated_byte(0, @size - old @size))
  claim @has_damage_of(old self) and @is_last_path_sound()

  proof starts_keep_order(@block_count(), end, @block_size)
  proof if @is_lawful() { checksum.sum_of_zeros(@block_size, zeros) }
  proof sums.sound_over_less(@sums, @block_count() - 1, @block_count(), @block_count(), 1 << 56)
  @size = end * @block_size
  @sums.add_zeros(end, checksum.block_sum(zeros))
  proof added_zero_blocks(old self, self, zeros)
  proof last_path_stays_sound(old self, self)
}

// A change of size marks the path of the last block that's kept.
fn Tree.check_last_path(self, kept_blocks: Size) fails Damage {
  proved require kept_blocks <= @block_count()
  claim succeeds == (kept_blocks == 0 or @sums.is_sound_over(kept_blocks - 1, kept_blocks))
  claim if fails damage {
    damage is :node(node) and @sums.is_first_damage(kept_blocks - 1, kept_blocks, node)
  }

  if kept_blocks > 0 { @check_before_marking(kept_blocks - 1, kept_blocks) }
}

// Changes tend to follow one another, so they often find their path marked.
fn Tree.check_before_marking(self, first: Size, end: Size) fails Damage {
  proved require first < end <= @block_count()
  claim succeeds == @sums.is_sound_over(first, end)
  claim if fails damage {
    damage is :node(node) and @sums.is_first_damage(first, end, node)
  }

  if not @sums.is_path_stale(first, end) { @check_paths(first, end) }
}
