// A journal is a run of records (core/records.stet) that the caller appends to a file and syncs.
// README.md gives the order of the steps.

part of sumtree

// What the next checkpoint has to say.
type Changes {
  base: ProofOnly<Sums>,  // The sums as they were before any of the changes.
  base_root: u64,
  kept: Size,  // The fewest blocks that the tree has had. The later ones are all new.
  rewritten: BlockSet = BlockSet.new(),  // The kept blocks whose sums have been set.
  is_rebuilt: Bool = false,
}

// Each kept block has the sum that it had, or is known to have been rewritten.
spec fn Changes.lead_to(self, sums: Sums) -> Bool {
  opaque

  @kept <= @base.block_count() and every block in 0..@kept {
    sums.at(0, block) == @base.at(0, block) or @rewritten.holds(block)
  }
}

// Notes that the sums of the blocks first..end have been set.
inline fn Changes.add(edit self, sums: Sums, first: Size, end: Size) {
  proved require first < end

  if first < @kept {
    @rewritten.add(first, min(end, @kept), first < sums.flat_count())
  }
}

fn Changes.cut(edit self, sums: Sums, block_count: Size) {
  @kept = min(@kept, block_count)
  @rewritten.trim(@kept, sums.flat_count())
}

// Starts afresh from these sums, and returns the kept blocks that had been rewritten.
fn Changes.restart(edit self, sums: Sums, root: u64) -> ignorable List<Size> {
  claim @start_from(sums, root) and @lead_to(sums)
  claim every block in result { block < old @kept }
  claim every block in 0..old @kept {
    if (old @rewritten).holds(block) { result.has(block) }
  }

  rewritten = @rewritten.take_before(@kept)
  (@base, @base_root, @kept, @is_rebuilt) = (proof_only(sums), root, sums.block_count(), false)
  rewritten
}

spec fn Changes.start_from(self, sums: Sums, root: u64) -> Bool {
  identical(@base, sums) and (@base_root, @kept, @is_rebuilt) == (root, sums.block_count(), false)
}

// The next checkpoint will follow from the tree as it is now.
pub spec fn Tree.has_no_changes(self) -> Bool {
  not @needs_refresh() and @changes.start_from(@sums, @fresh_root())
}

// Returns a record of all that has changed since the tree was made or loaded, or last gave or
// applied a checkpoint. Sync the file before you add it to the journal. The next one follows from
// this one, so don't lose it.
pub fn Tree.checkpoint(edit self) -> List<u8> fails NeedsRefresh {
  claim fails == (old self).needs_refresh()
  claim if fails {
    identical(self, old self)
  } else {
    identical(@sums, old @sums) and @has_no_changes()
  }

  if @needs_refresh() { fail NeedsRefresh {} }
  checkpoint = @take_changes()
  checkpoint.to_bytes()
}

fn Tree.take_changes(edit self) -> Checkpoint {
  proved require not @needs_refresh()
  claim identical(@sums, old @sums)
    and @has_no_changes()
    and @is_given_by(result, old @changes.base)

  (kept, base_root, is_rebuilt) = (@changes.kept, @changes.base_root, @changes.is_rebuilt)
  root = @fresh_root()
  rewritten = @changes.restart(@sums, root)
  patch = @sums.patch(kept, rewritten, checksum.zeros_sum(@block_size))
  rebuilt_root = if is_rebuilt { some(root) } else { none }
  Checkpoint { base_root, size: @size, kept, rebuilt_root, sums: patch.sums }
}

// The tree has the size and the blocks' sums that a checkpoint makes of some earlier sums.
internal spec fn Tree.is_given_by(self, checkpoint: Checkpoint, base: Sums) -> Bool {
  patch = Patch { kept: checkpoint.kept, block_count: @block_count(), sums: checkpoint.sums }
  @is_patched(base, patch, checkpoint.size)
}

// Returns a record that `size` bytes at offset `at` are about to be written, appended or cut off.
// Add it to the journal, and sync that, before you make the change. The next checkpoint cancels it.
//
// If the bytes start past the end, it also covers the gap that writing them would fill with zeros.
//
// Careful: it checks nothing. If the change is then refused for damage, a recovery takes that
// damage as good, so prefer the next two calls.
pub fn Tree.notice(self, at: Int, size: Int) -> List<u8> fails OutOfRange {
  claim fails == not (0 <= at <= at + size <= 1 << 56)
  claim if succeeds { result.size <= 64 }

  @check_possible_range(at, size)
  start = if size == 0 { at } else { min(at, @size) }
  Notice { start, end: at + size }.to_bytes()
}

// Returns the notice of a write, an append or `append_zeros`, or else fails as that change would be
// refused. It reads the blocks that the change would only partly replace.
pub fn Tree.notice_of_write<S: Source>(self, file: S, at: Int, size: Int) -> List<u8>
    fails Damage | OutOfRange | S.Failure {
  claim (fails OutOfRange) == not (0 <= at <= at + size <= 1 << 56)
  claim if fails Damage(damage) { @stops_write(file.known_bytes(), at, size, damage) }
  claim every damage: Damage {
    if succeeds and @is_lawful() and file.known_bytes() is not none {
      not @stops_write(file.known_bytes(), at, size, damage)
    }
  }

  _ = @check_write(file, at, size)
  @notice(at, size)
}

// The same, for a truncation to `size` bytes.
pub fn Tree.notice_of_truncation<S: Source>(self, file: S, size: Int) -> List<u8>
    fails Damage | OutOfRange | S.Failure {
  claim (fails OutOfRange) == not 0 <= size <= @size
  claim if fails Damage(damage) { @stops_truncation(file.known_bytes(), size, damage) }
  claim every damage: Damage {
    if succeeds and @is_lawful() and file.known_bytes() is not none {
      not @stops_truncation(file.known_bytes(), size, damage)
    }
  }

  _ = @check_truncation(file, size)
  @notice(size, @size - size)
}

pub type BlockRange = block_ranges.BlockRange

// Why a replay stopped at a record.
pub type RecordFault =
  | torn_or_damaged
  | does_not_follow     // It's for a tree in some other state.
  | damaged_node(Node)  // This node is on one of its paths, and disagrees with its children.

RecordFault is Shown {
  fn text(self) -> Text {
    match self {
      :torn_or_damaged => "a record in the journal is torn or damaged"
      :does_not_follow => "a record in the journal doesn't follow from the tree"
      :damaged_node(node) => "a record in the journal meets tree {node}, which is damaged"
    }
  }
}

pub data Replay {
  checkpoints: Size,    // How many were applied.
  bytes_used: Size,     // Cut the journal here before you add to it.
  fault: RecordFault?,  // What's wrong with the record that starts there, if there is one.

  // The blocks of the notices that no checkpoint canceled, as ascending, merged ranges.
  in_doubt: List<BlockRange>,
}

// Applies a journal's records in order, until one has a fault. Each applies wholly or not at all.
pub fn Tree.replay(edit self, journal: [u8]) -> Replay fails NeedsRefresh {
  claim fails == (old self).needs_refresh()
  claim if fails or result.checkpoints == 0 { identical(self, old self) } else { @has_no_changes() }
  claim if (old self).is_sound() { @is_sound() }
  claim if succeeds {
    (result.fault is none) == (result.bytes_used == journal.size)
      and result.bytes_used <= journal.size
  }

  claim if succeeds and result.fault is :damaged_node(node) { @has_fault(none, :node(node)) }
  claim if succeeds { block_ranges.are_merged(result.in_doubt) }

  if @needs_refresh() { fail NeedsRefresh {} }

  var checkpoints: Size = 0, bytes_used: Size = 0, fault: RecordFault? = none
  var noticed = List<BlockRange>()
  while bytes_used < journal.size {
    // Only a checkpoint that's wholly applied changes the tree.
    invariant if checkpoints == 0 { identical(self, old self) } else { @has_no_changes() }
    decreases journal.size - bytes_used

    (record, size) = records.first_record(journal[bytes_used..]) else {
      fault = :torn_or_damaged
      break
    }

    match take record {
      :notice(notice) => if notice.start < notice.end {
        (first, end) = @blocks_of(notice.start, notice.end)
        noticed.push(BlockRange { first, last: end - 1 })
      }
      :checkpoint(checkpoint) => {
        @apply(checkpoint) catch refusal {
          fault = refusal
          break
        }

        checkpoints += 1
        noticed.clear()
      }
    }

    bytes_used += size
  }

  Replay { checkpoints, bytes_used, fault, in_doubt: block_ranges.merged(noticed) }
}

fn Tree.apply(edit self, take checkpoint: Checkpoint) fails RecordFault {
  proved require not @needs_refresh()
  claim if fails { identical(self, old self) } else { @has_no_changes() }
  claim if fails :damaged_node(node) { @has_fault(none, :node(node)) }
  claim if succeeds {
    (old self).fresh_root() == old checkpoint.base_root and @is_given_by(old checkpoint, old @sums)
  }

  claim if succeeds {
    if old checkpoint.rebuilt_root is some(root) {
      @is_sound() and @fresh_root() == root
    } else {
      @sums.has_kept_damage_of(old @sums, old checkpoint.kept)
    }
  }

  claim @block_size == old @block_size and (@is_sound() or not (old self).is_sound())

  Checkpoint { base_root, size, kept, rebuilt_root, sums: set } = take checkpoint
  patch = Patch { kept, block_count: size.ceil_div(@block_size), sums: set }
  if base_root != @fresh_root() or not patch.fits(@block_count()) { fail :does_not_follow }

  if rebuilt_root is some(root) {
    self = @rebuilt_with(patch, size, root)
  } else {
    // The root vouches for every sum beside a path that passes its check. So this ends at the root
    // of the tree that gave the checkpoint, and never has to be undone.
    if @sums.damage_met_by(patch) is some(node) { fail :damaged_node(node) }
    @record_patch(patch, size)
    @refresh()
    proof sums.damage_after_patch(old @sums, @sums, kept)
  }

  @changes.restart(@sums, @fresh_root())
}

// A rebuild takes every block's sum on trust, and only the root that it ends at can show that those
// were the checkpoint's. So it's made on a copy.
fn Tree.rebuilt_with(self, patch: Patch, size: Size, root: u64) -> Tree fails RecordFault {
  proved require patch.fits(@block_count()), patch.block_count == size.ceil_div(@block_size)
  claim if succeeds {
    result.is_sound() and not result.needs_refresh() and result.fresh_root() == root
  }

  claim if succeeds {
    result.block_size == @block_size and result.is_patched(@sums, patch, size)
  }

  claim if fails :damaged_node(node) { @has_fault(none, :node(node)) }

  var tree = copy self
  tree.sums.mark_all()
  tree.record_patch(patch, size)
  if tree.refresh() == root { return tree }

  if patch.kept > 0 and @sums.damage_above(0, patch.kept) is some(node) { fail :damaged_node(node) }
  fail :does_not_follow
}

fn Tree.record_patch(edit self, patch: Patch, size: Size) {
  proved require patch.fits(@block_count()), patch.block_count == size.ceil_div(@block_size)
  proved require @sums.is_sound_for(patch)
  claim @is_patched(old @sums, patch, size) and @sums.has_kept_damage_of(old @sums, patch.kept)

  @size = size
  @sums.apply(patch, checksum.zeros_sum(@block_size))
  @changes.cut(@sums, patch.kept)
  for index, each in patch.sums {
    invariant every block in 0..@changes.kept {
      if (old @changes.rewritten).holds(block)
          or any done in patch.sums[..index] { done.block == block } {
        @changes.rewritten.holds(block)
      }
    }

    @changes.add(@sums, each.block, each.block + 1)
  }
}

spec fn Tree.is_patched(self, base: Sums, patch: Patch, size: Int) -> Bool {
  @size == size
    and patch.kept <= base.block_count()
    and (not @is_lawful() or @sums.is_patched(base, patch, checksum.zeros_sum(@block_size)))
}
