// A journal is a run of records (core/records.stet) that the caller appends to a file and syncs.
// README.md gives the safe order.

part of sumtree

// What the next checkpoint has to say.
type Changes {
  base_root: u64,
  kept: Size,  // The fewest blocks that the tree has had. The later ones are all new.
  rewritten: BlockSet = BlockSet.new(),  // The kept blocks whose sums have been set.
  is_rebuilt: Bool = false,
}

// Notes that the sums of the blocks first..end have been set.
inline fn Changes.add(edit self, sums: Sums, first: Size, end: Size) {
  proved require first < end

  if first < @kept {
    @rewritten.add(first, min(end, @kept), first < sums.flat_count())
  }
}

fn Changes.cut(edit self, sums: Sums, block_count: Size) {
  @kept = min(@kept, block_count)
  @rewritten.trim(@kept, sums.flat_count())
}

// Makes the tree as it is now the one that the next checkpoint follows from.
fn Tree.forget_changes(edit self) {
  proved require not @needs_refresh()

  _ = @changes.rewritten.take_before(0)
  @changes.base_root = @fresh_root()
  @changes.kept = @block_count()
  @changes.is_rebuilt = false
}

// Returns a record of all that has changed since the tree was made or loaded, or last gave or
// applied a checkpoint. Sync the file before you add it to the journal. The next one follows from
// this one, so don't lose it.
pub fn Tree.checkpoint(edit self) -> List<u8> fails NeedsRefresh {
  if @needs_refresh() { fail NeedsRefresh {} }

  rewritten = @changes.rewritten.take_before(@changes.kept)
  patch = @sums.patch(@changes.kept, rewritten, checksum.zeros_sum(@block_size))
  checkpoint = Checkpoint {
    base_root: @changes.base_root,
    size: @size,
    kept: patch.kept,
    rebuilt_root: if @changes.is_rebuilt { @fresh_root() } else { none },
    sums: patch.sums,
  }

  @forget_changes()
  checkpoint.to_bytes()
}

// Returns a record that `size` bytes at offset `at` are about to be written, appended or cut off.
// Add it to the journal, and sync that, before you make the change. The next checkpoint cancels it.
pub fn Tree.notice(self, at: Int, size: Int) -> List<u8> fails OutOfRange {
  if at < 0 or size < 0 or at > max_file_size - size {
    fail OutOfRange { at, size, file_size: @size }
  }

  Notice { start: at, end: at + size }.to_bytes()
}

pub type BlockRange = block_ranges.BlockRange

// Why a replay stopped at a record.
pub type RecordFault =
  | torn_or_damaged
  | does_not_follow     // It's for a tree in some other state.
  | damaged_node(Node)  // This node is on one of its paths, and disagrees with its children.

RecordFault is Shown {
  fn text(self) -> Text {
    match self {
      :torn_or_damaged => "a record in the journal is torn or damaged"
      :does_not_follow => "a record in the journal doesn't follow from the tree"
      :damaged_node(node) => "a record in the journal meets tree {node}, which is damaged"
    }
  }
}

pub data Replay {
  checkpoints: Size,    // How many were applied.
  bytes_used: Size,     // Cut the journal here before you add to it.
  fault: RecordFault?,  // What's wrong with the record that starts there, if there is one.

  // The blocks of the notices that no checkpoint canceled, as ascending, merged ranges.
  in_doubt: List<BlockRange>,
}

// Applies a journal's records in order, until one has a fault. Each applies wholly or not at all.
pub fn Tree.replay(edit self, journal: [u8]) -> Replay fails NeedsRefresh {
  if @needs_refresh() { fail NeedsRefresh {} }

  var checkpoints: Size = 0, bytes_used: Size = 0, fault: RecordFault? = none
  var noticed = List<BlockRange>()
  while bytes_used < journal.size {
    decreases journal.size - bytes_used

    (record, size) = records.first_record(journal[bytes_used..]) else {
      fault = :torn_or_damaged
      break
    }

    match take record {
      :notice(notice) => if notice.start < notice.end {
        (first, end) = @blocks_of(notice.start, notice.end)
        noticed.push(BlockRange { first, last: end - 1 })
      }
      :checkpoint(checkpoint) => {
        @apply(checkpoint) catch refusal {
          fault = refusal
          break
        }

        checkpoints += 1
        noticed.clear()
      }
    }

    bytes_used += size
  }

  Replay { checkpoints, bytes_used, fault, in_doubt: block_ranges.merged(noticed) }
}

fn Tree.apply(edit self, take checkpoint: Checkpoint) fails RecordFault {
  proved require not @needs_refresh()

  Checkpoint { base_root, size, kept, rebuilt_root, sums } = take checkpoint
  patch = Patch { kept, block_count: size.ceil_div(@block_size), sums }
  if base_root != @fresh_root() or not patch.fits(@block_count()) { fail :does_not_follow }

  if rebuilt_root is some(root) {
    self = @rebuilt_with(patch, size, root)
  } else {
    // The root vouches for every sum beside a path that passes its check. So this ends at the root
    // of the tree that gave the checkpoint, and never has to be undone.
    if @sums.damage_met_by(patch) is some(node) { fail :damaged_node(node) }
    @record_patch(patch, size)
    @refresh()
  }

  @forget_changes()
}

// A rebuild takes every block's sum on trust, and only the root that it ends at can show that those
// were the checkpoint's. So it's made on a copy.
fn Tree.rebuilt_with(self, patch: Patch, size: Size, root: u64) -> Tree fails RecordFault {
  proved require patch.fits(@block_count()), patch.block_count == size.ceil_div(@block_size)

  var tree = copy self
  tree.sums.mark_all()
  proof sums.sound_for_any_patch(tree.sums, patch)
  tree.record_patch(patch, size)
  if tree.refresh() == root { return tree }

  if patch.kept > 0 and @sums.damage_above(0, patch.kept) is some(node) { fail :damaged_node(node) }
  fail :does_not_follow
}

fn Tree.record_patch(edit self, patch: Patch, size: Size) {
  proved require patch.fits(@block_count()), patch.block_count == size.ceil_div(@block_size)
  proved require @sums.is_sound_for(patch)
  claim @is_patched(old self, patch, size) and @sums.has_kept_damage_of(old @sums, patch.kept)

  @size = size
  @sums.apply(patch, checksum.zeros_sum(@block_size))
  @changes.cut(@sums, patch.kept)
  for each in patch.sums { @changes.add(@sums, each.block, each.block + 1) }
}

spec fn Tree.is_patched(self, before: Tree, patch: Patch, size: Int) -> Bool {
  @size == size
    and @block_size == before.block_size
    and (not @is_lawful() or @sums.is_patched(before.sums, patch, checksum.zeros_sum(@block_size)))
}
