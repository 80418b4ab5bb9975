// Keeps a disk image, its saved tree and a journal in a folder, so that a crash at any point is
// recovered from. This is the file to copy, and README.md explains its steps.

import io
import sumtree { Damage, Tree }

// Only one may have it open at a time.
//
// If any of its calls fails, drop it and open it again. If that was a sync, restart the machine
// first, since the cache may still show writes that the disk has lost. After a change that's only
// refused, for damage or for its range, you can also just carry on.
internal type Image { folder: Path, file: io.File, journal: io.File, tree: Tree }

internal data InUse {}

InUse is Shown {
  fn text(self) -> Text { "the image is in use" }
}

// What to do if the file is longer than its tree, as it is when rot has cost the journal an append.
internal type Excess = refuse | keep | cut_off

// The bytes from `first` to `last`, including both.
internal data Unaccounted { first: Size, last: Size }

Unaccounted is Shown {
  fn text(self) -> Text { "the image's bytes {@first} to {@last} are unaccounted for" }
}

// If this fails for a damaged node, the cure is to open it once with `rebuilds: true`.
internal fn Image.open(folder: Path, excess: Excess = :refuse, rebuilds: Bool = false) -> Image {
  journal = lock_journal(folder)
  file = io.open_to_write("{folder}/disk.img")
  Saved { tree, records, is_folding } = take load(folder, file, journal)

  var image = Image { folder, file, journal, tree }
  if rebuilds { image.tree.rebuild_nodes() }
  bytes_used = image.catch_up(records)
  image.settle(excess)

  // The journal changes only now, so that a refusal leaves it as it was.
  if is_folding { image.finish_fold() }
  image.cut_journal(bytes_used)
  if rebuilds { image.fold() } else { image.checkpoint() }  // The fold replaces the damaged save.
  image
}

// The lock lasts until the journal is dropped, or the process ends.
fn lock_journal(folder: Path) -> io.File {
  // Opening syncs the folder too, in case the last run was killed before it could.
  journal = io.open_to_write("{folder}/disk.journal")
  journal.lock(0s) catch io.Error { reason: :busy, .. } { fail InUse {} }
  journal
}

// The newest saved tree, and the journal's records that came after it.
type Saved { tree: Tree, records: List<u8>, is_folding: Bool }

fn load(folder: Path, file: io.File, journal: io.File) -> Saved {
  // An unfinished fold's save already has all that's in the journal.
  if io.exists("{folder}/disk.folded") {
    folded = Tree.from_bytes(io.read("{folder}/disk.folded"))
    return Saved { tree: folded, records: [], is_folding: true }
  }

  if not io.exists("{folder}/disk.sums") { make_first_save(folder, file) }
  tree = Tree.from_bytes(io.read("{folder}/disk.sums"))
  Saved { tree, records: journal.read_all(), is_folding: false }
}

// Careful: a lost save looks like a first run, so any rot in the file is then taken as good.
fn make_first_save(folder: Path, file: io.File) {
  file.sync()
  io.save("{folder}/disk.sums", Tree.build(file).to_bytes())
}

// Replays the records, and recovers the blocks that they leave in doubt. It returns how many of
// their bytes were good.
fn Image.catch_up(edit self, take records: List<u8>) -> Size {
  replay = @tree.replay(records)

  // A crash can tear a record, but can't cause the other faults.
  if replay.fault is some(fault) and fault is not :torn_or_damaged { fail fault }
  @tree.recover(@file, replay.in_doubt)
  replay.bytes_used
}

// Deals with any bytes that the file has past the tree's end. A crash alone never leaves those.
fn Image.settle(edit self, excess: Excess) {
  file_size = @file.size()
  if file_size <= @tree.size { return }

  match excess {
    :refuse => fail Unaccounted { first: @tree.size, last: file_size - 1 }
    :keep => @tree.recover_appended(@file)
    :cut_off => @file.resize(@tree.size)
  }
}

internal fn Image.size(self) -> Size { @tree.size }

// After a change, this fails until the next checkpoint.
internal fn Image.root(self) -> u64 { @tree.root() }

internal fn Image.read(self, at: Size, size: Size) -> List<u8> { @tree.read(@file, at, size) }

// Checks the whole file.
internal fn Image.verify(self) { @tree.verify(@file, 0, @tree.size) }

internal fn Image.write(edit self, at: Size, data: [u8]) {
  {
    @log(@tree.notice_of_write(@file, at, data.size))
    @tree.write(edit @file, at, data)
  } catch Damage(damage) {
    @checkpoint_and_fail(damage)
  }
}

internal fn Image.truncate(edit self, size: Size) {
  {
    @log(@tree.notice_of_truncation(@file, size))
    @tree.truncate(edit @file, size)
  } catch Damage(damage) {
    @checkpoint_and_fail(damage)
  }
}

// An earlier notice may cover the damage, and reopening would then take it as good.
fn Image.checkpoint_and_fail(edit self, damage: Damage) {
  @checkpoint()
  fail damage
}

internal fn Image.checkpoint(edit self) {
  @file.sync()  // This has to come first, since the checkpoint cancels the notices.
  @tree.refresh()
  record = @tree.checkpoint()
  @log(record)
}

// Replaces the saved tree, and empties the journal.
internal fn Image.fold(edit self) {
  @checkpoint()  // The next one then follows from the tree that's saved.
  io.save("{@folder}/disk.folded", @tree.to_bytes())
  @finish_fold()
}

// The new save keeps its own name until the journal is empty, so it never meets the old records.
fn Image.finish_fold(self) {
  @cut_journal(0)
  io.rename("{@folder}/disk.folded", "{@folder}/disk.sums")
}

fn Image.log(self, record: [u8]) {
  @journal.add(record)
  @journal.sync()
}

fn Image.cut_journal(self, size: Size) {
  @journal.resize(size)
  @journal.sync()
}
