// Keeps a disk image, its saved tree and a journal in a folder, so that a crash at any point is
// recovered from.

import io
import sumtree { Damage, Tree }

// Only one may have it open at a time.
//
// If any of its calls fails, drop it and open it again. If that was a sync, restart the machine
// first, since the cache may still show writes that the disk has lost. After a change that's only
// refused, for damage or for its range, you can also just carry on.
internal data Image { folder: Path, file: io.File, journal: io.File, tree: Tree }

data InUse {}

InUse is Shown {
  fn text(self) -> Text { "the image is in use" }
}

// What to do if the file is longer than its tree, as it is when rot has cost the journal an append.
type Excess = refuse | keep | cut_off

// The bytes from `first` to `last`, including both.
data Unaccounted { first: Size, last: Size }

Unaccounted is Shown {
  fn text(self) -> Text { "the image's bytes {@first} to {@last} are unaccounted for" }
}

// If this fails for a damaged node, the cure is to open it once with `rebuilds: true`.
internal fn Image.open(folder: Path, excess: Excess = :refuse, rebuilds: Bool = false) -> Image {
  // Opening syncs the folder too, in case the last run was killed before it could. The lock lasts
  // until the journal is dropped, or the process ends.
  journal = io.open_to_write("{folder}/disk.journal")
  journal.lock(0s) catch io.Error { reason: :busy, .. } { fail InUse {} }
  file = io.open_to_write("{folder}/disk.img")

  is_folding = io.exists("{folder}/disk.folded")
  if not is_folding and not io.exists("{folder}/disk.sums") {
    file.sync()
    io.save("{folder}/disk.sums", Tree.build(file).to_bytes())
  }

  // An unfinished fold's save already has all that's in the journal.
  save = if is_folding { "disk.folded" } else { "disk.sums" }
  var tree = Tree.from_bytes(io.read("{folder}/{save}"))
  if rebuilds { tree.rebuild_nodes() }
  replay = tree.replay(if is_folding { [] } else { journal.read_all() })

  // A crash can tear a record, but can't cause the other faults, or leave the file too long.
  if replay.fault is some(fault) and fault is not :torn_or_damaged { fail fault }
  tree.recover(file, replay.in_doubt)
  file_size = file.size()
  if file_size > tree.size {
    match excess {
      :refuse => fail Unaccounted { first: tree.size, last: file_size - 1 }
      :keep => tree.recover_appended(file)
      :cut_off => file.resize(tree.size)
    }
  }

  // The journal changes only now, so that a refusal leaves it as it was.
  if is_folding { finish_fold(folder, journal) }
  journal.resize(replay.bytes_used)
  journal.sync()

  var image = Image { folder, file, journal, tree }
  if rebuilds { image.fold() } else { image.checkpoint() }  // The fold replaces the damaged save.
  image
}

fn Image.log(self, record: [u8]) {
  @journal.add(record)
  @journal.sync()
}

internal fn Image.write(edit self, at: Size, data: [u8]) {
  {
    @log(@tree.notice_of_write(@file, at, data.size))
    @tree.write(edit @file, at, data)
  } catch Damage(damage) {
    @refuse(damage)
  }
}

fn Image.truncate(edit self, size: Size) {
  {
    @log(@tree.notice_of_truncation(@file, size))
    @tree.truncate(edit @file, size)
  } catch Damage(damage) {
    @refuse(damage)
  }
}

// An earlier notice may cover the damage, and reopening would then take it as good.
fn Image.refuse(edit self, damage: Damage) {
  @checkpoint()
  fail damage
}

fn Image.checkpoint(edit self) {
  @file.sync()  // This has to come first, since the checkpoint cancels the notices.
  @tree.refresh()
  record = @tree.checkpoint()
  @log(record)
}

// Replaces the saved tree, and empties the journal.
fn Image.fold(edit self) {
  @checkpoint()  // The next one then follows from the tree that's saved.
  io.save("{@folder}/disk.folded", @tree.to_bytes())
  finish_fold(@folder, @journal)
}

// The new save keeps its own name until the journal is empty, so it never meets the old records.
fn finish_fold(folder: Path, journal: io.File) {
  journal.resize(0)
  journal.sync()
  io.rename("{folder}/disk.folded", "{folder}/disk.sums")
}

fn main() {
  io.with_temp_folder(folder => {
    var image = Image.open(folder)
    image.write(0, "hello, world")
    image.fold()
    image.truncate(5)
    image.checkpoint()
    image.write(0, "J")

    // The last write has no checkpoint, as if the program had crashed.
    _ = take image
    reopened = Image.open(folder)
    Console.print(reopened.tree.read(reopened.file, 0, reopened.tree.size).utf8_lossy())
  })
}
