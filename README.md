# sumtree
A flat tree of checksums that verifies any range of a huge file on demand, and stays current through writes, appends and truncation. It finds accidents, such as bit rot and lost or misplaced writes. It's no defense against an attacker.

Add it with `stet add DIR local/sumtree`, where DIR is this folder. To use it on an `io.File`, put the indented line `may use files` below its entry in your package.stet. It opens no files of its own. This example also needs `may edit disk.img, disk.sums` in your program's limits.

```stet
import io
import local/sumtree { Damage, Tree }

fn main() {
  var file = io.open_to_write("disk.img")
  var tree = Tree.build(file)  // This reads the whole file, once.
  tree.append(edit file, "hello, world")
  tree.write(edit file, 0, "J")
  tree.refresh()
  file.sync()
  io.save("disk.sums", tree.to_bytes())

  // A later run loads the tree, and checks only what it reads.
  loaded = Tree.from_bytes(io.read("disk.sums"))
  bytes = loaded.read(file, 0, 5) catch Damage(damage) {
    Log.line("{damage}")  // Such as "block 0 disagrees with its checksum".
    return
  }

  Console.print(bytes.utf8_lossy())  // Jello
}
```

demo/main.stet goes on to compare two trees, and to mend a damaged block from a mirror.

| Call | What it does |
|-|-|
| `Tree.build(file, block_size)`, `Tree.new(block_size)` | Make the tree of a file as it is now, or of an empty one. Blocks are 4,096 bytes by default. |
| `read(file, at, size)` | Returns the bytes, once their blocks and paths have passed the check. `read_into` reuses your list. |
| `verify(file, at, size)` | Makes the same check a piece at a time, so the range can be the whole file. |
| `write(edit file, at, data)`, `append(edit file, data)`, `append_zeros(edit file, count)`, `truncate(edit file, size)` | Change the file and its blocks' sums, and mark their paths. A write may run past the end, or start past it, and zeros then fill the gap. |
| `refresh()` | Recomputes each marked node once, without reading the file, and returns the root. |
| `root()` | Returns one 64-bit sum of the contents, the size and the block size. |
| `differing_blocks(other)` | Lists the blocks that differ, or that only one file has, without reading either file. |
| `to_bytes()`, `Tree.from_bytes(bytes)` | Save and load a tree. saving.stet describes the format. |
| `rebuild_nodes()` | Recomputes every node from the blocks' sums. |
| `notice_of_write(file, at, size)`, `notice_of_truncation(file, size)` | Return a journal record that the change is about to be made, or fail as the change would be refused. An append, of data or of zeros, is a write at the end. A notice that starts past the end covers the gap too. |
| `notice(at, size)` | Returns such a record for any bytes, with no check. |
| `checkpoint()` | Returns a record of all that changed since the tree was made or loaded, or last gave or applied one. It cancels the notices before it. |
| `replay(journal)` | Applies a journal's records, without reading the file, and gives the blocks in doubt. |
| `recover(file, in_doubt)` | Takes those blocks as the file now holds them, and lists the ones that differ. A `BlockRange` includes both `first` and `last`. |
| `recover_appended(file)` | Takes all that the file has past the tree's end, as if it had been appended. |

You can read at any time, but `root`, `differing_blocks`, `to_bytes`, `checkpoint` and `replay` fail with `NeedsRefresh` while paths are marked. A file is an `io.File`, a `Memory`, or your own type that meets `Source` or `Storage` (storage.stet).

A write that starts past the end gives what `append_zeros` and then `append` would, at about the same cost, but adds no gap if it fails. The zeros aren't written out, so a sparse file and its tree stay sparse, whatever the order of the writes. A `Memory` isn't sparse, and holds them all. An empty write changes nothing, wherever it is, and a write is out of range only if its offset is negative or it would end past 2^56 bytes.

## When a check fails
- **`Damage.block(n)`**: block n's bytes are wrong or missing. Write the whole block again from a good copy. A write or a truncation that would keep only part of it fails in the same way, since a new sum would hide the damage.
- **`Damage.node(node)`**: that node isn't the sum of its children, so the tree is damaged, and the file may be fine. Reads and changes below it fail until you call `rebuild_nodes`. If the root then changes, a block's own sum was hit, and `verify` names that block.

The file and its saved tree aren't updated atomically. After a crash with no journal, blocks that changed since the last save read as damaged, and later appends aren't seen, so compare the file's size with the tree's, and call `recover_appended` to keep them. A sum that decays in memory while its parent waits for a refresh is still noticed by a read, but a block's sum is then blamed on the block, and the root is wrong until that's mended.

## Keeping a journal
A journal is a file of records that you append and sync. It saves a change without saving the whole tree, and lets you recover from a crash. A notice takes 40 bytes. A checkpoint takes at most 96, plus 16 for each distinct block that was given data or recovered. demo/journal/main.stet has the code below as a whole program.

**The safe order.** A notice has to be on the disk before its change starts, and a change has to be there before its checkpoint is added. Several notices can share a sync, and a checkpoint can cover any number of changes.

```stet
{
  journal.add(tree.notice_of_write(file, at, data.size))  // Or `notice_of_truncation`.
  journal.sync()
  tree.write(edit file, at, data)
} catch Damage(damage) {
  add_checkpoint(edit tree, file, journal)
  fail damage
}

add_checkpoint(edit tree, file, journal)  // Now, or after more changes.

fn add_checkpoint(edit tree: Tree, file: io.File, journal: io.File) {
  file.sync()
  tree.refresh()
  journal.add(tree.checkpoint())
  journal.sync()
}
```

**If a change is refused for damage, add a checkpoint,** as that code does. Then you can carry on or reopen, and the damage still shows. The refused change gets no notice, but an earlier one may cover the same block, and a recovery would take the damage as good.

If the file or the journal fails, drop both, and reopen as you would after a crash. Don't carry on, since a checkpoint would cancel the notice of a torn write, or follow one that was lost. If it was a sync that failed, restart the machine first: the cache may still show writes that the disk has lost, and those would later read as damaged.

**Reopening,** whether or not there was a crash. **Only one may have the image open at a time,** even to read it or back it up, since reopening adds to the journal. So lock the journal first. The lock lasts until you drop the journal or your process ends, and a second open fails at once, from this program or another.

```stet
journal = io.open_to_write("disk.journal")
journal.lock(0s) catch io.Error { reason: :busy, .. } { fail InUse {} }  // A failure of your own.
var file = io.open_to_write("disk.img")

is_folding = io.exists("disk.folded")  // See below.
var tree = Tree.from_bytes(io.read(if is_folding { "disk.folded" } else { "disk.sums" }))
replay = tree.replay(if is_folding { [] } else { journal.read_all() })
if replay.fault is some(fault) and fault is not :torn_or_damaged { fail fault }
changed = tree.recover(file, replay.in_doubt)
if file.size() > tree.size {
  fail Unaccounted { first: tree.size, last: file.size() - 1 }  // This one is yours too.
}

// Nothing on the disk has changed until here.
if is_folding { finish_fold(journal) }
journal.resize(replay.bytes_used)
journal.sync()
add_checkpoint(edit tree, file, journal)
```

Replay applies each record wholly or not at all. It counts its `checkpoints`, and stops at the first record that has a `fault`:
- **`torn_or_damaged`** is normal for the end of a journal after a crash. It may also be rot further back, and then the later records are lost (see below).
- **`does_not_follow`**: the checkpoint began from another root, so the journal is for another save, or lacks a record.
- **`damaged_node(node)`**: the saved tree is damaged on one of the checkpoint's paths. The cure is below.

The blocks *in doubt* are those of the notices that no checkpoint canceled. Recovery reads only those, and never writes the file. **Rot inside a block in doubt can't be told from a write,** so it's taken as good. Keep notices narrow, and checkpoints frequent. The notice of a write past the end puts the whole gap in doubt, so a recovery reads all of it, as it does appended zeros. If a range in doubt contains or adjoins the tree's end, the size becomes the file's real length, or the nearest within that range. A block that's missing or incomplete at that size keeps its old sum. If recovery fails, for the file or for a damaged node, the tree is as it was.

**To cure a damaged node** that stops the replay or the recovery, reopen once more, and call `tree.rebuild_nodes()` between the load and the replay. Take all the other steps as usual, since it's the recovery that keeps the changes which had no checkpoint. After the last of them, fold, which replaces the damaged save. In the demo, that's `Image.open(folder, rebuilds: true)`. If a block's own sum was hit, the journal's checkpoints no longer follow, and you need a good copy of the save.

**If bytes are unaccounted for,** the file is longer than its tree. A crash alone never causes that, but rot in the journal does if it costs the record of an append. Reopening then fails, and leaves the file and the journal as they were. To go on, reopen once with one of these in place of the `fail`, and after that as usual:
- **With those bytes:** `tree.recover_appended(file)`. They're taken as good, since no sum is left to check them by. In the demo, that's `Image.open(folder, :keep)`.
- **Without them:** `file.resize(tree.size)`, which cuts them from the file for good. In the demo, that's `Image.open(folder, :cut_off)`.

**Rot in a journal can still cost** you the damaged record and all that follow it, since a reopening that succeeds cuts them off. If they didn't leave the file longer, there's no warning until you read, so `verify` the file if you suspect it.
- The blocks that they rewrote or cut off read as damaged, though the file may be right. So do any kept bytes that share such a block. Write each block again from a good copy, or if you trust the file, pass them to `recover`.
- If the damaged record is a checkpoint, the notices that it canceled are in doubt again, so rot in their blocks is taken as good.

**Folding** a long journal into a new save. Add a checkpoint first, since saving doesn't move where the next one begins. The new save keeps its own name until the journal is empty, so after a crash at any point, reopening finds the old pair or finishes the fold.

```stet
io.save("disk.folded", tree.to_bytes())  // This is atomic, and syncs.
finish_fold(journal)

fn finish_fold(journal: io.File) {
  journal.resize(0)
  journal.sync()
  io.rename("disk.folded", "disk.sums")
}
```

## How it works
Each block has a CRC-64, and each node has the XXH64 of up to 16 children. The levels lie one after another in a single array. That takes about 8.5 bytes of memory for each block, which is 2.1 GiB for a TiB of 4 KiB blocks, or 137 MiB with 64 KiB blocks. Growing a large tree reserves up to a sixteenth more.

Where `append_zeros` or writes past the end leave a file mostly zeros, by one long gap or by many short ones, the array leaves out the sums that are those of zeros (core/tiles.stet). A TiB of them takes about 1 MiB, and each scattered write there adds 50 to 100 bytes. A byte at every 16 MiB of a TiB takes 10 MiB in either order, and one at every 4 MiB takes 24 MiB (bench/sparse). Once about a tenth of those blocks have been written, their sums are all stored again. A block counts as written if the file has ever ended inside it, so append zeros in large pieces. A saved tree leaves them out too, if that at least halves its size. `build` stores every sum, so the tree of a sparse file that it has read shrinks only when it's saved and loaded.

For its next checkpoint, a tree remembers which of its old blocks were rewritten (core/block_set.stet). That takes about a bit for each block, or 5 bytes for each scattered write among zeros. On a sparse TiB, the checkpoint of 20,000 writes takes 1 ms to make and 15 ms to replay. Replaying a rebuild works on a copy of the tree, so it briefly doubles the memory. Like an append, a replay that outgrows the array moves its upper levels, which takes 60 ms for a full TiB.

These times are from `bench/image 4096 1024 1000000`, on one core of a Xeon with AVX-512, with the file in the page cache. The mix is a million checked reads and 100,000 writes at random places, a million small appends, 100 truncations, and a refresh after every 1,000 changes. About 85% of the time is spent in the kernel, reading and writing the file. The whole run peaks at 45 MB.

| | 4 GiB file | Grown to a sparse TiB |
|-|-|-|
| Build, or verify it all | 0.7 s | not timed |
| Grow it by zeros | | 2 ms |
| Copy the tree | 3 ms | 6 ms |
| The mix | 5 s | 8 s |
| Find the 200,000 changed blocks by comparing | 6 ms | 40 ms |
| Save the tree to disk, and load it | 17 ms | 30 ms |

bench/main.stet times single calls. A checked read of a random 4 KiB block takes about 0.35 µs more than an unchecked one. A write a TiB past the end takes 2 ms with its refresh (bench/gap).

## What's proved and what's tested
The claims are on each call, in the words of meaning.stet, and the rules that follow from them are in laws.stet and proved.stet. They cover the code as it ships, with its tiles, its paged marks and its shortcuts. Below, a node *disagrees* if it isn't the sum of its children and isn't waiting for a refresh. A tree or a path is *sound* if none of its nodes disagrees. Two sums *collide* if they're equal by chance.

The calls that take a file are proved for `io.File` and `Memory`, apart from `verify` on a `Memory`. Your own type runs the same code, but these proofs aren't made for it. No proof sees what a real file holds, so only a `Memory` is proved to get the right bytes and to give them back.

Proved, whatever the file holds and however it fails:
- A read or `verify` succeeds only if its paths are sound. If it blames a node, that's the lowest and first one on them that disagrees. If it blames a block, that's one of its own, and its paths are sound.
- A read returns as many bytes as you asked for, and each block that's wholly among them matches its sum. A `read_into` that fails leaves your list empty.
- A write, append or truncation that fails leaves the tree as it was, and blames a node only if it disagrees and is on the change's own paths. One that succeeds gives it the right size. A `write` or an `append` marks every node above its bytes, and any change of size makes `needs_refresh()` true.
- No change or refresh hides a damaged node, or makes one: the same nodes disagree afterward, apart from any that were cut off. `rebuild_nodes` leaves the tree sound, with its blocks' sums as they were.
- After an append, of data or of zeros, the blocks' sums are those of the old contents and the new bytes, even if the file is damaged. The same goes for a write past the end, whose new bytes are the gap's zeros and then the data.
- A write is out of range if its offset is negative or it would end past 2^56 bytes, and never otherwise. An empty one leaves the tree as it was.
- Two sound, refreshed trees of the same contents and block size have the same root. `root`, `to_bytes` and `differing_blocks` fail while a refresh is due.
- Two sound, refreshed trees with the same block size can be compared. The list is ascending, and has exactly the blocks that differ, unless two sums collide. A comparison descends only from nodes whose two sums differ, and blames only a tree that's damaged.
- If sums below the trees' tops are damaged, a comparison either fails or gives the list that it would without the damage, unless two sums collide.
- A saved tree loads with the same blocks, the same root and the same damaged nodes. That holds for both formats (core/format.stet). Whatever loads has the size, the block size and the root that its footer gives.
- A checkpoint misses no change. Applied to the sums that it began with, it gives the size and the blocks' sums of the tree that made it. If both trees are then sound, they have the same root. The way there is only tested: writing it as bytes, reading it back, and that `replay` doesn't refuse or skip it.
- A checkpoint that's refused leaves the tree as it was. One without a rebuild neither hides a damaged node nor makes one, and one with a rebuild is checked against its root each time. A replay keeps a sound tree sound, and names a node only if it disagrees.
- A recovery leaves alone each block that isn't in doubt: it's neither added nor cut off, and if it was damaged it stays so. It hides no damaged node, and lists exactly the blocks whose sums changed, or that it added or cut off. One that fails leaves the tree as it was.
- No index goes out of bounds and no arithmetic overflows, whatever a saved tree, a journal or a file holds. The one exception is a 64-bit count of the stored sums.

Proved for `Memory`, which never fails and tells the proofs what it holds (`known_bytes` in storage.stet). A real file runs the same code:
- After any writes, appends, truncations, refreshes, rebuilds, saves and loads of an undamaged file, a refresh gives the root of a tree built from scratch, and no step reports damage.
- A read succeeds if its own blocks and their paths are sound, whatever else is damaged. It never gives wrong bytes, unless a damaged block has the right sum by chance. The block that it blames is the first that doesn't match its sum.
- After a write or a truncation, the blocks' sums are those of what the file should hold, so damaged bytes don't pass as good, unless two sums collide. A write is refused for a damaged block only if it starts or ends inside that block. A change that's refused leaves the file as it was.
- A change that has just been given its notice by `notice_of_write` or `notice_of_truncation` isn't refused. Those blame only real damage, in a block that the change splits or a node on its paths.
- After a write past the end, the file has zeros from the tree's old end to the offset, and then just the data, whatever it had there before.
- A recovery takes the size and the sums as "Keeping a journal" says. If a sound tree's file has changed only in the blocks in doubt, recovery succeeds, and a refresh gives the root of a tree built from scratch. That a journal's notices put those blocks in doubt is only tested.

Where the proofs stop:
- What they say of blocks' bytes, saving, checkpoints and recovery is for blocks of up to 2^48 bytes, and assumes two facts about the CRC: a sum can be carried on from where it stopped, and the shortcut for a block of zeros gives that block's sum. Those are only tested (`laws_hold` in core/checksum.stet).
- They're about calls that return. A call can still run out of memory, even after it has changed the file: it holds whole blocks, a tree grows with the file's size even if that's all zeros, and a comparison lists every block that only one file has. Two things panic on purpose: an append or a build past 2^56 bytes, and a `Source` that tells `build` or a recovery that it read more than it was asked for.
- They take the sums to change only through these calls, or while they're saved. They say nothing of one that decays in memory.
- They don't say that damage changes a sum, or that different files have different roots. Random damage has about one chance in 2^64 of matching.
- They don't protect a block in doubt. A recovery takes its bytes as good, even if a read or a refused write has already reported them as damaged. That's why a refusal is followed by a checkpoint.

Only tested, mostly against a plain list of bytes and a slow tree that's built from scratch:
- The sums, the root and the saved bytes are exactly those of earlier versions, and the choice of format depends only on the contents and the block size.
- Real files, and files that fail: a change that's torn, or that fills the disk, spares the bytes beside it, leaves none past the end, and can be repeated.
- A read or a recovery takes only its own blocks from the file. A write past the end reads none, writes only its data, and gives the saved bytes and the checkpoint that the two appends would.
- An intact journal replays to its end, and gives a tree that saves to the same bytes as the live one, even with damaged sums. One that's cut or damaged gives one of its checkpoints, or the tree that you began with.
- `recover_appended` gives the sums that an append of those bytes would, so damage to the old last block still shows.
- Which fault stops a replay, which blocks are in doubt, that damage on other paths stops neither a replay nor a recovery, and how large a checkpoint is.
- The order above, with the power cut at each change to a simulated disk.
- With a journal that's damaged, cut or lost, reopening covers all of the file or else fails and changes nothing.
- The cure for a damaged node gives all that reopening would have, even if the power is cut during it.
- A second open is refused, whether it's from this program or another, and changes nothing.
- Damage still shows after a refused change and a reopening, even if the disk fails or the power is cut during the refusal. In that case, it's only so for blocks that no earlier change had left in doubt.
- Which error a damaged saved tree is refused with, and that a flipped bit in one tile or in one copy of the counts spares the rest.
- How much memory a tree takes, and that a sparse file's stays small in any order.

Run slow/sparse.sh after a change to the tiles, and slow/user.sh after a change to a generic function. That one releases a program that uses the package, which the package's own proofs don't try. On a new machine, `stet add` spends a minute or two proving that the package's helpers are called rightly.
