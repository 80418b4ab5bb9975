# sumtree
This package checks any part of a huge file, such as a disk image, without reading the rest. It keeps a checksum for each block of the file and a tree of sums above them, and keeps those current as you write, append and truncate. It can also compare two trees, to list the blocks that differ. It finds accidents, such as bit rot and lost or misplaced writes, and is no defense against an attacker.

## A first program
Run these commands in an empty folder, where DIR is this package's folder. The second takes a minute or two.

```sh
stet new . tool empty
stet add DIR local/sumtree
```

The package opens no files itself, but needs permission to use an `io.File`. In package.stet, add the indented line `may use files` below `package local/sumtree`, and `may edit example.img, example.sums` below `limits`. Then put this in src/main.stet:

```stet
import io
import local/sumtree { Damage, Tree }

fn main() {
  // Building the tree reads the whole file, once. After that, make every change through the tree.
  io.save("example.img", "hello")
  var file = io.open_to_write("example.img")
  var tree = Tree.build(file)
  tree.append(edit file, ", world")
  tree.write(edit file, 0, "J")

  // Sync the file before you save its tree.
  tree.refresh()
  file.sync()
  io.save("example.sums", tree.to_bytes())

  // A later run loads the tree, and checks only the blocks that it reads.
  loaded = Tree.from_bytes(io.read("example.sums"))
  Console.print(loaded.read(file, 0, 12).utf8_lossy())

  // If a byte changes behind the tree's back, the read fails and returns no data.
  file.write_at(4, "y")
  _ = loaded.read(file, 0, 12) catch Damage(damage) { Console.print("{damage}") }
}
```

`stet run` then prints:

```text
Jello, world
block 0 disagrees with its checksum
```

demo/main.stet goes on to compare two trees, and to mend a block from a mirror.

## The calls
A file is an `io.File`, a `Memory`, or your own type that meets `Source` or `Storage` (storage.stet).

| Call | What it does |
|-|-|
| `Tree.build`, `Tree.new` | They make the tree of a file as it is now, or of an empty one. Blocks are 4,096 bytes by default. |
| `read`, `read_into`, `verify` | They check a range. `read_into` reuses your list, and `verify` keeps no bytes, so its range can be the whole file. |
| `write`, `append`, `append_zeros`, `truncate` | They change the file, and mark the paths above its changed blocks. A write may start past the end, and zeros then fill the gap. |
| `refresh` | It recomputes each marked node once, without reading the file, and returns the root. |
| `root` | It returns one 64-bit sum of the contents, the size and the block size. |
| `differing_blocks` | It lists the blocks that differ between two trees, or that only one has, without reading either file. |
| `to_bytes`, `Tree.from_bytes` | They save and load a tree. |

You can read at any time. After a change, `root`, `differing_blocks`, `to_bytes`, `checkpoint` and `replay` fail with `NeedsRefresh` until you refresh.

A check that fails blames a block or a node:
- **`Damage.block(n)`** means that block n's bytes are wrong or missing. Write the whole block again from a good copy. A write or a truncation that would keep only part of it is refused, since a new sum would hide the damage.
- **`Damage.node(node)`** means that the tree is damaged, and the file may be fine. Reads and changes below that node fail until you call `rebuild_nodes`. If the root then changes, a block's own sum was hit, and `verify` names that block.

## Surviving a crash
The file and its saved tree aren't updated together. So after a crash, the blocks that changed since the last save read as damaged, and later appends aren't seen until you call `recover_appended`. A journal prevents that, and saves a change without saving the whole tree. It's a file of two kinds of record. A *notice* says that some bytes are about to change, and puts their blocks *in doubt*. A *checkpoint* holds all that has changed in the tree since the last one, and cancels the notices before it.

demo/journal/image.stet takes all of these steps, so start by copying it.

**Make the first save** once, with the journal empty and locked. Sync the file, and save `Tree.build(file).to_bytes()`. Then open the image as below.

**To make a change:**
1. Add `notice_of_write` or `notice_of_truncation` to the journal, and sync it. An append is a write at the end. Several notices can share a sync.
2. Make the change.
3. Now or after more changes, sync the file, refresh the tree, add its `checkpoint` to the journal, and sync that.

If a change is refused for damage, add a checkpoint, or an earlier notice could make a recovery take the damage as good. If the file or the journal fails, don't carry on, but drop both and reopen. If it was a sync that failed, restart the machine first, since its cache may show writes that the disk has lost.

**To open the image,** whether or not there was a crash:
1. Lock the journal. Only one may have the image open, even to read it, since opening adds to the journal.
2. Load the save, and `replay` the journal. The fault `torn_or_damaged` is normal after a crash, but stop at any other. `does_not_follow` means that the journal is for another save, or lacks a record.
3. Pass the replay's `in_doubt` to `recover`, which takes those blocks as the file now holds them.
4. If the file is longer than the tree, stop. Rot in the journal can cause that, but a crash can't. To go on, either take those bytes unchecked with `recover_appended`, or cut them from the file. The demo fails with `Unaccounted`, and goes on if you open it with `:keep` or `:cut_off`.
5. Cut the journal to the replay's `bytes_used`, sync it, and add a checkpoint.

**To fold** a long journal into a new save, add a checkpoint, and save the tree under a second name. Then empty and sync the journal, and rename the new save over the old. If opening finds the second name, load that save, replay nothing, and finish the fold before step 5.

**To cure a damaged node** that stops the replay or the recovery, open again with a call of `rebuild_nodes` between the load and the replay, and then fold. In the demo, that's `Image.open(folder, rebuilds: true)`.

## Limits
**What a sum can miss**
- Random damage has about one chance in 2^64 of matching its sum. Blocks that end in their own sum all have the same sum, so one can replace another unnoticed.
- A sum that decays in memory while its parent waits for a refresh makes the root wrong. A read still notices, but if it's a block's own sum, it blames the block.

**Finding and mending damage**
- `verify` names one fault at a time. To list all damage, verify about a MiB at a time, since asking for the rest of the file after each damaged block can take minutes.
- An append or a write past the end doesn't read the last block. If that isn't full and is damaged, the bytes that are added to it can't be read back.
- If one tree's `Source` reads through another tree, their `Damage` can't be told apart.
- With no journal, a write that leaves a gap cuts off what the file has beyond the tree's end, such as appends from before a crash.

**The journal**
- Rot in a block in doubt can't be told from a write, so it's taken as good. Keep notices narrow, and checkpoints frequent.
- An append or a write past the end puts a last block that isn't full in doubt. It puts any gap or added zeros in doubt too, and a recovery reads all of them.
- Rot in the journal costs that record and all that follow it. Unless that leaves the file too long, there's no warning, and the blocks that they changed read as damaged. Write those again, or pass them to `recover` if you trust the file. A lost checkpoint also puts its notices back in doubt.
- A fold keeps no earlier save, so keep a copy. If a block's own sum rots in the save, the journal no longer follows after a rebuild, and only that copy can cure it.
- The demo takes a lost save for a first run, so rot in the file then passes as good.
- The package never syncs or locks a file, and the demo's lock keeps out only programs that ask for it.

**Size and memory**
- A file has at most 2^56 bytes. A tree takes about 8.5 bytes of memory for each block, which is 2.1 GiB for a TiB of 4 KiB blocks.
- Gaps and `append_zeros` keep the tree and a real file sparse, so a TiB of zeros takes about 1 MiB of memory. That ends once about a tenth of those blocks have been written. A block counts as written if the file has ever ended inside it, so append zeros in large pieces.
- `build` stores every sum, so a sparse file's tree shrinks only when it's saved and loaded. A `Memory` is never sparse.
- One far offset can run out of memory after the file has grown, so limit the offsets that others choose. In 4 KiB blocks, a write at 2^48 takes 187 MiB.
- Many calls hold a whole block in memory, so huge blocks can end the program. A comparison lists every block that only one file has.

bench/README.md has measurements of time and memory.

## What's proved and what's tested
The proofs are about the code as it ships. Below, a node *disagrees* if it isn't the sum of its children and isn't waiting for a refresh. A tree or a path is *sound* if none of its nodes disagrees. Two sums *collide* if they're equal by chance.

These are proved for `io.File` and `Memory`, whatever the file holds and however it fails:
- A read or `verify` succeeds only if its paths are sound. A node that it blames is the lowest and first on them that disagrees. A block that it blames is one of its own, and its paths are then sound.
- A read returns as many bytes as you asked for, and each whole block among them matches its sum. A `read_into` that fails leaves your list empty.
- A write, append or truncation that fails leaves the tree as it was, and blames a node only if it disagrees and is on the change's paths. One that succeeds gives the tree the right size. A `write` or an `append` marks every node above its bytes, and any change of size makes a refresh due.
- A write is out of range just if its offset is negative or it would end past 2^56 bytes. An empty one leaves the tree as it was.
- No change or refresh hides a damaged node, or makes one. `rebuild_nodes` leaves the tree sound, with its blocks' sums as they were.
- After an append or a write past the end, the blocks' sums are those of the old contents, any zeros and the new bytes, even if the file is damaged.
- Two sound, refreshed trees of the same contents and block size have the same root. `root`, `to_bytes` and `differing_blocks` fail while a refresh is due.
- Comparing two sound, refreshed trees of one block size lists exactly the blocks that differ, in ascending order, and descends only from nodes whose sums differ. If sums below the trees' tops are damaged, it gives the same list, or else fails and blames a damaged tree. Either list can be wrong if two sums collide.
- A saved tree loads with the same blocks, root and damaged nodes. Whatever loads has the size, block size and root that its footer gives.
- A checkpoint misses no change. Applied to the sums that it began with, it gives the size and the blocks' sums of the tree that made it, and the same root if both are sound. Writing it as bytes, reading it back, and that `replay` doesn't refuse or skip it are only tested.
- A checkpoint that's refused leaves the tree as it was. One without a rebuild neither hides a damaged node nor makes one, and one with a rebuild is checked against its root each time. A replay keeps a sound tree sound, and names a node only if it disagrees.
- A recovery neither changes, adds nor cuts off a block that isn't in doubt. It hides no damaged node, and lists exactly the blocks whose sums it changed, or that it added or cut off. One that fails leaves the tree as it was.
- No index goes out of bounds and no arithmetic overflows, whatever a saved tree, a journal or a file holds. The one exception is a 64-bit count of the stored sums.

No proof sees what a real file holds, so these are proved only for `Memory`, which runs the same code:
- After any changes, refreshes, rebuilds, saves and loads of an undamaged file, a refresh gives the root of a tree built from scratch, and no step reports damage.
- A read succeeds if its own blocks and their paths are sound, whatever else is damaged. It never gives wrong bytes, unless two sums collide. The block that it blames is the first that doesn't match its sum.
- After a write or a truncation, the blocks' sums are those of what the file should hold, so damaged bytes don't pass as good, unless two sums collide. A write is refused for a damaged block only if it starts or ends inside it. A refused change leaves the file as it was.
- A change that has just been given its notice by `notice_of_write` or `notice_of_truncation` isn't refused. Those blame only real damage, in a block that the change splits or a node on its paths.
- After a write past the end, the file has zeros from the tree's old end to the offset, and then just the data.
- A recovery takes the sum of each block in doubt that the file wholly has, and the size nearest to the file's that those blocks allow. If a sound tree's file has changed only in those blocks, recovery succeeds, and a refresh gives the root of a tree built from scratch.

The proofs stop here:
- They aren't made for your own type of file, or for `verify` on a `Memory`.
- What they say of blocks' bytes, saving, checkpoints and recovery is for blocks of up to 2^48 bytes. It assumes that a CRC can be carried on from where it stopped, and that the shortcut for a block of zeros gives its sum. Those two facts are only tested.
- They're about calls that return, and a call can run out of memory. Two things panic on purpose: an append or a build past 2^56 bytes, and a `Source` that tells `build` or a recovery that it read more than it was asked for.
- They don't say that damage changes a sum, or that different files have different roots. They say nothing of a sum that decays in memory, and don't protect a block in doubt.

These are only tested, mostly against a plain list of bytes and a slow tree that's built from scratch:
- The sums, the root and the saved bytes are those of earlier versions, and the choice of format depends only on the contents and the block size.
- On real files, and files that fail, a change that's torn or fills the disk spares the bytes beside it, leaves none past the end, and can be repeated.
- A read or a recovery takes only its own blocks from the file. A write past the end reads none, writes only its data, and gives the same save and checkpoint as two appends. `recover_appended` gives the same sums as an append.
- An intact journal replays to the live tree. One that's cut or damaged gives one of its checkpoints, or the tree that you began with. A replay reports the right fault and the right blocks in doubt, and damage on other paths stops neither it nor a recovery.
- The demo survives a power cut at each change to a simulated disk, and during a cure. Whatever happens to its journal, opening covers all of the file, or else fails and changes nothing. A second open is refused.
- Damage still shows after a refused change and a reopening. If the disk or the power fails during the refusal, that's only so for blocks that no earlier change had left in doubt.
- A damaged save is refused with the right error, and a flipped bit in one tile (see below) or in one copy of the tiles' counts spares the rest.
- Checkpoints are small, and so is a sparse file's tree, in any order of writes.

## Where things are
Each block has a CRC-64, and each node has the XXH64 of up to 16 children. The levels lie one after another in a single array. Where a file is mostly zeros, *tiles* leave out the sums that are those of zeros.

| Place | What's there |
|-|-|
| sumtree.stet and the files beside it | These have the public calls, each with its claims. saving.stet describes the saved format. |
| meaning.stet, laws.stet, proved.stet | These have the words that the claims use, and the rules that follow from the claims. |
| core/ | It has the array of sums, the tiles and the journal's records, and knows nothing of files. |
| lemmas/, core/proofs/ | These have the lemmas. proofs/ only has what the prover saved from its slow searches. |
| tests/ | It has the Stet tests of the public calls, on simulated files. Those of core/ and demo/ are in those folders. |
| test/ | It has shell scripts, which run built programs from bench/ and demo/ on real files. |
| slow/ | It has the scripts that take too long to run on every change. |

To check a change, run `stet prove --thorough`, and then `stet test --thorough --scripts`. Also run slow/sparse.sh after a change to the tiles, slow/user.sh after a change to a generic function, and slow/readme.sh after a change to the first program above. NOTES.md has the rules that must always hold, and the finer ones that this page leaves out.
