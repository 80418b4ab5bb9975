# Reviews

## 2027-01-07, at 8bb50c3

### What was tried
- 31,000 random runs (2.8 million calls) on real files of up to 256 GiB, against a model with its own CRC and XXH64. They mixed every kind of change with torn writes, reopening, folds, rebuilds and comparisons, at 13 block sizes from 1 to 300,001. Every root, read and list was right. The saved bytes were the same after a replay, and on files of up to 40 MiB, after a build.
- Each single flipped bit in a small saved tree and in its journal. No read gave wrong bytes.
- Offsets at the ends of `Int`, a read and a write of 2.3 GB, a file that's cut short while in use, and writes that the file system refuses as too large.
- The same sparse writes in different orders, demo/journal with rot and crashes, and the gaps below.

### Bugs
**1. In demo/journal, a write that's refused for damage makes that damage pass as good.**
- Input: with the demo's `Image`, write "pay 100 to alice" at 0 and take a checkpoint. Change byte 4 of disk.img to "9". `image.write(11, "carol")` is refused with `Damage.block(0)`. Then do as the comment on `Image` says for any call that fails: drop it, and open it again.
- Right: block 0 still reads as damaged. Nothing crashed, no byte was written, and the package had just reported the rot (rule 5, and README.md's "a new sum would hide the damage").
- Seen: the read gives "pay 900 to alice", `verify` passes, and there's no warning. README.md's safe order and reopening do the same, unless a checkpoint comes between them. It warns of rot in a block in doubt, but doesn't say what to do after a refused write.

**2. After rot in the journal, appended data vanishes with no damage reported, and a later write destroys it.**
- Input: in blocks of 4, save the tree of "abcdefgh". Append "ijklmnop" and then "qrstuvwxyz", each with its notice and its checkpoint. Flip the lowest bit of the journal's byte 20, and reopen as README.md shows. Then write 1 byte at 10.
- Right: README.md says that after rot further back in a journal, the blocks that the later records changed "read as damaged". So the caller should learn that bytes 8 to 25 are affected.
- Seen: the only sign is `torn_or_damaged`, which that code ignores as normal. The size is 8, `verify` of the whole file passes, and reading byte 8 is `OutOfRange`. The file still has all 26 letters until the write, which cuts it to 11 bytes.

**3. The tree of a sparse file doesn't stay sparse if it's written in ascending order, with gaps of 16 MiB.**
- Input: begin with an empty real file and blocks of 4,096 bytes. Write 1 byte at each multiple of 16 MiB below 2^40, lowest first, and refresh. That's 65,536 writes, and 256 MiB of disk.
- Right: about 12 MiB of memory, which is what the same writes take highest first. The ticket and README.md say that after writes past the end "a sparse file and its tree stay sparse".
- Seen: 2,197 MiB, as much as for a full TiB. The root is right, and the tree saves to 2.8 MB. `append_zeros` and `append` do the same. With gaps of 31 MiB, the tree stays small.

### For the owner to decide
README.md or NOTES.md allows each of these, but they could hurt a user.
- **A crash after a far write makes reopening take minutes.** In demo/journal, writing "end" at 2^40 took 1 ms. Reopening with no checkpoint since took 265 s, since it reads the whole gap. This is the open question in NOTES.md.
- **A write past the end puts the old last block in doubt, if that isn't full.** Take the 26 letters in blocks of 4, and let byte 24 rot to "!". Write "XYZ" at 33 with its notice: block 6 still reads as damaged. Crash and reopen: it reads "!z" as good, though the write changed neither byte.
- **A write past the tree's end cuts off all that the file has beyond it.** With no journal, save the tree of 4 bytes, write 6 bytes at 20, and crash. Load the save, and write 4 bytes at 8. The file goes from 26 bytes to 12, where an ordinary file would keep the piece at 20.
- **One far offset can end the program, after the file has grown.** In blocks of 4,096, a write at 2^48 takes 187 MiB, and that grows in step with the offset. On a file system that allows it, 3 bytes at 2^56 - 3 ran out of memory (capped at 8 GB) and left a file of 2^56 bytes. So did a write at 2^40 in blocks of 2^50, leaving a TiB. If a guest chooses the offsets, the caller needs a limit of its own.
- **A comparison lists each block of a gap.** After one write at 2^40, comparing with the tree from before gives 268,435,457 blocks, in 2 GiB of memory.

## 2027-01-07, a second review, at c429f28

### What was tried
- 100,000 random runs that damaged a save, in either format, by runs of up to 512 zeroed, random or misplaced bytes. Those that loaded then mixed changes, rot, rebuilds and checkpoints. No read or comparison was wrong, each journal replayed to the live tree's bytes, and mending as README.md says always gave the tree from scratch.
- Saves that four earlier commits wrote, blocks of 2 and 4 GiB on real files, the same sums under valgrind's emulated processor, the time and memory of growing a full tree of 2^28 blocks, and README.md's first example in a new project. Nothing was wrong.
- demo/journal with two openers, with each of its files missing, with its image replaced while in use (the next checkpoint fails, as it should), and with rot in its save.
- Listing every damaged block, one protected file inside another, and a file that holds its own saved tree.

### Bugs
**1. In demo/journal, opening an image that's in use ruins it, and every call succeeds.**
- Input: `a = Image.open(f)`, and `a.write(0, "hello")`. Open the same folder again, as a backup or a checker would, and drop that. Then `a.checkpoint()`, drop `a`, and open the image.
- Right: it reads "hello", or else the second open was refused. Nothing crashed or rotted, and the second opener asked for no change. Neither README.md nor the demo says that only one may have it open.
- Seen: that open and each later one fail with `does_not_follow`.
- It can also lose data silently. Write "hello" and take a checkpoint, and open `b`. Have `a` write " world" at 5 and take a checkpoint, and then call `b.fold()`. The image reopens with 5 bytes, and `verify` passes.

**2. README.md's cure for `damaged_node`, followed as it's written, loses the changes since the last checkpoint.**
- Input: in the demo, write 1 MiB of "a", and fold. Write "hello" at 0, and take a checkpoint. Write "X" at 40,960 and "end" at 2^20, and crash. Flip the lowest bit of byte 2,048 of disk.sums, so that opening fails with `damaged_node`. Then "load it, call `rebuild_nodes` and replay again, and then fold", and reopen.
- Right: the size is 1,048,579 and `verify` passes, since both writes had their notices and the file is intact. That's what a recovery gives at that point, but the cure doesn't mention one.
- Seen: the size is 1,048,576, so "end" is gone with no warning, and block 10 reads as damaged.

**3. Listing a file's damaged blocks takes minutes, where seconds would do.**
- Input: build the tree of 4 GiB of random bytes, in blocks of 4,096, and then zero the file's first GiB. `verify` names only one block, so call `verify(file, at, size - at)` from 0, and after each `Damage.block` again from the next block.
- Right: about 4 s, which is what the same loop takes if it asks for 1 MiB at a time. README.md says that `verify` works "a piece at a time, so the range can be the whole file", and no other call lists damaged blocks.
- Seen: 297 s, for the same 262,144 blocks. With only 64 MiB zeroed, it's 17 s against 0.9 s.

### For the owner to decide
README.md or NOTES.md allows each of these, or doesn't say, but they could hurt a user.
- **One flipped bit in a save can lock a user out of the whole image.** Write 1 MiB and fold, then write at 0 and take a checkpoint. Flip a bit of block 1's saved sum. Opening fails with `damaged_node`, and after a rebuild the journal doesn't follow. README.md says to get a good copy of the save, but a fold keeps none. With no journal, the same flip costs one block.
- **Opening the demo while disk.img is missing cuts the tree for good.** Write 16 bytes and take a checkpoint, append 8 more, and crash. Move disk.img away, open, and move it back. Both opens succeed, and the file of 24 bytes now reads as empty.
- **The demo takes a lost disk.sums for a first run.** Write "pay 100 to alice" and fold, let it rot to "pay 900", and delete disk.sums. It opens with no warning, and the rot reads as good. If the journal has a checkpoint from another root, every open fails instead. A lost disk.journal isn't noticed either, and the appends since the last fold vanish.
- **An append to a damaged last block succeeds, but can't be read back.** After the same rot, append " and bob" and take a checkpoint. Reading those 8 bytes blames block 0, and so does cutting them off again. No earlier backup has the whole block to mend it with.
- **With one tree inside another, damage has the wrong block's number.** Take a `Source` that reads through an outer tree, and so fails with `Damage`. A read of an inner file of 10 blocks failed with the outer tree's `Damage.block(226)`, which a caller can't tell from the inner tree's own.
- **Blocks that end in their own sum all have the same sum.** Append its saved tree to a file of 4,088 letters "a", and do the same for "b". The first file's tree reads the second's "bbbbb" as good, and a comparison leaves out block 0. No other size from 4,080 to 4,091 did that, so it's unlikely by accident.
