# Notes

## Open questions
None.

## Rules that must always hold
1. After a refresh, the root is that of a tree built from scratch, whatever was written, appended or cut off. If every change had its notice and nothing rotted, that also holds after a replay and a recovery, wherever the crash came.
2. A read gives back the bytes that were written, or else gives none, and says which block or tree node disagreed. What a recovery took from a block in doubt counts as written.
3. A read touches only its own blocks and their paths to the root. If none of those is damaged it gives its bytes, whatever is damaged elsewhere.
4. No write, append, truncation or refresh makes damaged bytes pass as good, and one that's refused for damage doesn't do so even after reopening. Nor does a replay or a recovery, outside the blocks in doubt.
5. A comparison lists exactly the blocks that differ or else fails, even if a tree is damaged. It never descends into subtrees whose sums match.
6. A tree that any earlier version saved still loads.
7. A change that fails costs no bytes outside its range and leaves none past the end, if the file lets it clean up.
8. Replaying an intact journal gives exactly the tree of its last checkpoint. However it's cut or damaged, it gives exactly one of its checkpoints, or the tree that it began with.
9. Reopening, or curing a damaged node, never silently leaves out bytes that the file holds. After a crash alone, reopening succeeds by itself.
10. Only one opener has a journaled image at a time. A second fails at once as in use, and changes nothing.
11. The tree of a file that's written sparsely stays small, whatever the order of the writes.

## Other rules
- There's no attacker, so the sums are 64 bits and not cryptographic. That goes for a journal's records too.
- A read is allowed between a write and the next refresh. Its blocks are checked, and so is each node on its path that isn't waiting for the refresh.
- The sums of blocks of zeros may be left out of the array. Those blocks are still read and checked like any others.
- The block size has no limit. A read, a partial write and its notice, a write past the end, `append_zeros` and `recover_appended` hold up to a whole block in memory, so with blocks of 2^50 bytes they end the program.
- If a change fails, and putting its edge blocks back fails too, those blocks read as damaged until they're wholly written from a good copy.
- A load trusts the first copy of a saved tree's counts if it adds up. If damage changes two counts and keeps their total, the tiles between them read as damaged.
- A refresh doesn't guard against sums that decay in memory.
- A write of one byte or more may start past the end. It gives the file and the tree that appending zeros up to its offset, and then its data, would give, at about that cost. It reads none of the file, and is refused if a node on the old last block's path is damaged. If it fails, the gap isn't added either.
- A write is out of range only if its offset is negative, or it would end past 2^56 bytes. That goes for an empty one too.
- Reading or verifying a range that isn't wholly inside the file fails with `OutOfRange`. A read is never cut short, and `truncate` never grows a file.
- A file has at most 2^56 bytes. A `write` or `append_zeros` that would pass that fails with `OutOfRange`. An `append` panics before it touches the file, since it has no such failure.
- An empty read or write checks nothing but its offset. An empty write past the end doesn't grow the file.
- If a range has several faults, nodes are reported before blocks, the lowest level first, and then the first in the file.
- The tree's size is the file's size. Bytes past it, such as those that were appended just before a crash, are ignored by reads and by the root, unless a recovery takes them in. Reopening with a journal fails if any are left. `truncate`, `append_zeros` and a write that leaves a gap cut them off. So does a write or an append that fails while it's growing the file, if the file allows.
- An append doesn't read the last block. If that was damaged it stays so, along with the bytes that were added to it.
- If a write or a truncation fails, the blocks that it only partly covers are put back as they were, if the file allows. Those that it wholly covers may read as damaged until it's repeated.
- Loading checks only the footer, the size and the top sum. Damage to other sums is found by the calls that use them.
- The saved bytes depend only on the file's contents and the block size. The tree of a file that's mostly zeros is saved as "sumtree2", which versions from before that format refuse with `not_a_tree`. It has two copies of its tiles' counts, and is refused with `wrong_size` if neither adds up.
- A read may read its blocks from the file even if a node on their path turns out to be damaged. It still reports the node, and returns no data.
- A comparison fails if the block sizes differ, or if it meets a damaged node, and then says in which tree. It meets the nodes that it descends from, and those of the taller tree that are above the shorter one's top.
- The package never syncs or locks a file. The lock that reopening takes keeps out only those who ask for it too.
- A checkpoint takes at most 256 bytes, plus 32 for each distinct block that was given data or recovered. Making and applying it take time by the changes, of which a rebuild is one.
- Without a journal, keeping track of the changes adds at most a tenth to time and memory.
- A checkpoint follows from any tree that has the root that it began with. One with a rebuild mends damaged nodes, but has to end at its own root. If it doesn't, replay names a damaged node above the blocks that it keeps, or says that it doesn't follow if there's none.
- A checkpoint's own paths are those of the old blocks that it sets, and that of the last block that it keeps, if it cuts off or adds any. Of several damaged paths, the first in the file is blamed.
- A notice names no tree, so it follows from any. An empty one puts no block in doubt. Any other that starts past the end of the tree that gives it also covers the gap from that end.
- Whether a range in doubt contains or adjoins the tree's end goes by bytes. One that starts after a last block that isn't full does neither, and isn't read.
- A recovery's paths are those of the tree's blocks in doubt, even any that it would cut off, and that of the last block that it keeps, if it cuts off or adds any.
- A recovery takes ranges in any order, and they may overlap. A refresh is due after one that took a block or changed the size, even if it lists nothing.
- `recover_appended` is refused if a node on the last block's path is damaged. If the file fails, it may have taken some of the bytes, and can be repeated.
