# Notes

## Open questions
None.

## Rules that must always hold
1. After a refresh, the root is that of a tree built from scratch, whatever was written, appended or cut off. If every change had its notice and nothing rotted, that also holds after a replay and a recovery, wherever the crash came.
2. A read gives back the bytes that were written, or else gives none, and says which block or tree node disagreed. What a recovery took from a block in doubt counts as written.
3. A read touches only its own blocks and their paths to the root. If none of those is damaged it gives its bytes, whatever is damaged elsewhere.
4. No write, append, truncation or refresh makes damaged bytes pass as good, and one that's refused for damage doesn't do so even after reopening. Nor does a replay or a recovery, outside the blocks in doubt.
5. A comparison lists exactly the blocks that differ or else fails, even if a tree is damaged. It never descends into subtrees whose sums match.
6. A tree that any earlier version saved still loads.
7. A change that fails costs no bytes outside its range and leaves none past the end, if the file lets it clean up.
8. Replaying an intact journal gives exactly the tree of its last checkpoint. However it's cut or damaged, it gives exactly one of its checkpoints, or the tree that it began with.
9. Reopening, or curing a damaged node, never silently leaves out bytes that the file holds. After a crash alone, reopening succeeds by itself.
10. Only one opener has a journaled image at a time. A second fails at once as in use, and changes nothing.
11. The tree of a file that's written sparsely stays small, whatever the order of the writes.

## Other rules
### Reading and comparing
- Reading or verifying a range that isn't wholly inside the file fails with `OutOfRange`, so a read is never cut short. An empty read or write checks nothing but its offset.
- Between a write and the next refresh, a read checks its blocks, and each node on their paths that isn't waiting for the refresh.
- If a range has several faults, nodes are reported before blocks. A read may fetch its blocks from the file before it finds a damaged node.
- A comparison fails if the block sizes differ, or if it meets a damaged node, and then says in which tree. It meets the nodes that it descends from, and those of the taller tree that are above the shorter one's top.

### Changing the file
- `truncate` fails with `OutOfRange` if it would grow the file, and `append_zeros` does if it would pass 2^56 bytes. An `append` has no such failure, so it panics before it touches the file.
- A write past the end costs about what appending the zeros and then the data would. It's refused if a node on the old last block's path is damaged. If it fails, the gap isn't added either.
- The tree's size is the file's size. Bytes past it are ignored by reads and by the root, unless a recovery takes them in. `truncate` and `append_zeros` cut them off. So does a write or an append that fails while it's growing the file, if the file allows.
- If a write or a truncation fails, the blocks that it wholly covers may read as damaged until it's repeated. Those that it partly covers are put back. If that fails too, they read as damaged until they're wholly written from a good copy.
- The block size has no limit. A read, a partial write and its notice, a write past the end, `append_zeros` and `recover_appended` hold up to a whole block in memory.

### Saving and loading
- The saved bytes depend only on the file's contents and the block size. They leave out the sums of zeros if that at least halves their size. That format is "sumtree2", which versions from before it refuse with `not_a_tree`.
- Loading checks only the footer, the size and the top sum. Damage to other sums is found by the calls that use them.
- "sumtree2" has two copies of its tiles' counts. A load trusts the first that adds up, and fails with `wrong_size` if neither does. If damage changes two counts and keeps their total, the tiles between them read as damaged.

### The journal
- A notice takes 40 bytes. It names no tree, so it follows from any. An empty one puts no block in doubt. Any other that starts past the end of the tree that gives it also covers the gap from that end.
- `notice_of_write` and `notice_of_truncation` fail just as their change would be refused. `notice` checks only that a file could have its range.
- A checkpoint has what changed since the tree was made or loaded, or last gave or applied one. Saving doesn't move that point. Without a journal, keeping track of the changes adds at most a tenth to time and memory.
- A checkpoint takes at most 96 bytes, plus 16 for each distinct block that was given data or recovered. Making and applying it take time by the changes, of which a rebuild is one.
- A replay reads none of the file. It applies each record wholly or not at all, counts the checkpoints, and stops at the first record that has a fault.
- A checkpoint follows from any tree that has the root that it began with. One with a rebuild mends damaged nodes, but has to end at its own root. If it doesn't, replay names a damaged node above the blocks that it keeps, or says that it doesn't follow if there's none.
- A damaged node stops a checkpoint or a recovery only if it's on their own paths. Those are the paths of the old blocks that a checkpoint sets, or of the tree's blocks in doubt, even any that would be cut off. If either cuts off or adds blocks, the path of the last block that it keeps is one too. Of several damaged paths, a checkpoint blames the first in the file.
- A recovery never writes the file. It takes ranges in any order, and they may overlap. A refresh is due after one that took a block or changed the size, even if it lists nothing.
- If a range in doubt contains or adjoins the tree's end, the size becomes the file's real length, or the nearest within that range. A block that's missing or incomplete at that size keeps its old sum. This goes by bytes, so a range that starts after a last block that isn't full does neither, and isn't read.
- `recover_appended` is refused if a node on the last block's path is damaged. If the file fails, it may have taken some of the bytes, and can be repeated.
- The demo's lock lasts until the image is dropped, or its process ends.
