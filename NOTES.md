# Notes

## Open questions
- SPEC.md speaks of blocks that differ "by accident". We took that to mean that there's no attacker, so the sums are 64 bits and not cryptographic.
- SPEC.md doesn't say what a read does between a write and the next refresh. It's allowed: its blocks are checked, and so is each node on its path that isn't waiting for the refresh.
- SPEC.md asks for a sum for each block, packed in one flat array. We took that to allow leaving the sums of a long run of zeros out of the array, since they're all alike. Those blocks are still read and checked like any others.
- Should `append` fail with `OutOfRange` past 2^56 bytes, as `write` does? It panics. Failing would be kinder, but callers that list or match its failures would have to change.
- Should the block size have a limit? Any size is accepted, but a read, a partial write and `append_zeros` hold up to a whole block in memory, so with blocks of 2^50 bytes they end the program. A limit would refuse trees that load today.
- If a change fails, and putting its edge blocks back fails too, those blocks read as damaged until they're wholly written from a good copy. Is that enough? The alternative is for the tree to keep their old bytes until the change is repeated.
- A load trusts the first copy of a saved tree's counts if it adds up. If damage changes two counts and keeps their total, the tiles between them read as damaged, though the second copy is right. Should a load check the tiles to choose a copy?

## Rules that must always hold
1. After a refresh, the root is that of a tree built from scratch, whatever was written, appended or cut off.
2. A read gives back the bytes that were written, or no bytes at all. If nothing is damaged, it gives them.
3. A read that fails its check says whether a block or a tree node disagreed, and which one.
4. A read touches only its own blocks and their paths to the root, so damage elsewhere doesn't stop it.
5. No write, append, truncation or refresh makes damaged bytes pass as good.
6. A comparison lists exactly the blocks that differ or else fails, even if a tree is damaged. It never descends into subtrees whose sums match.
7. A tree that any earlier version saved still loads.
8. A change that fails costs no bytes outside its range and leaves none past the end, if the file lets it clean up.

## Other rules
- A range that isn't wholly inside the file fails with `OutOfRange`. A read is never cut short, and `truncate` never grows a file.
- A file has at most 2^56 bytes. A `write` or `append_zeros` that would pass that fails with `OutOfRange`. An `append` panics before it touches the file, since it has no such failure.
- An empty read or write checks nothing but its offset.
- If a range has several faults, nodes are reported before blocks, the lowest level first, and then the first in the file.
- The tree's size is the file's size. Bytes past it, such as those that were appended just before a crash, are ignored by reads and by the root. `truncate` and `append_zeros` cut them off. So does a write or an append that fails while it's growing the file, if the file allows.
- An append doesn't read the last block. If that was damaged it stays so, along with the bytes that were added to it.
- If a write or a truncation fails, the blocks that it only partly covers are put back as they were, if the file allows. Those that it wholly covers may read as damaged until it's repeated.
- Loading checks only the footer, the size and the top sum. Damage to other sums is found by the calls that use them.
- The saved bytes depend only on the file's contents and the block size. The tree of a file that's mostly zeros is saved as "sumtree2", which versions from before that format refuse with `not_a_tree`. It has two copies of its tiles' counts, and is refused with `wrong_size` if neither adds up.
- A read may read its blocks from the file even if a node on their path turns out to be damaged. It still reports the node, and returns no data.
- A comparison fails if the block sizes differ, or if it meets a damaged node, and then says in which tree. It meets the nodes that it descends from, and those of the taller tree that are above the shorter one's top.
- The package never syncs a file.
