# Notes

## Open questions
- SPEC.md speaks of blocks that differ "by accident". We took that to mean that there's no attacker, so the sums are 64 bits and not cryptographic.
- SPEC.md doesn't say what a read does between a write and the next refresh. It's allowed: its blocks are checked, and so is each node on its path that isn't waiting for the refresh.

## Rules that must always hold
1. After a refresh, the root is that of a tree built from scratch, whatever was written, appended or cut off.
2. A read gives back the bytes that were written, or no bytes at all. If nothing is damaged, it gives them.
3. A read that fails its check says whether a block or a tree node disagreed, and which one.
4. A read touches only its own blocks and their paths to the root, so damage elsewhere doesn't stop it.
5. No write, append, truncation or refresh makes damaged bytes pass as good.
6. A comparison lists exactly the blocks that differ, and never descends into subtrees whose sums match.
