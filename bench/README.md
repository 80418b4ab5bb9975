# Measurements
Each program here says at its top how to run it.

## Time
These times are from `bench/image 4096 1024 1000000`, on one core of a Xeon with AVX-512, with the file in the page cache. The mix is a million checked reads and 100,000 writes at random places, a million small appends, 100 truncations, and a refresh after every 1,000 changes. About 85% of the time is spent in the kernel, reading and writing the file. The whole run peaks at 45 MB.

| | 4 GiB file | Grown to a sparse TiB |
|-|-|-|
| Build, or verify it all | 0.7 s | not timed |
| Grow it by zeros | | 2 ms |
| Copy the tree | 3 ms | 6 ms |
| The mix | 5 s | 8 s |
| Find the 200,000 changed blocks by comparing | 6 ms | 40 ms |
| Save the tree to disk, and load it | 17 ms | 30 ms |

bench/main.stet times single calls. A checked read of a random 4 KiB block takes about 0.35 µs more than an unchecked one. On a sparse TiB, the checkpoint of 20,000 writes takes 1 ms to make and 15 ms to replay. An append or a replay that outgrows the array moves its upper levels, which takes 60 ms for a full TiB. A write a TiB past the end takes 2 ms with its refresh (bench/gap).

## Memory
A full TiB takes 2.1 GiB in blocks of 4 KiB, or 137 MiB in blocks of 64 KiB. Growing a large tree reserves up to a sixteenth more.

A TiB of zeros takes about 1 MiB, and each scattered write there adds 50 to 100 bytes. A byte at every 16 MiB of a TiB takes 10 MiB in either order, and one at every 4 MiB takes 24 MiB (bench/sparse).

For its next checkpoint, a tree remembers which of its old blocks were rewritten. That takes about a bit for each block, or 5 bytes for each scattered write among zeros. Replaying a rebuild works on a copy of the tree, so it briefly doubles the memory.
