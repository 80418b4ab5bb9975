// Times a program that guards a disk image, and checks its answers.
//
//     image FILE_MIB SPARSE_GIB READS
//
// It makes an image of FILE_MIB of noise, and works on it. Then it grows the image by zeros to
// SPARSE_GIB, and does the same again. Each mix has READS reads, as many appends, a tenth as many
// writes, and a truncation for every 10,000 reads. Answers go to the output, and times to the log.

import io
import random
import sumtree { Tree }
import ../measuring { ensure, timed }

const mib = 1 << 20
const block_size = sumtree.default_block_size
const changes_per_refresh = 1000

// Returns an offset and a size. Half are whole blocks, and half are unaligned.
fn any_range(edit rng: random.Rng, file_size: Size) -> (Int, Int) {
  if rng.below(2) == 0 {
    return (rng.below(file_size / block_size) * block_size, block_size)
  }

  size = 100 + rng.below(16 * 1024 - 99)
  (rng.below(file_size - size), size)
}

// Returns a sum of the first byte of each read.
fn mix(edit tree: Tree, edit file: io.File, edit rng: random.Rng, reads: Size) -> Int {
  noise = rng.bytes(mib)
  var buffer = List<u8>(), total = 0, changes = 0
  var reads_left = reads, appends_left = reads, writes_left = reads / 10, cuts_left = reads / 10_000
  for left in reverse 1..=reads_left + appends_left + writes_left + cuts_left {
    choice = rng.below(left)
    if choice < reads_left {
      reads_left -= 1
      (at, size) = any_range(edit rng, tree.size)
      tree.read_into(file, at, size, edit buffer)
      total += buffer[0]
      continue
    }

    data = noise[rng.below(mib / 2)..]
    if choice < reads_left + appends_left {
      appends_left -= 1
      tree.append(edit file, data[..150 + rng.below(101)])
    } else if choice < reads_left + appends_left + writes_left {
      writes_left -= 1
      (at, size) = any_range(edit rng, tree.size)
      tree.write(edit file, at, data[..size])
    } else {
      cuts_left -= 1
      tree.truncate(edit file, tree.size - 1 - rng.below(mib))
    }

    changes += 1
    if changes % changes_per_refresh == 0 { tree.refresh() }
  }

  tree.refresh()
  total
}

fn work(
  edit tree: Tree,
  edit file: io.File,
  edit rng: random.Rng,
  reads: Size,
  verifies: Bool,
  saved: Path,
) {
  before = timed("  copy", () => copy tree)
  total = timed("  mix", () => mix(edit tree, edit file, edit rng, reads))
  if verifies { timed("  verify", () => tree.verify(file, 0, tree.size)) }
  changed = timed("  compare", () => tree.differing_blocks(before))
  root = tree.root()
  timed("  save", () => io.save(saved, tree.to_bytes()))
  tree = timed("  load", () => Tree.from_bytes(io.read(saved)))
  ensure(tree.root() == root, "a loaded tree has the root that was saved")

  Console.print("size {tree.size}, root {root.hex(16)}, read {total}")
  Console.print("{changed.size} blocks changed, whose numbers add up to {changed.sum()}")
}

fn make_image(path: Path, file_mib: Size, edit rng: random.Rng) -> io.File {
  file = io.open_to_write(path)
  for index in 0..file_mib { file.write_at(index * mib, rng.bytes(mib)) }
  file.sync()
  file
}

fn run(folder: Path, file_mib: Size, sparse_gib: Size, reads: Size) {
  var rng = random.new(1), file = make_image("{folder}/image", file_mib, edit rng)
  timed("in all", () => {
    var tree = timed("build", () => Tree.build(file))
    work(edit tree, edit file, edit rng, reads, verifies: true, "{folder}/dense.sums")
    _ = timed("grow", () => {
      tree.append_zeros(edit file, sparse_gib * 1024 * mib - tree.size)
      tree.refresh()
    })

    work(edit tree, edit file, edit rng, reads, verifies: false, "{folder}/sparse.sums")
  })
}

fn main() -> u8 {
  sizes = Env.args().map(arg => Size.of(try arg.to_int()))
  if sizes is [some(file_mib), some(sparse_gib), some(reads)] and file_mib > 0 {
    io.with_temp_folder(folder => run(folder, file_mib, sparse_gib, reads))
    return 0
  }

  Log.line("usage: image FILE_MIB SPARSE_GIB READS")
  2
}
