// Times the package on real files, and checks its answers.
//
//     bench FILE_MIB SPARSE_GIB
//
// It writes FILE_MIB of noise to a temporary file, and later extends that by SPARSE_GIB of zeros.
// Times go to the log.

import io
import random
import sumtree { Damage, Tree }
import ./measuring { ensure, timed }

const mib = 1 << 20
const block_size = sumtree.default_block_size
const calls = 20_000

// Overwrites random blocks, and then reads them, finds them by comparing, and damages one.
fn scatter(edit tree: Tree, edit file: io.File, edit rng: random.Rng) {
  var buffer = List<u8>()
  blocks = List.filled_by(calls, _ => Size(rng.below(tree.block_count())))
  data = rng.bytes(block_size)
  before = copy tree

  timed("  {calls} writes", () => {
    for block in blocks { tree.write(edit file, block * block_size, data) }
  })

  _ = timed("  their refresh", () => tree.refresh())
  timed("  {calls} reads", () => {
    for block in blocks {
      tree.read_into(file, block * block_size, block_size, edit buffer)
    }
  })

  ensure(buffer == data, "a read returns what was written")
  timed("  the same reads, unchecked", () => {
    for block in blocks { _ = file.read_at(block * block_size, edit buffer) }
  })

  found = timed("  compare", () => tree.differing_blocks(before))
  ensure(found == Set.of(blocks).keys().sorted(), "a comparison finds the written blocks")

  block = blocks[0]
  file.write_at(block * block_size, [~data[0]])
  var is_found = false
  tree.verify(file, block * block_size, 1) catch Damage.block(damaged) {
    is_found = damaged == block
  }

  ensure(is_found, "damage is found")
  tree.write(edit file, block * block_size, data)
  tree.refresh()
}

// Brings an earlier copy of the tree up to date by a checkpoint.
fn catch_up(edit follower: Tree, edit tree: Tree) {
  checkpoint = timed("  checkpoint", () => tree.checkpoint())
  _ = timed("  replay its {checkpoint.size} bytes", () => follower.replay(checkpoint))
  ensure(follower.root() == tree.root(), "a replay gives the live tree")
}

fn run(path: Path, file_mib: Size, sparse_gib: Size) {
  var file = io.open_to_write(path), tree = Tree.new(), rng = random.new(1)
  var follower = Tree.new()
  noise = rng.bytes(2 * mib)

  Log.line("{file_mib} MiB of noise")
  timed("  append", () => {
    for _ in 0..file_mib { tree.append(edit file, noise[rng.below(mib)..][..mib]) }
  })

  _ = timed("  refresh", () => tree.refresh())
  timed("  verify", () => tree.verify(file, 0, tree.size))
  catch_up(edit follower, edit tree)
  scatter(edit tree, edit file, edit rng)
  catch_up(edit follower, edit tree)

  Log.line("with {sparse_gib} GiB of zeros")
  timed("  append zeros", () => tree.append_zeros(edit file, sparse_gib * 1024 * mib))
  _ = timed("  refresh", () => tree.refresh())
  catch_up(edit follower, edit tree)
  scatter(edit tree, edit file, edit rng)
  catch_up(edit follower, edit tree)
  tree = timed("  to bytes and back", () => Tree.from_bytes(tree.to_bytes()))

  Log.line("cut back to the noise")
  notice = tree.notice(0, tree.size)
  timed("  truncate", () => tree.truncate(edit file, file_mib * mib - 1))
  built = timed("  build", () => Tree.build(file))
  ensure(tree.refresh() == built.root(), "the root is that of a tree built from scratch")
  in_doubt = follower.replay(notice).in_doubt
  _ = timed("  recover all of it", () => follower.recover(file, in_doubt))
  ensure(follower.refresh() == built.root(), "a recovery gives that root too")
}

fn main() -> u8 {
  sizes = Env.args().map(arg => arg.to_int())
  if sizes is [some(file_mib), some(sparse_gib)] and file_mib > 0 and sparse_gib >= 0 {
    io.with_temp_folder(folder => run("{folder}/data", file_mib, sparse_gib))
    return 0
  }

  Log.line("usage: bench FILE_MIB SPARSE_GIB")
  2
}
