import sumtree { BlockRange, Damage, Memory, Node, Tree }
import ../core/plain
import ./fakes { Bottomless, Fenced, Trespass }
import ./samples { alphabet, blocks, noise, noisy_file, with_damaged_sum }

test "recovery takes the blocks in doubt, and still finds rot in the others" {
  var (tree, file) = alphabet()
  var journal = tree.notice(5, 1) + tree.notice(8, 8) + tree.notice(26, 10)
  file.write_at(5, "X")
  file.write_at(26, "123")
  file.bytes[20] ^= 1

  in_doubt = tree.replay(journal).in_doubt
  expect in_doubt == [blocks(1, 3), blocks(6, 8)]
  expect tree.recover(file, in_doubt) == [blocks(1, 1), blocks(6, 7)] and tree.size == 29
  expect tree.read(file, 4, 4) == "eXgh".bytes and tree.read(file, 24, 5) == "yz123".bytes
  expect tree.read(file, 20, 1) fails Damage.block(5)

  tree.refresh()
  journal += tree.checkpoint()
  var again = alphabet().0
  expect again.replay(journal).in_doubt == [] and again.to_bytes() == tree.to_bytes()
}

// Returns the alphabet's tree after a notice and a recovery, and what the recovery listed.
fn recovered(file: Memory, at: Size, size: Size) -> (Tree, List<BlockRange>) {
  var tree = alphabet().0
  replay = tree.replay(tree.notice(at, size))
  changed = tree.recover(file, replay.in_doubt)
  (tree, changed)
}

test "the size grows only as far as the range in doubt" {
  file = Memory { bytes: "abcdefghijklmnopqrstuvwxyz123".bytes }
  (tree, changed) = recovered(file, 26, 1)
  expect changed == [blocks(6, 6)] and tree.size == 28 and tree.read(file, 24, 4) == "yz12".bytes
}

test "a range that starts past the tree's end changes nothing" {
  var tree = alphabet().0
  changed = tree.recover(noisy_file(40), [each(blocks(7, 8), blocks(8, 9))])
  expect changed == [] and tree.to_bytes() == alphabet().0.to_bytes()
}

test "a notice past the end is enough to recover its write, however far the file had grown" {
  whole = concat([alphabet().1.bytes, [u8(0); 7], "XYZ"])
  file = Memory { bytes: whole[..each(26..=36)] }
  var tree = recovered(file, 33, 3).0
  expect tree.refresh() == plain.root(file.bytes, 4)
}

test "the size shrinks only within a range in doubt that reaches the tree's end" {
  file = Memory { bytes: "abcdefghij".bytes }
  var (tree, changed) = recovered(file, 10, 16)
  expect changed == [blocks(2, 6)] and tree.size == 10 and tree.read(file, 0, 10) == file.bytes

  (tree, changed) = recovered(file, 20, 6)
  expect changed == [blocks(5, 6)] and tree.size == 20
  expect tree.read(file, 8, 1) fails Damage.block(2)

  (tree, changed) = recovered(file, 12, 4)
  expect changed == [] and tree.size == 26
  expect tree.read(file, 12, 1) fails Damage.block(3)
}

test "a block that's incomplete keeps its old sum" {
  (tree, changed) = recovered(Memory { bytes: "abcdXfghij".bytes }, 4, 8)
  expect changed == [blocks(1, 1)] and tree.read(alphabet().1, 8, 4) == "ijkl".bytes
}

test "a refresh is due even if the blocks were as they had been" {
  (tree, changed) = recovered(alphabet().1, 0, 40)
  expect changed == [] and tree.needs_refresh()
}

test "recovery reads only the blocks in doubt, and leaves the tree as it was if the file fails" {
  var tree = alphabet().0
  file = Fenced { file: noisy_file(40), start: 4, end: 12 }
  expect tree.recover(file, [blocks(1, 2), blocks(6, 7)]) fails Trespass {}
  expect tree.to_bytes() == alphabet().0.to_bytes()
  expect tree.recover(file, [blocks(1, 2)]) == [blocks(1, 2)]
  expect tree.recover(Fenced { ..file, start: 24, end: 32 }, [blocks(6, 7)]) == [blocks(6, 7)]
}

test "only a damaged node on its own paths stops a recovery" {
  damaged = with_damaged_sum(Tree.build(noisy_file(300), 1), 287)
  node = Node { level: 1, index: 17 }
  var tree = copy damaged
  expect tree.recover(noisy_file(300), [blocks(0, 0), blocks(200, 272)]) fails Damage.node(node)

  // A cut marks the path of the last block that's kept, which isn't in doubt.
  expect tree.recover(noisy_file(288), [blocks(0, 0), blocks(288, 299)]) fails Damage.node(node)
  expect tree.to_bytes() == damaged.to_bytes()

  expect tree.recover(noisy_file(289), [blocks(288, 299)]) == [blocks(289, 299)]
  tree.refresh()
  expect tree.read(noisy_file(289), 287, 1) fails Damage.node(node)
}

test "recovery doesn't add blocks beside a damaged one" {
  var tree = with_damaged_sum(Tree.build(noisy_file(300), 1), 299)
  expect tree.recover(noisy_file(300), [blocks(300, 310)]) == []
  expect tree.recover(noisy_file(301), [blocks(300, 310)]) fails Damage.node(Node {
    level: 1,
    index: 18,
  })
}

test "ranges may be in any order and of any length, and so may blocks" {
  block_size = each(3000, 300_000, 1 << 50, (1 << 56) - 1, 1 << 56)
  var tree = Tree.build(noisy_file(10), block_size)
  file = Memory { bytes: noise(700_000, seed: 2) }
  tree.recover(file, [blocks(1 << 56, 1 << 56), blocks(2, 1 << 56), blocks(0, 1), blocks(1, 5)])
  expect tree.refresh() == Tree.build(file, block_size).root()
}

test "zeros that are recovered take no room in the next checkpoint" {
  var tree = Tree.new(2)
  expect tree.recover(Bottomless {}, [blocks(0, 9999)]) == [blocks(0, 9999)]
  expect tree.refresh() == plain.root(List.filled(20_000, u8(0)), 2)
  expect tree.checkpoint().size <= 256
}

test "the bytes past the end are taken as if appended, whatever has become of the others" {
  (size, real_size, block_size) = (each(0, 1, 7, 8), each(0, 5, 7, 8, 9, 12, 70), each(1, 4, 100))
  good = noise(70)
  var file = Memory { bytes: good[..real_size] }
  if each(false, true) {
    for at in 0..min(size, real_size) { file.bytes[at] ^= 1 }
  }

  var tree = Tree.build(Memory { bytes: good[..size] }, block_size), follower = copy tree
  tree.recover_appended(file)
  expect tree.refresh() == plain.root(good[..max(size, real_size)], block_size)
  expect follower.replay(tree.checkpoint()).fault is none and follower.root() == tree.root()
}

test "no bytes past the end are taken beside a damaged sum" {
  damaged = with_damaged_sum(Tree.build(noisy_file(each(599, 600)), 2), 299)
  var tree = copy damaged
  expect tree.recover_appended(noisy_file(700)) fails Damage.node(Node { level: 1, index: 18 })
  expect tree.to_bytes() == damaged.to_bytes()
}
