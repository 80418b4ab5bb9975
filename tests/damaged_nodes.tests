// The sample has 300 blocks, so its array has 300 sums on level 0, and then 19, 2 and 1.

import sumtree { Damage, Node, Source, Tree }
import ../core/plain
import ./samples { noisy_file, with_damaged_sum }

// Returns the lowest node that disagrees with its children when this word is damaged.
fn blamed_for(word: Size) -> Node {
  if word < 300 { return Node { level: 1, index: word / 16 } }
  if word < 319 { return Node { level: 1, index: word - 300 } }
  Node { level: 2, index: word - 319 }
}

fn covers(node: Node, block: Size) -> Bool { block / 16.pow(node.level) == node.index }

test "a damaged sum is blamed on a node, and fails just the reads whose paths use it" {
  file = noisy_file(600)
  good = Tree.build(file, 2)
  for word in 0..321 {
    tree = with_damaged_sum(good, word)
    node = blamed_for(word)
    parent = Node { level: node.level + 1, index: node.index / 16 }
    expect tree.verify(file, 0, 600) fails Damage.node(node)
    for block in 0..300 by 13 {
      if covers(node, block) {
        expect tree.read(file, 2 * block, 2) fails Damage.node(node)
      } else if word >= 300 and covers(parent, block) {
        expect tree.read(file, 2 * block, 2) fails Damage.node(parent)
      } else {
        expect tree.read(file, 2 * block, 2) == file.bytes.chunk(block, 2)
      }
    }
  }
}

// A file that can't be read.
data Unreadable {}

Unreadable is Source {
  fn read_at(self, _at: Size, edit _into: [u8]) -> Size fails Unreadable { fail Unreadable {} }
}

test "a damaged node is reported before a damaged block, or a file that fails" {
  var file = noisy_file(600)
  tree = with_damaged_sum(Tree.build(file, 2), 20)
  file.bytes[0] ^= 1
  expect tree.read(file, 0, 600) fails Damage.node(blamed_for(20))
  expect tree.read(Unreadable {}, 0, 600) fails Damage.node(blamed_for(20))
  expect tree.read(Unreadable {}, 0, 2) fails Unreadable {}
}

test "no change is made below a node that disagrees" {
  var file = noisy_file(600), tree = with_damaged_sum(Tree.build(file, 2), 290)
  node = blamed_for(290)
  expect tree.write(edit file, 596, "ab") fails Damage.node(node)
  expect tree.append(edit file, "ab") fails Damage.node(node)
  expect tree.append_zeros(edit file, 2) fails Damage.node(node)
  expect tree.truncate(edit file, 598) fails Damage.node(node)
  expect file == noisy_file(600)
}

test "a change checks its path while other paths wait for a refresh" {
  var file = noisy_file(100), tree = with_damaged_sum(Tree.build(file, 1), 50)
  tree.write(edit file, each(0, 47, 64), "x")
  before = copy file
  node = Node { level: 1, index: 3 }
  expect tree.write(edit file, 51, "x") fails Damage.node(node)

  // One end of each of these may be on the path that's marked.
  expect tree.write(edit file, 47, "xy") fails Damage.node(node)
  expect tree.write(edit file, 63, "xy") fails Damage.node(node)
  expect tree.write(edit file, 47, "eighteen bytes, xy") fails Damage.node(node)
  expect tree.truncate(edit file, 52) fails Damage.node(node)
  expect file == before

  tree.refresh()
  expect tree.read(file, 51, 1) fails Damage.node(node)
}

test "an append checks its path while other paths wait for a refresh" {
  var file = noisy_file(each(599, 600)), tree = with_damaged_sum(Tree.build(file, 2), 290)
  tree.write(edit file, each(0, 574), "ab")
  node = blamed_for(290)
  expect tree.append(edit file, "a") fails Damage.node(node)
  expect tree.append_zeros(edit file, 1) fails Damage.node(node)
  expect tree.write(edit file, 574, [u8(7); 40]) fails Damage.node(node)
}

test "a change elsewhere doesn't hide a damaged node, before or after the refresh" {
  word = each(290, 318)
  node = blamed_for(word)
  var file = noisy_file(600), tree = with_damaged_sum(Tree.build(file, 2), word)
  tree.write(edit file, 0, "ab")
  expect tree.read(file, 598, 2) fails Damage.node(node)
  expect tree.refresh() == plain.root(file.bytes, 2)
  expect tree.read(file, 598, 2) fails Damage.node(node)
}

test "rebuilding the nodes mends them, and still finds a damaged block" {
  var file = noisy_file(600), tree = with_damaged_sum(Tree.build(file, 2), each(300..321))
  expect tree.rebuild_nodes() == plain.root(file.bytes, 2)
  file.bytes[599] ^= 1
  expect tree.verify(file, 0, 600) fails Damage.block(299)
}

test "after a rebuild, a damaged block sum costs only that block, until it's written again" {
  var file = noisy_file(600), tree = with_damaged_sum(Tree.build(file, 2), 5)
  tree.rebuild_nodes()
  expect tree.verify(file, 0, 600) fails Damage.block(5)
  tree.write(edit file, 10, "ab")
  expect tree.refresh() == plain.root(file.bytes, 2)
}
