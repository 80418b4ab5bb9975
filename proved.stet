// The spec's first rule, proved of the real calls in any order. Nothing runs this.

import ./sumtree { BlockSize, Contents, Damage, Memory, OutOfRange, Tree }

pub type Step =
  | write(Int, List<u8>)
  | append(List<u8>)
  | append_zeros(Int)
  | truncate(Int)
  | refresh
  | rebuild_nodes

// After a refresh, the root equals that of a tree built from scratch.
pub fn refreshes_to_root_from_scratch(
  take bytes: List<u8>,
  block_size: BlockSize,
  steps: [Step],
) -> ProofOnly<Bool> {
  claim result

  var file = Memory { bytes }, tree = Tree.build(file, block_size)
  for step in steps {
    invariant tree.block_size == block_size and (is_true_to(tree, file) or not tree.is_lawful())

    _ = take_step(edit tree, edit file, step)
  }

  spec stale = tree
  root = tree.refresh()
  scratch = Tree.build(file, block_size)
  proof if tree.is_lawful() {
    sumtree.stays_sound(stale, tree)
    sumtree.blocks_decide_contents(stale, tree, file.bytes)
    sumtree.contents_decide_root(tree, scratch, file.bytes)
  }

  proof_only(root == scratch.root() or not tree.is_lawful())
}

spec fn is_true_to(tree: Tree, file: Memory) -> Bool {
  tree.is_sound() and tree.describes(file.bytes)
}

// Returns the damage that the step reports. There's none, if the tree is true to the file.
fn take_step(edit tree: Tree, edit file: Memory, step: Step) -> Damage? {
  claim tree.block_size == old tree.block_size
  claim if tree.is_lawful() and is_true_to(old tree, old file) {
    result is none and is_true_to(tree, file)
  }

  spec contents = Contents { bytes: file.bytes }
  spec was_true = tree.is_lawful() and is_true_to(tree, file)
  proof if was_true { sumtree.finds_no_fault(tree, contents.bytes) }
  {
    match step {
      :write(at, data) => tree.write(edit file, at, data)
      :append(data) => tree.append(edit file, data)
      :append_zeros(count) => tree.append_zeros(edit file, count)
      :truncate(size) => tree.truncate(edit file, size)
      :refresh => { tree.refresh() }
      :rebuild_nodes => { tree.rebuild_nodes() }
    }
  } catch failure {
    return match failure {
      Damage(damage) => damage
      OutOfRange(_) => none
    }
  }

  proof if was_true {
    if step is not :rebuild_nodes { sumtree.stays_sound(old tree, tree) }
    if step is :refresh | :rebuild_nodes {
      sumtree.blocks_decide_contents(old tree, tree, contents.bytes)
    }
  }

  none
}
