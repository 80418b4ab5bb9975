// The rules that span several calls, proved of the real ones. Nothing runs this.

import ./core/block_ranges
import ./sumtree { BlockRange, BlockSize, Contents, Damage, Memory, OutOfRange, Tree }

pub type Step =
  | write(Int, List<u8>)
  | append(List<u8>)
  | append_zeros(Int)
  | truncate(Int)
  | refresh
  | rebuild_nodes
  | save_and_load

// After a refresh, the root equals that of a tree built from scratch.
pub fn refreshes_to_root_from_scratch(
  take bytes: List<u8>,
  block_size: BlockSize,
  steps: [Step],
) -> ProofOnly<Bool> {
  claim result

  var file = Memory { bytes }, tree = Tree.build(file, block_size)
  spec is_lawful = tree.is_lawful()
  for step in steps {
    invariant if is_lawful { tree.block_size == block_size and is_true_to(tree, file) }

    _ = take_step(edit tree, edit file, step)
  }

  spec stale = tree
  root = tree.refresh()
  scratch = Tree.build(file, block_size)
  proof if is_lawful {
    sumtree.stays_sound(stale, tree)
    sumtree.blocks_decide_contents(stale, tree, file.bytes)
    sumtree.contents_decide_root(tree, scratch, file.bytes)
  }

  proof_only(root == scratch.root() or not is_lawful)
}

spec fn is_true_to(tree: Tree, file: Memory) -> Bool {
  tree.is_sound() and tree.describes(file.bytes)
}

// Returns the damage that the step reports. There's none, if the tree is true to the file.
fn take_step(edit tree: Tree, edit file: Memory, step: Step) -> Damage? {
  claim if (old tree).is_lawful() { tree.block_size == old tree.block_size }
  claim if (old tree).is_lawful() and is_true_to(old tree, old file) {
    result is none and is_true_to(tree, file)
  }

  spec contents = Contents { bytes: file.bytes }
  spec was_true = tree.is_lawful() and is_true_to(tree, file)
  proof if was_true { sumtree.finds_no_fault(tree, contents.bytes) }
  {
    match step {
      :write(at, data) => tree.write(edit file, at, data)
      :append(data) => tree.append(edit file, data)
      :append_zeros(count) => tree.append_zeros(edit file, count)
      :truncate(size) => tree.truncate(edit file, size)
      :refresh => { tree.refresh() }
      :rebuild_nodes => { tree.rebuild_nodes() }
      :save_and_load => if reloaded(tree) is some(loaded) { tree = loaded }
    }
  } catch failure {
    return match failure {
      Damage(damage) => damage
      OutOfRange(_) => none
    }
  }

  proof if was_true {
    if tree.has_damage_of(old tree) { sumtree.stays_sound(old tree, tree) }
    if tree.has_blocks_of(old tree) {
      sumtree.blocks_decide_contents(old tree, tree, contents.bytes)
    }
  }

  none
}

// A tree that's saved loads as it was, and any damage to its nodes is still there to be found.
pub fn reloaded(tree: Tree) -> Tree? {
  claim if tree.is_lawful() and not tree.needs_refresh() {
    result is some(loaded) and loaded.is_copy_of(tree)
  }

  claim if tree.needs_refresh() { result is none }

  Tree.from_bytes(tree.to_bytes()) catch _ { none }
}

// Once a change has been given its notice, it isn't refused.
pub fn is_refused_after_notice(edit tree: Tree, edit file: Memory, step: Step) -> Bool {
  claim if (old tree).is_lawful() { not result }

  _ = match step {
    :write(at, data) => tree.notice_of_write(file, at, data.size)
    :append(data) => tree.notice_of_write(file, tree.size, data.size)
    :append_zeros(count) => tree.notice_of_write(file, tree.size, count)
    :truncate(size) => tree.notice_of_truncation(file, size)
    else => return false
  } catch _ {
    return false
  }

  match step {
    :write(at, data) => tree.write(edit file, at, data)
    :append(data) => tree.append(edit file, data)
    :append_zeros(count) => tree.append_zeros(edit file, count)
    :truncate(size) => tree.truncate(edit file, size)
    else => {}
  } catch _ {
    return true
  }

  false
}

// If a file has changed only in the blocks in doubt, recovery and a refresh give the root of a tree
// built from scratch.
pub fn recovers_to_root_from_scratch(
  edit tree: Tree,
  was: Memory,
  file: Memory,
  in_doubt: [BlockRange],
) -> Bool {
  spec was_noticed = (old tree).is_lawful()
    and is_true_to(old tree, was)
    and (old tree).differs_only_in(in_doubt, file.bytes, was.bytes)
  claim if was_noticed { succeeds and result }

  proof if was_noticed { sumtree.finds_no_fault(tree, was.bytes) }
  tree.recover(file, in_doubt)
  spec stale = tree
  root = tree.refresh()
  scratch = Tree.build(file, tree.block_size)
  proof if was_noticed {
    sumtree.recovery_catches_up(
      old tree,
      stale,
      was.bytes,
      file.bytes,
      block_ranges.merged(in_doubt),
    )
    sumtree.stays_sound(old tree, stale)
    sumtree.blocks_decide_contents(stale, tree, file.bytes)
    sumtree.contents_decide_root(tree, scratch, file.bytes)
  }

  root == scratch.root()
}
