// Runs generated changes on a sparse file that fails, and repeats each one that does.

import sumtree { Damage, Tree }
import ../core/plain
import ./fakes { Amount, Disk, Failed, Fault }
import ./samples { noise }

type SmallBlock = Int where 1 <= it <= 12

type Change =
  | write(u8, Amount)
  | write_past_end(Amount, Amount)
  | append(Amount)
  | append_zeros(Amount)
  | truncate(u8)

data World { tree: Tree, disk: Disk = Disk {}, expected: List<u8> = [] }

// Returns the range of the old bytes that a change replaces or cuts off.
fn World.range_of(self, change: Change) -> (Size, Size) {
  size = @expected.size
  match change {
    :write(place, count) => (place % (size + 1), min(place % (size + 1) + count, size))
    :truncate(place) => (place % (size + 1), size)
    :write_past_end(_, _) | :append(_) | :append_zeros(_) => (size, size)
  }
}

fn World.apply(edit self, change: Change, seed: Int) {
  (start, end) = @range_of(change)
  data = match change {
    :write(_, count) | :append(count) => noise(count, seed)
    :write_past_end(_, 0) => []
    :write_past_end(gap, count) => List.filled(gap, u8(0)) + noise(count, seed)
    :append_zeros(count) => List.filled(count, u8(0))
    :truncate(_) => []
  }

  match change {
    :write(_, _) => @tree.write(edit @disk, start, data)
    :write_past_end(gap, count) => @tree.write(edit @disk, start + gap, noise(count, seed))
    :append(_) => @tree.append(edit @disk, data)
    :append_zeros(count) => @tree.append_zeros(edit @disk, count)
    :truncate(_) => @tree.truncate(edit @disk, start)
  }

  @expected.replace_range(start, end, data)
}

fn World.passes_check(self) -> Bool {
  @tree.verify(@disk, 0, @tree.size) catch Damage(_) { return false }
  true
}

test "a change that fails leaves nothing outside its range changed, and can be repeated" (
  block_size: SmallBlock,
  steps: List<(Change, Fault)>,
) {
  var world = World { tree: Tree.new(block_size) }
  world.apply(:append_zeros(40), 0)
  world.apply(:append(10), 0)
  world.tree.refresh()
  for seed, (change, fault) in steps {
    world.disk.fault = fault
    world.apply(change, seed) catch Failed(_) {
      (start, end) = world.range_of(change)
      expect world.tree.read(world.disk, 0, start) == world.expected[..start]
      expect world.tree.read(world.disk, end, world.tree.size - end) == world.expected[end..]

      // A file that passes its check has the tree's root, and none has bytes that aren't checked.
      scratch = Tree.build(world.disk, block_size)
      expect world.passes_check() == (world.tree.root() == scratch.root())
      expect scratch.size <= world.tree.size

      world.disk.fault = none
      world.apply(change, seed)
    }

    expect world.disk.file.bytes == world.expected
    expect world.tree.refresh() == plain.root(world.expected, block_size)
  }
}

test "a write past the end that fails adds no gap to the file or the tree" {
  var world = World { tree: Tree.new(4) }
  world.apply(:append(10), 0)
  root = world.tree.refresh()
  world.disk.fault = each(
    Fault.full(each(0, 2)),
    :torn_write(each(0, 3)),
    :failed_resize(each(0, 1), each(false, true)),
  )
  expect world.tree.write(edit world.disk, 30, "XYZ") fails Failed {}
  expect world.tree.root() == root and world.disk.file.bytes == world.expected
}
