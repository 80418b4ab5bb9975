// The tree on an io.File, with a simulated disk.

import io
import sumtree { Damage, Tree }
import system { FakeDisk }
import ../core/plain
import ./samples { noise }

with Fs, Disk, FileInfo, FileControl = FakeDisk.new()

test "a write that fills the disk loses nothing, and works once there's space" {
  io.save("data", noise(100))
  var file = io.open_to_write("data"), tree = Tree.build(file, 16)
  Disk.free_bytes = 10
  expect tree.write(edit file, 98, noise(50)) fails io.Error { reason: :full, .. }
  expect tree.read(file, 0, 100) == noise(100)

  Disk.free_bytes = 1000
  tree.write(edit file, 98, noise(50))
  expect io.read("data") == noise(100)[..98] + noise(50)
  expect tree.refresh() == plain.root(io.read("data"), 16)
}

test "a write that fills the disk loses nothing in a block that starts with a hole" {
  var file = io.open_to_write("data"), tree = Tree.new(65_536)
  tree.append_zeros(edit file, 65_536)
  tree.write(edit file, 65_000, "precious")
  Disk.free_bytes = 4096
  expect tree.write(edit file, 32_768, noise(8192)) fails io.Error { reason: :full, .. }
  expect tree.read(file, 65_000, 8) == "precious".bytes

  Disk.free_bytes = 100_000
  tree.write(edit file, 32_768, noise(8192))
  expect tree.refresh() == plain.root(io.read("data"), 65_536)
}

test "after an append fills the disk, the root is still that of a tree built from scratch" {
  io.save("data", noise(100))
  var file = io.open_to_write("data"), tree = Tree.build(file, 16)
  Disk.free_bytes = 10
  expect tree.append(edit file, noise(50)) fails io.Error { reason: :full, .. }
  tree.append(edit file, "ab")
  expect tree.refresh() == Tree.build(file, 16).root()
  expect io.read("data") == concat([noise(100), "ab"])
}

test "whatever the disk fails at, the tree has just the changes that succeeded" {
  var expected = noise(100)
  io.save("data", expected)
  var file = io.open_to_write("data"), tree = Tree.build(file, 16)
  data = noise(40, seed: 2)
  simulate(() => {
    {
      tree.write(edit file, 10, data)
      expected[10..50].copy_from(data)
      tree.append(edit file, data)
      expected.extend(data)
      tree.append_zeros(edit file, 30)
      expected.grow_by(30, 0)
      tree.truncate(edit file, 150)
      expected.truncate(150)
      tree.write(edit file, 200, data)
      expected.grow_to(200, 0)
      expected.extend(data)
    } catch io.Error(_) {}
  })

  expect tree.refresh() == plain.root(expected, 16)
  on_disk = io.read("data")
  for block, bytes in expected.chunks(16).list() {
    at = 16 * block
    if on_disk.slice(at, at + bytes.size) == bytes {
      expect tree.read(file, at, bytes.size) == bytes
    } else {
      expect tree.read(file, at, bytes.size) fails Damage.block(block)
    }
  }
}
