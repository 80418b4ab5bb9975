// Protects a disk image, changes it, and then finds a flipped byte and mends it from a mirror.

import io
import sumtree { Damage, Tree }

fn main() {
  io.with_temp_folder(folder => {
    io.save("{folder}/disk.img", "0123456789abcdef".repeat(8192))

    // Read the whole file once. After that, every change goes through the tree.
    var disk = io.open_to_write("{folder}/disk.img")
    var tree = Tree.build(disk)
    before = copy tree
    tree.write(edit disk, 50_000, "hello")
    tree.append(edit disk, "the end")
    tree.refresh()
    Console.print("changed blocks: {tree.differing_blocks(before)}")

    // Sync the file before saving its tree, so that the saved tree is never ahead of it.
    disk.sync()
    io.save("{folder}/disk.sums", tree.to_bytes())
    io.copy_file("{folder}/disk.img", "{folder}/mirror.img")

    // A byte goes bad, and a later run finds it.
    disk.write_at(50_000, "j")
    tree = Tree.from_bytes(io.read("{folder}/disk.sums"))
    Console.print("elsewhere: {tree.read(disk, 0, 10).utf8_lossy()}")
    _ = tree.read(disk, 50_000, 5) catch Damage.block(block) {
      Console.print("block {block} is damaged")

      // The same tree checks the mirror's copy.
      at = block * tree.block_size
      good = tree.read(io.open("{folder}/mirror.img"), at, min(tree.block_size, tree.size - at))
      tree.write(edit disk, at, good)
    }

    Console.print("mended: {tree.read(disk, 50_000, 5).utf8_lossy()}")
  })
}
