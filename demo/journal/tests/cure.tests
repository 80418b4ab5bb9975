// Reopening with a rebuild, when a node of the saved tree is damaged.

import io
import sumtree { Node, RecordFault, Tree }
import system { FakeDisk }
import ../image { Image, Unaccounted }
import ./helpers { Changes, apply, crash, flip, folded_mib, reopen, stored }

with Fs, Disk, FileInfo, FileControl = FakeDisk.new()

fn cure() { crash(Image.open(".", rebuilds: true)) }

test "the cure for a damaged node keeps the changes that had no checkpoint" {
  var image = folded_mib()
  image.write(0, "hello")
  image.checkpoint()
  image.write(40_960, "X")
  image.write(1 << 20, "end")
  crash(image)
  flip("disk.sums", 2048)
  expect Image.open(".") fails RecordFault.damaged_node(Node { level: 1, index: 0 })

  cure()
  cured = Image.open(".")
  expect cured.size() == 1_048_579 and cured.verify() succeeds
  expect cured.root() == 12545583767091144687
}

test "a cure that can't account for the file changes nothing" {
  var image = folded_mib()
  image.write(0, "hello")
  image.checkpoint()
  image.write(1 << 20, "end")
  crash(image)

  // Either a block's own sum is hit, or a node is and the append's notice is lost too.
  is_block_hit = each(true, false)
  flip("disk.sums", if is_block_hit { 8 } else { 2048 })
  if not is_block_hit { flip("disk.journal", io.read("disk.journal").size - 1) }
  before = stored()
  if is_block_hit {
    expect cure() fails RecordFault.does_not_follow
  } else {
    expect cure() fails Unaccounted { first: 1_048_576, last: 1_048_578 }
  }

  expect stored() == before
  if not is_block_hit {
    expect reopen(Image.open(".", :keep, rebuilds: true)).read(1 << 20, 3) == "end".bytes
  }
}

type CureCall = Int where 0 <= it <= 25

test "whatever came before, and if the power fails, a cure gives all that reopening would have" (
  earlier: Changes,
  latest: Changes,
  is_first_node: Bool,
  power_cut: CureCall?,
) {
  // The changes lie on both sides of the edge between the save's two lower nodes.
  var image = Image.open("."), expected = List.filled(16 * 4096 + 100, u8('a'))
  image.write(0, expected)
  image.fold()
  for change in earlier {
    apply(edit image, change, 'b', edit expected, from: 14 * 4096)
  }

  if not earlier.is_empty() { image.checkpoint() }
  for change in latest {
    apply(edit image, change, 'c', edit expected, from: 14 * 4096)
  }

  // Otherwise the power cut could take these from the file itself.
  io.open_to_write("disk.img").sync()
  crash(image)
  flip("disk.sums", 8 * if is_first_node { 17 } else { 18 })

  if power_cut is some(calls) {
    Disk.power_loss_after = calls
    cure() catch io.Error(_) {}
    Disk.restart(calls)
  }

  cure()
  var cured = Image.open(".")
  expect cured.read(0, cured.size()) == expected
  cured.fold()
  expect io.read("disk.sums") == Tree.build(io.open("disk.img")).to_bytes()
}
