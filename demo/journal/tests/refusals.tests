// Changes that meet a damaged block or node, which must still show afterward.

import io
import sumtree { Damage, Memory, Tree }
import system { FakeDisk }
import ../image { Image }
import ./helpers { Change, Changes, Place, apply, crash, folded_mib, reopen, rot, span }

with Fs, Disk, FileInfo, FileControl = FakeDisk.new()

test "bytes that are added to a damaged last block can't be read until it's wholly written" {
  var image = Image.open(".")
  image.write(0, "pay 100 to alice")
  image.checkpoint()
  rot("disk.img", 4, '9')
  image.write(16, " and bob")
  image.checkpoint()
  image = reopen(image)
  expect image.size() == 24 and image.read(16, 8) fails Damage.block(0)
  expect image.truncate(16) fails Damage.block(0)

  image.write(0, "pay 100 to alice and bob")
  image.checkpoint()
  expect image.verify() succeeds and image.root() == 15103119309639376152
}

test "a block that refused a change still reads as damaged after reopening" {
  var image = Image.open(".")
  image.write(0, "pay 100 to alice")
  if each(true, false) { image.checkpoint() }
  rot("disk.img", 4, '9')
  if each(true, false) {
    expect image.write(11, "carol") fails Damage.block(0)
  } else {
    expect image.truncate(7) fails Damage.block(0)
  }

  image = reopen(image)
  expect image.size() == 16
  expect image.read(0, 16) fails Damage.block(0)
  expect image.verify() fails Damage.block(0)

  image.write(0, "pay 100 to alice")
  expect image.verify() succeeds
}

test "a refused write hides the rot in none of its blocks, and costs no earlier write" {
  var image = folded_mib()
  image.write(40_960, "hello")
  for at in [4, 5000] { rot("disk.img", at, '9') }
  expect image.write(11, List.filled(9000, u8('b'))) fails Damage.block(0)

  image = reopen(image)
  expect image.read(4, 1) fails Damage.block(0)
  expect image.read(5000, 1) fails Damage.block(1)
  expect image.read(8192, 1) == "a".bytes and image.read(40_960, 5) == "hello".bytes
}

// Tries the change on a copy of the file.
fn would_refuse(take tree: Tree, change: Change) -> Bool {
  var file = Memory { bytes: io.read("disk.img") }
  match change {
    :write(one, other) => {
      (at, size) = span(one, other)
      tree.write(edit file, at, List.filled(size, u8(0)))
    }
    :truncate(place) => tree.truncate(edit file, min(place.offset(), tree.size))
  } catch Damage(_) {
    return true
  }

  false
}

type Mishap = nothing | bad_node | power_cut(DiskCall) | disk_failure(DiskCall)
type DiskCall = Int where 0 <= it <= 6

test "after any refused change, and whatever the disk does then, no damaged block passes" (
  earlier: Changes,
  rotten: List<Place>,
  change: Change,
  mishap: Mishap,
) {
  var image = Image.open("."), expected = List.filled(14_000, u8('a'))
  image.write(0, expected)
  image.fold()
  for done in earlier { apply(edit image, done, 'b', edit expected) }

  // Rot in a block that an accepted change left in doubt is beyond help if the disk then fails.
  if mishap is not :nothing { image.fold() }
  offsets = rotten.map(place => place.offset()).filter(at => at < expected.size)
  for at in offsets { rot("disk.img", at, '9') }

  good_save = io.read("disk.sums")
  var tree = Tree.build(Memory { bytes: expected })
  if mishap is :bad_node and not expected.is_empty() {
    rot("disk.sums", 0, ~good_save[0])
    tree = Tree.from_bytes(io.read("disk.sums"))
    image = reopen(image)
  }

  if not would_refuse(tree, change) { return }

  if mishap is :power_cut(call) { Disk.power_loss_after = call }
  if mishap is :disk_failure(call) { Disk.failing_changes = [call] }
  var unused = copy expected
  expect apply(edit image, change, 'c', edit unused) fails _
  crash(image)
  Disk.restart(1)
  Disk.failing_changes = []
  io.save("disk.sums", good_save)

  reopened = Image.open(".")
  expect reopened.size() == expected.size
  for block, bytes in expected.chunks(4096).list() {
    if offsets.any(at => at / 4096 == block) {
      expect reopened.read(4096 * block, bytes.size) fails Damage.block(block)
    } else {
      expect reopened.read(4096 * block, bytes.size) == bytes
    }
  }
}
