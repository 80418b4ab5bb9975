// Reopening after a crash, a power cut or a disk that fails.

import io
import sumtree { Damage, Tree }
import system { FakeDisk }
import ../image { Excess, Image }
import ./helpers { crash, reopen, rot }

with Fs, Disk, FileInfo, FileControl = FakeDisk.new()

test "a first run takes the file as it is, and saves its tree for the next" {
  io.save("disk.img", "hello")
  var image = Image.open(".")
  expect image.read(0, 5) == "hello".bytes and image.root() == 3018454774623690001

  rot("disk.img", 0, 'J')
  image = reopen(image)
  expect image.verify() fails Damage.block(0)
}

test "after a crash alone, every way of opening gives the same image" {
  var image = Image.open(".")
  image.write(0, "hello")
  image.checkpoint()
  image.write(5, " world")
  crash(image)

  opened = Image.open(".", each(Excess.all), rebuilds: each(false, true))
  expect opened.read(0, 11) == "hello world".bytes and opened.root() == 11830769741208598742
}

// Returns whether it got to the end.
fn work(letter: u8) -> Bool {
  {
    var image = Image.open(".")
    image.write(0, List.filled(9000, letter))
    image.checkpoint()
    image.write(3000, List.filled(2000, letter + 1))
    image.truncate(6000)
    image.fold()
    image.write(5000, List.filled(4000, letter + 2))
    image.checkpoint()
    image.write(30_000, List.filled(5000, letter + 3))  // This starts past the end.
    image.checkpoint()
  } catch io.Error(_) {
    return false
  }

  true
}

fn reopens_right() -> Bool {
  image = Image.open(".")
  image.root() == Tree.build(io.open("disk.img")).root()
}

const most_changes = 60

test "wherever the power fails, and fails again, the image reopens with the root from scratch" {
  (first, seed) = (each(0..=most_changes), each(0..4))
  Disk.power_loss_after = first
  expect work('a') or first < most_changes
  Disk.restart(seed)

  Disk.power_loss_after = each(0, 2, 3, 4, 5, 6, 7, 8, 12)
  _ = work('x')
  Disk.restart(seed + first)
  expect reopens_right()
}

test "a run that fails and leaves its changes unsynced costs nothing if the power fails later" {
  Disk.failing_changes = [each(0..=most_changes)]
  _ = work('a')
  Disk.kill_process()
  Disk.failing_changes = []
  if Disk.has_lost_writes() { Disk.restart(1) }  // A sync failed. The next test skips this.
  expect reopens_right()
  Disk.restart(each(0..4))
  expect reopens_right()
}

test "without a restart after a failed sync, the writes that it lost are later found as damage" {
  var image = Image.open(".")
  image.write(0, "old")
  image.checkpoint()
  image.write(0, "new")
  Disk.failing_syncs = 1
  expect image.checkpoint() fails io.Error { .. }
  crash(image)
  expect reopens_right()

  Disk.restart(0)
  reopened = Image.open(".")
  expect reopened.read(0, 3) fails Damage.block(0)
}
