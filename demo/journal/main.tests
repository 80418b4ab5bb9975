import sumtree { Damage }
import system { FakeDisk, FakeEnv, FakeLog, FakeStdout }
import unix

with Fs, Disk, FileInfo, FileControl = FakeDisk.new(), Env = FakeEnv.new()
with Process = unix.FakeProcess.new()

test "the demo recovers a write that had no checkpoint" {
  var stdout = FakeStdout.new()
  code = with Console = edit stdout, Log = FakeLog.new() { main() }
  expect code == 0 and stdout.out.utf8_lossy() == "Jello\n"
}

// Returns whether it got to the end.
fn work(letter: u8) -> Bool {
  {
    var image = Image.open(".")
    image.write(0, List.filled(9000, letter))
    image.checkpoint()
    image.write(3000, List.filled(2000, letter + 1))
    image.truncate(6000)
    image.fold()
    image.write(5000, List.filled(4000, letter + 2))
    image.checkpoint()
    image.write(30_000, List.filled(5000, letter + 3))  // This starts past the end.
    image.checkpoint()
  } catch io.Error(_) {
    return false
  }

  true
}

fn reopens_right() -> Bool {
  image = Image.open(".")
  image.tree.root() == Tree.build(image.file).root()
}

const most_changes = 60

test "wherever the power fails, and fails again, the image reopens with the root from scratch" {
  (first, seed) = (each(0..=most_changes), each(0..4))
  Disk.power_loss_after = first
  expect work('a') or first < most_changes
  Disk.restart(seed)

  Disk.power_loss_after = each(0, 2, 3, 4, 5, 6, 7, 8, 12)
  _ = work('x')
  Disk.restart(seed + first)
  expect reopens_right()
}

test "a run that fails and leaves its changes unsynced costs nothing if the power fails later" {
  Disk.failing_changes = [each(0..=most_changes)]
  _ = work('a')
  Disk.kill_process()
  Disk.failing_changes = []
  if Disk.has_lost_writes() { Disk.restart(1) }  // A sync failed. The next test skips this.
  expect reopens_right()
  Disk.restart(each(0..4))
  expect reopens_right()
}

test "without a restart after a failed sync, the writes that it lost are later found as damage" {
  var image = Image.open(".")
  image.write(0, "old")
  image.checkpoint()
  image.write(0, "new")
  Disk.failing_syncs = 1
  expect image.checkpoint() fails io.Error { .. }
  expect reopens_right()

  Disk.restart(0)
  reopened = Image.open(".")
  expect reopened.tree.read(reopened.file, 0, 3) fails Damage.block(0)
}

// Changes one byte of a file, behind the image's back.
fn rot(path: Path, at: Size, byte: u8) {
  file = io.open_to_write(path)
  file.write_at(at, [byte])
  file.sync()
}

fn Image.read(self, at: Size, size: Size) -> List<u8> { @tree.read(@file, at, size) }

fn Image.verify(self) { @tree.verify(@file, 0, @tree.size) }

// Drops the image with no further checkpoint.
fn Image.crash(take self) {}

fn Image.reopened(take self) -> Image {
  @crash()
  Image.open(".")
}

test "a block that refused a change still reads as damaged after reopening" {
  var image = Image.open(".")
  image.write(0, "pay 100 to alice")
  if each(true, false) { image.checkpoint() }
  rot("disk.img", 4, '9')
  if each(true, false) {
    expect image.write(11, "carol") fails Damage.block(0)
  } else {
    expect image.truncate(7) fails Damage.block(0)
  }

  image = image.reopened()
  expect image.tree.size == 16
  expect image.read(0, 16) fails Damage.block(0)
  expect image.verify() fails Damage.block(0)

  image.write(0, "pay 100 to alice")
  expect image.verify() succeeds
}

fn folded_mib() -> Image {
  var image = Image.open(".")
  image.write(0, List.filled(1 << 20, u8('a')))
  image.fold()
  image
}

test "a refused write hides the rot in none of its blocks, and costs no earlier write" {
  var image = folded_mib()
  image.write(40_960, "hello")
  for at in [4, 5000] { rot("disk.img", at, '9') }
  expect image.write(11, List.filled(9000, u8('b'))) fails Damage.block(0)

  image = image.reopened()
  expect image.read(4, 1) fails Damage.block(0)
  expect image.read(5000, 1) fails Damage.block(1)
  expect image.read(8192, 1) == "a".bytes and image.read(40_960, 5) == "hello".bytes
}
