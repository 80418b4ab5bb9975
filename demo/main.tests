import system { FakeDisk, FakeEnv, FakeLog, FakeStdout }
import unix

with Fs, Disk, FileInfo, FileControl = FakeDisk.new(), Env = FakeEnv.new()
with Process = unix.FakeProcess.new()

test "the demo finds the damaged block and mends it" {
  var stdout = FakeStdout.new()
  code = with Console = edit stdout, Log = FakeLog.new() { main() }
  expect code == 0
  expect stdout.out.utf8_lossy().lines()
    == ["changed blocks: [12, 32]", "elsewhere: 0123456789", "block 12 is damaged", "mended: hello"]
}
