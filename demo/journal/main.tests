import io
import sim
import sumtree { Damage, Memory, Node, RecordFault, Tree }
import system { FakeDisk, FakeEnv, FakeLog, FakeStdout }
import tasks
import unix
import ./image { Excess, Image, InUse, Unaccounted }

with Fs, Disk, FileInfo, FileControl = FakeDisk.new(), Env = FakeEnv.new()
with Process = unix.FakeProcess.new()

test "the demo recovers a write that had no checkpoint" {
  var stdout = FakeStdout.new()
  code = with Console = edit stdout, Log = FakeLog.new() { main() }
  expect code == 0 and stdout.out.utf8_lossy() == "Jello\n"
}

// Returns whether it got to the end.
fn work(letter: u8) -> Bool {
  {
    var image = Image.open(".")
    image.write(0, List.filled(9000, letter))
    image.checkpoint()
    image.write(3000, List.filled(2000, letter + 1))
    image.truncate(6000)
    image.fold()
    image.write(5000, List.filled(4000, letter + 2))
    image.checkpoint()
    image.write(30_000, List.filled(5000, letter + 3))  // This starts past the end.
    image.checkpoint()
  } catch io.Error(_) {
    return false
  }

  true
}

fn reopens_right() -> Bool {
  image = Image.open(".")
  image.root() == Tree.build(io.open("disk.img")).root()
}

const most_changes = 60

test "wherever the power fails, and fails again, the image reopens with the root from scratch" {
  (first, seed) = (each(0..=most_changes), each(0..4))
  Disk.power_loss_after = first
  expect work('a') or first < most_changes
  Disk.restart(seed)

  Disk.power_loss_after = each(0, 2, 3, 4, 5, 6, 7, 8, 12)
  _ = work('x')
  Disk.restart(seed + first)
  expect reopens_right()
}

test "a run that fails and leaves its changes unsynced costs nothing if the power fails later" {
  Disk.failing_changes = [each(0..=most_changes)]
  _ = work('a')
  Disk.kill_process()
  Disk.failing_changes = []
  if Disk.has_lost_writes() { Disk.restart(1) }  // A sync failed. The next test skips this.
  expect reopens_right()
  Disk.restart(each(0..4))
  expect reopens_right()
}

test "without a restart after a failed sync, the writes that it lost are later found as damage" {
  var image = Image.open(".")
  image.write(0, "old")
  image.checkpoint()
  image.write(0, "new")
  Disk.failing_syncs = 1
  expect image.checkpoint() fails io.Error { .. }
  image.crash()
  expect reopens_right()

  Disk.restart(0)
  reopened = Image.open(".")
  expect reopened.read(0, 3) fails Damage.block(0)
}

// Changes one byte of a file, behind the image's back.
fn rot(path: Path, at: Size, byte: u8) {
  file = io.open_to_write(path)
  file.write_at(at, [byte])
  file.sync()
}

// Drops the image with no further checkpoint.
fn Image.crash(take self) {}

fn Image.reopened(take self) -> Image {
  @crash()
  Image.open(".")
}

test "a block that refused a change still reads as damaged after reopening" {
  var image = Image.open(".")
  image.write(0, "pay 100 to alice")
  if each(true, false) { image.checkpoint() }
  rot("disk.img", 4, '9')
  if each(true, false) {
    expect image.write(11, "carol") fails Damage.block(0)
  } else {
    expect image.truncate(7) fails Damage.block(0)
  }

  image = image.reopened()
  expect image.size() == 16
  expect image.read(0, 16) fails Damage.block(0)
  expect image.verify() fails Damage.block(0)

  image.write(0, "pay 100 to alice")
  expect image.verify() succeeds
}

fn folded_mib() -> Image {
  var image = Image.open(".")
  image.write(0, List.filled(1 << 20, u8('a')))
  image.fold()
  image
}

test "a refused write hides the rot in none of its blocks, and costs no earlier write" {
  var image = folded_mib()
  image.write(40_960, "hello")
  for at in [4, 5000] { rot("disk.img", at, '9') }
  expect image.write(11, List.filled(9000, u8('b'))) fails Damage.block(0)

  image = image.reopened()
  expect image.read(4, 1) fails Damage.block(0)
  expect image.read(5000, 1) fails Damage.block(1)
  expect image.read(8192, 1) == "a".bytes and image.read(40_960, 5) == "hello".bytes
}

// An offset on or beside a block's edge, or in its middle.
data Place { block: Block, within: Within }
type Block = Int where 0 <= it <= 3

table Within | offset: Size {
  start      | 0
  second     | 1
  middle     | 2048
  last       | 4095
}

fn Place.offset(self) -> Size { 4096 * @block + @within.offset }

// Returns the offset and the size of the bytes from one place to another, including both.
fn span(one: Place, other: Place) -> (Size, Size) {
  (min(one.offset(), other.offset()), (one.offset() - other.offset()).abs() + 1)
}

type Change = write(Place, Place) | truncate(Place)
type Changes = List<Change> where it.size <= 4

// Makes a change to the image, and then to the bytes that it should hold. Its places count from the
// offset `from`.
fn Image.apply(edit self, change: Change, letter: u8, edit expected: List<u8>, from: Size = 0) {
  match change {
    :write(one, other) => {
      (start, size) = span(one, other)
      at = from + start
      @write(at, List.filled(size, letter))
      expected.grow_to(at + size, 0)
      expected[at..at + size].fill(letter)
    }
    :truncate(place) => {
      @truncate(min(from + place.offset(), expected.size))
      expected.truncate(from + place.offset())
    }
  }
}

// Tries the change on a copy of the file.
fn would_refuse(take tree: Tree, change: Change) -> Bool {
  var file = Memory { bytes: io.read("disk.img") }
  match change {
    :write(one, other) => {
      (at, size) = span(one, other)
      tree.write(edit file, at, List.filled(size, u8(0)))
    }
    :truncate(place) => tree.truncate(edit file, min(place.offset(), tree.size))
  } catch Damage(_) {
    return true
  }

  false
}

type Mishap = nothing | bad_node | power_cut(DiskCall) | disk_failure(DiskCall)
type DiskCall = Int where 0 <= it <= 6

test "after any refused change, and whatever the disk does then, no damaged block passes" (
  earlier: Changes,
  rotten: List<Place>,
  change: Change,
  mishap: Mishap,
) {
  var image = Image.open("."), expected = List.filled(14_000, u8('a'))
  image.write(0, expected)
  image.fold()
  for done in earlier { image.apply(done, 'b', edit expected) }

  // Rot in a block that an accepted change left in doubt is beyond help if the disk then fails.
  if mishap is not :nothing { image.fold() }
  offsets = rotten.map(place => place.offset()).filter(at => at < expected.size)
  for at in offsets { rot("disk.img", at, '9') }

  good_save = io.read("disk.sums")
  var tree = Tree.build(Memory { bytes: expected })
  if mishap is :bad_node and not expected.is_empty() {
    rot("disk.sums", 0, ~good_save[0])
    tree = Tree.from_bytes(io.read("disk.sums"))
    image = image.reopened()
  }

  if not would_refuse(tree, change) { return }

  if mishap is :power_cut(call) { Disk.power_loss_after = call }
  if mishap is :disk_failure(call) { Disk.failing_changes = [call] }
  var unused = copy expected
  expect image.apply(change, 'c', edit unused) fails _
  image.crash()
  Disk.restart(1)
  Disk.failing_changes = []
  io.save("disk.sums", good_save)

  reopened = Image.open(".")
  expect reopened.size() == expected.size
  for block, bytes in expected.chunks(4096).list() {
    if offsets.any(at => at / 4096 == block) {
      expect reopened.read(4096 * block, bytes.size) fails Damage.block(block)
    } else {
      expect reopened.read(4096 * block, bytes.size) == bytes
    }
  }
}

fn flip(path: Path, at: Size, bit: Size = 0) { rot(path, at, io.read(path)[at] ^ (u8(1) << bit)) }

const alphabet = "abcdefghijklmnopqrstuvwxyz"

// Leaves 8 letters in the save, and the rest in the journal.
fn write_alphabet() {
  var image = Image.open(".")
  image.write(0, "abcdefgh")
  image.fold()
  for (at, letters) in [(8, "ijklmnop"), (16, "qrstuvwxyz")] {
    image.write(at, letters)
    image.checkpoint()
  }
}

fn stored() -> List<List<u8>> {
  [io.read("disk.img"), io.read("disk.sums"), io.read("disk.journal")]
}

test "after rot in the journal, opening doesn't leave out what was appended" {
  write_alphabet()
  flip("disk.journal", 20)
  before = stored()
  for _ in 0..2 {
    expect Image.open(".") fails Unaccounted { first: 8, last: 25 }
    expect stored() == before
  }

  (excess, size, root) =
    each((Excess.keep, 26, u64(6299218353314750291)), (Excess.cut_off, 8, u64(9163472880241460666)))
  var image = Image.open(".", excess)
  for _ in 0..2 {
    expect image.root() == root and image.read(0, size) == alphabet.bytes[..size]
    expect io.read("disk.img") == alphabet.bytes[..size]
    image = image.reopened()
  }
}

expect "{Unaccounted { first: 8, last: 25 }}" == "the image's bytes 8 to 25 are unaccounted for"

test "keeping the unaccounted bytes doesn't hide rot in the block that they were added to" {
  write_alphabet()
  flip("disk.journal", 20)
  flip("disk.img", 3)
  image = Image.open(".", :keep).reopened()
  expect image.size() == 26 and image.verify() fails Damage.block(0)
}

test "if the power fails while going on with those bytes or without them, it can be repeated" {
  write_alphabet()
  flip("disk.journal", 20)
  (excess, size) = each((Excess.keep, 26), (Excess.cut_off, 8))
  calls = each(0..=12)
  Disk.power_loss_after = calls
  { Image.open(".", excess).crash() } catch io.Error(_) { expect calls < 12 }
  Disk.restart(each(0..4))

  image = Image.open(".") catch Unaccounted(_) { Image.open(".", excess) }
  expect image.size() == size and image.read(0, size) == alphabet.bytes[..size]
}

test "a refusal leaves an unfinished fold as it was too" {
  write_alphabet()
  io.save("disk.folded", Tree.build(Memory { bytes: alphabet.bytes }).to_bytes())
  rot("disk.img", 26, '!')
  before = stored()
  expect Image.open(".") fails Unaccounted { first: 26, last: 26 }
  expect stored() == before
  expect Image.open(".", :keep).reopened().read(24, 3) == "yz!".bytes
}

test "the image opens by itself if only the last checkpoint is cut short or damaged" {
  write_alphabet()
  journal = io.read("disk.journal")
  start = journal.size - 80
  expect journal[start..].starts_with("sumstep1")

  at = each(start..journal.size)
  bit = each(0..=8)
  if bit == 8 { io.save("disk.journal", journal[..at]) } else { flip("disk.journal", at, bit) }
  image = Image.open(".")
  expect image.read(0, 26) == alphabet.bytes and image.root() == 6299218353314750291
}

type Step = change(Change) | checkpoint | fold
type Steps = List<Step> where it.size <= 8

// Takes the steps and crashes. It returns the bytes that the image should hold.
fn run(steps: [Step]) -> List<u8> {
  var image = Image.open("."), expected = List<u8>()
  for index, step in steps {
    match step {
      :change(change) => image.apply(change, u8(index + 1), edit expected)
      :checkpoint => image.checkpoint()
      :fold => image.fold()
    }
  }

  expected
}

// Every block either reads as the file has it, or is blamed.
fn Image.accounts_for(self, bytes: [u8]) -> Bool {
  for block in 0..@size().ceil_div(4096) {
    (at, end) = (4096 * block, min(4096 * (block + 1), @size()))
    found = @read(at, end - at) catch Damage.block(_) { continue }
    if found != bytes[at..end] { return false }
  }

  @size() >= bytes.size and io.read("disk.img") == bytes
}

type Harm = nothing | flipped(u8) | cut(u8) | lost

test "however the journal is harmed, opening covers all that the file holds, or changes nothing" (
  steps: Steps,
  latest: Changes,
  harm: Harm,
) {
  expected = run(steps + [Step.checkpoint] + latest.map(change => Step.change(change)))
  journal = io.read("disk.journal")
  match harm {
    :nothing => {}
    :flipped(place) => flip("disk.journal", 37 * Int(place) % journal.size)
    :cut(place) => io.save("disk.journal", journal[..37 * Int(place) % journal.size])
    :lost => io.save("disk.journal", [])
  }

  before = stored()
  image = Image.open(".") catch Unaccounted(bytes) {
    expect harm is not :nothing and stored() == before and bytes.last == expected.size - 1
    Image.open(".", :keep).reopened()
  }

  expect image.accounts_for(expected)
  if harm is :nothing { expect image.read(0, image.size()) == expected }
}

test "a second open fails at once and changes nothing, until the first is dropped" {
  sim.set_max_delay(0ms)
  var image = Image.open(".")
  image.write(0, "hello")
  (before, start) = (stored(), Clock.monotonic())
  expect Image.open(".") fails InUse {}
  expect stored() == before and Clock.monotonic() - start < 1ms

  image.checkpoint()
  image.fold()
  expect Image.open(".") fails InUse {}
  expect image.reopened().read(0, 5) == "hello".bytes
}

// Returns the letter that it appended, or none if the image was in use.
fn append_if_free(letter: u8) -> u8? {
  _ = Timer.sleep(Sim.below(3) * 1ms)
  var image = Image.open(".") catch InUse(_) { return none }
  image.write(image.size(), [letter])
  _ = Timer.sleep(Sim.below(3) * 1ms)
  if Sim.below(2) == 0 { image.checkpoint() } else { image.fold() }
  letter
}

test "of several openers at once, each is either refused or has its append kept" {
  simulate(only: [], () => {
    appended = tasks.map("abc".bytes, letter => append_if_free(letter)).filter_map(each => each)
    image = Image.open(".")
    expect not appended.is_empty() and image.read(0, image.size()).sorted() == appended
  })
}

fn cure() { Image.open(".", rebuilds: true).crash() }

test "the cure for a damaged node keeps the changes that had no checkpoint" {
  var image = folded_mib()
  image.write(0, "hello")
  image.checkpoint()
  image.write(40_960, "X")
  image.write(1 << 20, "end")
  image.crash()
  flip("disk.sums", 2048)
  expect Image.open(".") fails RecordFault.damaged_node(Node { level: 1, index: 0 })

  cure()
  cured = Image.open(".")
  expect cured.size() == 1_048_579 and cured.verify() succeeds
  expect cured.root() == 12545583767091144687
}

test "a cure that can't account for the file changes nothing" {
  var image = folded_mib()
  image.write(0, "hello")
  image.checkpoint()
  image.write(1 << 20, "end")
  image.crash()

  // Either a block's own sum is hit, or a node is and the append's notice is lost too.
  is_block_hit = each(true, false)
  flip("disk.sums", if is_block_hit { 8 } else { 2048 })
  if not is_block_hit { flip("disk.journal", io.read("disk.journal").size - 1) }
  before = stored()
  if is_block_hit {
    expect cure() fails RecordFault.does_not_follow
  } else {
    expect cure() fails Unaccounted { first: 1_048_576, last: 1_048_578 }
  }

  expect stored() == before
  if not is_block_hit {
    expect Image.open(".", :keep, rebuilds: true).reopened().read(1 << 20, 3) == "end".bytes
  }
}

type CureCall = Int where 0 <= it <= 25

test "whatever came before, and if the power fails, a cure gives all that reopening would have" (
  earlier: Changes,
  latest: Changes,
  is_first_node: Bool,
  power_cut: CureCall?,
) {
  // The changes lie on both sides of the edge between the save's two lower nodes.
  var image = Image.open("."), expected = List.filled(16 * 4096 + 100, u8('a'))
  image.write(0, expected)
  image.fold()
  for change in earlier { image.apply(change, 'b', edit expected, from: 14 * 4096) }
  if not earlier.is_empty() { image.checkpoint() }
  for change in latest { image.apply(change, 'c', edit expected, from: 14 * 4096) }

  // Otherwise the power cut could take these from the file itself.
  io.open_to_write("disk.img").sync()
  image.crash()
  flip("disk.sums", 8 * if is_first_node { 17 } else { 18 })

  if power_cut is some(calls) {
    Disk.power_loss_after = calls
    cure() catch io.Error(_) {}
    Disk.restart(calls)
  }

  cure()
  var cured = Image.open(".")
  expect cured.read(0, cured.size()) == expected
  cured.fold()
  expect io.read("disk.sums") == Tree.build(io.open("disk.img")).to_bytes()
}

test "a first run takes the file as it is, and saves its tree for the next" {
  io.save("disk.img", "hello")
  var image = Image.open(".")
  expect image.read(0, 5) == "hello".bytes and image.root() == 3018454774623690001

  rot("disk.img", 0, 'J')
  image = image.reopened()
  expect image.verify() fails Damage.block(0)
}

test "if the journal's file is lost, opening names the bytes that were appended since the fold" {
  var image = Image.open(".")
  image.write(0, "hello")
  image.fold()
  image.write(5, " world")
  image.checkpoint()
  image.crash()
  io.remove("disk.journal")
  expect Image.open(".") fails Unaccounted { first: 5, last: 10 }

  kept = Image.open(".", :keep)
  expect kept.read(0, 11) == "hello world".bytes and kept.root() == 11830769741208598742
}

test "after a crash alone, every way of opening gives the same image" {
  var image = Image.open(".")
  image.write(0, "hello")
  image.checkpoint()
  image.write(5, " world")
  image.crash()

  opened = Image.open(".", each(Excess.all), rebuilds: each(false, true))
  expect opened.read(0, 11) == "hello world".bytes and opened.root() == 11830769741208598742
}

test "rot in the journal that costs only a rewrite shows as damage to its block" {
  var image = Image.open(".")
  image.write(0, "abcdefgh")
  image.fold()
  image.write(0, "X")
  image.checkpoint()
  flip("disk.journal", 20)
  image = image.reopened()
  expect image.size() == 8 and image.verify() fails Damage.block(0)

  image.write(0, "Xbcdefgh")
  image.checkpoint()
  expect image.verify() succeeds and image.root() == 7165042977551510736
}

test "bytes that are added to a damaged last block can't be read until it's wholly written" {
  var image = Image.open(".")
  image.write(0, "pay 100 to alice")
  image.checkpoint()
  rot("disk.img", 4, '9')
  image.write(16, " and bob")
  image.checkpoint()
  image = image.reopened()
  expect image.size() == 24 and image.read(16, 8) fails Damage.block(0)
  expect image.truncate(16) fails Damage.block(0)

  image.write(0, "pay 100 to alice and bob")
  image.checkpoint()
  expect image.verify() succeeds and image.root() == 15103119309639376152
}
