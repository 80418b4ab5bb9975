// Reopening with a journal that's damaged, cut or lost.

import io
import sumtree { Damage, Memory, Tree }
import system { FakeDisk }
import ../image { Excess, Image, Unaccounted }
import ./helpers { Change, Changes, apply, crash, flip, reopen, rot, stored }

with Fs, Disk, FileInfo, FileControl = FakeDisk.new()

const alphabet = "abcdefghijklmnopqrstuvwxyz"

// Leaves 8 letters in the save, and the rest in the journal.
fn write_alphabet() {
  var image = Image.open(".")
  image.write(0, "abcdefgh")
  image.fold()
  for (at, letters) in [(8, "ijklmnop"), (16, "qrstuvwxyz")] {
    image.write(at, letters)
    image.checkpoint()
  }
}

test "after rot in the journal, opening doesn't leave out what was appended" {
  write_alphabet()
  flip("disk.journal", 20)
  before = stored()
  for _ in 0..2 {
    expect Image.open(".") fails Unaccounted { first: 8, last: 25 }
    expect stored() == before
  }

  (excess, size, root) =
    each((Excess.keep, 26, u64(6299218353314750291)), (Excess.cut_off, 8, u64(9163472880241460666)))
  var image = Image.open(".", excess)
  for _ in 0..2 {
    expect image.root() == root and image.read(0, size) == alphabet.bytes[..size]
    expect io.read("disk.img") == alphabet.bytes[..size]
    image = reopen(image)
  }
}

expect "{Unaccounted { first: 8, last: 25 }}" == "the image's bytes 8 to 25 are unaccounted for"

test "keeping the unaccounted bytes doesn't hide rot in the block that they were added to" {
  write_alphabet()
  flip("disk.journal", 20)
  flip("disk.img", 3)
  image = reopen(Image.open(".", :keep))
  expect image.size() == 26 and image.verify() fails Damage.block(0)
}

test "if the power fails while going on with those bytes or without them, it can be repeated" {
  write_alphabet()
  flip("disk.journal", 20)
  (excess, size) = each((Excess.keep, 26), (Excess.cut_off, 8))
  calls = each(0..=12)
  Disk.power_loss_after = calls
  { crash(Image.open(".", excess)) } catch io.Error(_) { expect calls < 12 }
  Disk.restart(each(0..4))

  image = Image.open(".") catch Unaccounted(_) { Image.open(".", excess) }
  expect image.size() == size and image.read(0, size) == alphabet.bytes[..size]
}

test "a refusal leaves an unfinished fold as it was too" {
  write_alphabet()
  io.save("disk.folded", Tree.build(Memory { bytes: alphabet.bytes }).to_bytes())
  rot("disk.img", 26, '!')
  before = stored()
  expect Image.open(".") fails Unaccounted { first: 26, last: 26 }
  expect stored() == before
  expect reopen(Image.open(".", :keep)).read(24, 3) == "yz!".bytes
}

test "the image opens by itself if only the last checkpoint is cut short or damaged" {
  write_alphabet()
  journal = io.read("disk.journal")
  start = journal.size - 80
  expect journal[start..].starts_with("sumstep1")

  at = each(start..journal.size)
  bit = each(0..=8)
  if bit == 8 { io.save("disk.journal", journal[..at]) } else { flip("disk.journal", at, bit) }
  image = Image.open(".")
  expect image.read(0, 26) == alphabet.bytes and image.root() == 6299218353314750291
}

test "if the journal's file is lost, opening names the bytes that were appended since the fold" {
  var image = Image.open(".")
  image.write(0, "hello")
  image.fold()
  image.write(5, " world")
  image.checkpoint()
  crash(image)
  io.remove("disk.journal")
  expect Image.open(".") fails Unaccounted { first: 5, last: 10 }

  kept = Image.open(".", :keep)
  expect kept.read(0, 11) == "hello world".bytes and kept.root() == 11830769741208598742
}

test "rot in the journal that costs only a rewrite shows as damage to its block" {
  var image = Image.open(".")
  image.write(0, "abcdefgh")
  image.fold()
  image.write(0, "X")
  image.checkpoint()
  flip("disk.journal", 20)
  image = reopen(image)
  expect image.size() == 8 and image.verify() fails Damage.block(0)

  image.write(0, "Xbcdefgh")
  image.checkpoint()
  expect image.verify() succeeds and image.root() == 7165042977551510736
}

type Step = change(Change) | checkpoint | fold
type Steps = List<Step> where it.size <= 8

// Takes the steps and crashes. It returns the bytes that the image should hold.
fn run(steps: [Step]) -> List<u8> {
  var image = Image.open("."), expected = List<u8>()
  for index, step in steps {
    match step {
      :change(change) => apply(edit image, change, u8(index + 1), edit expected)
      :checkpoint => image.checkpoint()
      :fold => image.fold()
    }
  }

  expected
}

// Every block either reads as the file has it, or is blamed.
fn Image.accounts_for(self, bytes: [u8]) -> Bool {
  for block in 0..@size().ceil_div(4096) {
    (at, end) = (4096 * block, min(4096 * (block + 1), @size()))
    found = @read(at, end - at) catch Damage.block(_) { continue }
    if found != bytes[at..end] { return false }
  }

  @size() >= bytes.size and io.read("disk.img") == bytes
}

type Harm = nothing | flipped(u8) | cut(u8) | lost

test "however the journal is harmed, opening covers all that the file holds, or changes nothing" (
  steps: Steps,
  latest: Changes,
  harm: Harm,
) {
  expected = run(steps + [Step.checkpoint] + latest.map(change => Step.change(change)))
  journal = io.read("disk.journal")
  match harm {
    :nothing => {}
    :flipped(place) => flip("disk.journal", 37 * Int(place) % journal.size)
    :cut(place) => io.save("disk.journal", journal[..37 * Int(place) % journal.size])
    :lost => io.save("disk.journal", [])
  }

  before = stored()
  image = Image.open(".") catch Unaccounted(bytes) {
    expect harm is not :nothing and stored() == before and bytes.last == expected.size - 1
    reopen(Image.open(".", :keep))
  }

  expect image.accounts_for(expected)
  if harm is :nothing { expect image.read(0, image.size()) == expected }
}
