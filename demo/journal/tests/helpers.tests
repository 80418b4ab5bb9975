// What the tests of the image share. Its folder is the top of a simulated disk.

import io
import ../image { Image }

// Drops the image with no further checkpoint.
pub fn crash(take _image: Image) {}

pub fn reopen(take image: Image) -> Image {
  crash(image)
  Image.open(".")
}

// Changes one byte of a file, behind the image's back.
pub fn rot(path: Path, at: Size, byte: u8) {
  file = io.open_to_write(path)
  file.write_at(at, [byte])
  file.sync()
}

pub fn flip(path: Path, at: Size, bit: Size = 0) {
  rot(path, at, io.read(path)[at] ^ (u8(1) << bit))
}

pub fn stored() -> List<List<u8>> {
  [io.read("disk.img"), io.read("disk.sums"), io.read("disk.journal")]
}

pub fn folded_mib() -> Image {
  var image = Image.open(".")
  image.write(0, List.filled(1 << 20, u8('a')))
  image.fold()
  image
}

// An offset on or beside a block's edge, or in its middle.
pub data Place { block: Block, within: Within }
pub type Block = Int where 0 <= it <= 3

pub table Within | offset: Size {
  start          | 0
  second         | 1
  middle         | 2048
  last           | 4095
}

pub fn Place.offset(self) -> Size { 4096 * @block + @within.offset }

// Returns the offset and the size of the bytes from one place to another, including both.
pub fn span(one: Place, other: Place) -> (Size, Size) {
  (min(one.offset(), other.offset()), (one.offset() - other.offset()).abs() + 1)
}

pub type Change = write(Place, Place) | truncate(Place)
pub type Changes = List<Change> where it.size <= 4

// Makes a change to the image, and then to the bytes that it should hold. Its places count from the
// offset `from`.
pub fn apply(
  edit image: Image,
  change: Change,
  letter: u8,
  edit expected: List<u8>,
  from: Size = 0,
) {
  match change {
    :write(one, other) => {
      (start, size) = span(one, other)
      at = from + start
      image.write(at, List.filled(size, letter))
      expected.grow_to(at + size, 0)
      expected[at..at + size].fill(letter)
    }
    :truncate(place) => {
      image.truncate(min(from + place.offset(), expected.size))
      expected.truncate(from + place.offset())
    }
  }
}
