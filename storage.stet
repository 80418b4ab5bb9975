// What the tree needs of a file.

part of sumtree

// Bytes that can be read at any offset.
pub trait Source {
  type Failure

  // What the file holds, if a proof can know that. It can't for a real file, which may fail or be
  // changed by another program, so your own type can leave this out.
  spec known_bytes(self) -> [u8]? { none }

  // Fills `into`, and returns how many bytes it read. That's fewer only at the end of the file.
  read_at(self, at: Size, edit into: [u8]) -> Size fails Self.Failure
    claim if @known_bytes() is some(bytes) {
      succeeds and result <= into.size and into[..result] == part(bytes, at, at + into.size)
    }
}

// Checks the count that `read_at` returned, before it's used to cut the buffer.
inline fn require_count_fits(count: Size, buffer: [u8]) {
  if count > buffer.size { panic("a Source can't read more than it's asked for") }
}

// Bytes that can also be changed.
pub trait Storage: Source {
  // Grows the file if it has to. A failed call may have written a part of `data`.
  write_at(edit self, at: Size, data: [u8]) fails Self.Failure
    claim if (old self).known_bytes() is some(before) {
      succeeds and (at > before.size or @known_bytes() == written(before, at, data))
    }

  // Cuts the file to `size` bytes, or extends it with zeros. A failed call may have done so.
  resize(edit self, size: Size) fails Self.Failure
    claim if (old self).known_bytes() is some(before) {
      succeeds and @known_bytes() == resized(before, size)
    }
}

pub io.File is Source {
  fn read_at(self, at: Size, edit into: [u8]) -> Size fails io.Error uses files.read {
    @read_at(at, edit into)
  }
}

pub io.File is Storage {
  fn write_at(edit self, at: Size, data: [u8]) fails io.Error uses files { @write_at(at, data) }
  fn resize(edit self, size: Size) fails io.Error uses files { @resize(size) }
}

// A file that's held in memory.
pub data Memory { bytes: List<u8> = [] }

pub Memory is Source {
  spec fn known_bytes(self) -> [u8]? { @bytes }

  fn read_at(self, at: Size, edit into: [u8]) -> Size {
    if at >= @bytes.size { return 0 }

    found = @bytes[at..].first_items(into.size)
    into[..found.size].copy_from(found)
    found.size
  }
}

pub Memory is Storage {
  fn write_at(edit self, at: Size, data: [u8]) {
    @bytes.grow_to(at + data.size, 0)
    @bytes[at..at + data.size].copy_from(data)
  }

  fn resize(edit self, size: Size) {
    @bytes.truncate(size)
    @bytes.grow_to(size, 0)
  }
}
