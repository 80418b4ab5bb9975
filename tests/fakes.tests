// Files for the tests that a Memory won't do for.

import sumtree { Memory, Source, Storage }

// A file of zeros that takes any size, and counts its writes.
pub data Bottomless { writes: Int = 0 }

pub Bottomless is Source {
  fn read_at(self, _at: Size, edit into: [u8]) -> Size {
    into.fill(0)
    into.size
  }
}

pub Bottomless is Storage {
  fn write_at(edit self, _at: Size, _data: [u8]) { @writes += 1 }
  fn resize(edit self, _size: Size) {}
}

// A file that fails if it's asked for any bytes outside start..end.
pub data Fenced { file: Memory, start: Size, end: Size }
pub data Trespass {}

pub Fenced is Source {
  fn read_at(self, at: Size, edit into: [u8]) -> Size fails Trespass {
    if at < @start or at + into.size > @end { fail Trespass {} }
    @file.read_at(at, edit into)
  }
}

pub type Amount = Int where 0 <= it <= 40
pub type Call = Int where 0 <= it <= 1

pub type Fault =
  | full(Amount)               // There's space for only so many more bytes, from now on.
  | torn_write(Amount)         // The next write stops after so many bytes.
  | failed_resize(Call, Bool)  // The first or second resize fails, and may have taken effect.

pub data Failed {}

// A sparse file that fails as its `fault` says. Only the bytes that have been written take up
// space.
pub data Disk { file: Memory = Memory {}, is_written: List<Bool> = [], fault: Fault? = none }

pub Disk is Source {
  fn read_at(self, at: Size, edit into: [u8]) -> Size fails Failed { @file.read_at(at, edit into) }
}

pub Disk is Storage {
  fn write_at(edit self, at: Size, data: [u8]) fails Failed {
    for done, byte in data {
      if @fault == :torn_write(done) { @fail_once() }

      if @fault is :full(space) and not (@is_written.get(at + done) else false) {
        if space == 0 { fail Failed {} }
        @fault = :full(space - 1)
      }

      @file.write_at(at + done, [byte])
      @is_written.grow_to(at + done + 1, false)
      @is_written[at + done] = true
    }

    if @fault is :torn_write(_) { @fail_once() }
  }

  fn resize(edit self, size: Size) fails Failed {
    if @fault is :failed_resize(0, false) { @fail_once() }
    @file.resize(size)
    @is_written.truncate(size)
    if @fault is :failed_resize(0, _) { @fail_once() }
    if @fault is :failed_resize(1, takes_effect) { @fault = :failed_resize(0, takes_effect) }
  }
}

fn Disk.fail_once(edit self) {
  @fault = none
  fail Failed {}
}
