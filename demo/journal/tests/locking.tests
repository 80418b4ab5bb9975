// Only one may have the image open.

import sim
import system { FakeDisk }
import tasks
import ../image { Image, InUse }
import ./helpers { reopen, stored }

with Fs, Disk, FileInfo, FileControl = FakeDisk.new()

test "a second open fails at once and changes nothing, until the first is dropped" {
  sim.set_max_delay(0ms)
  var image = Image.open(".")
  image.write(0, "hello")
  (before, start) = (stored(), Clock.monotonic())
  expect Image.open(".") fails InUse {}
  expect stored() == before and Clock.monotonic() - start < 1ms

  image.checkpoint()
  image.fold()
  expect Image.open(".") fails InUse {}
  expect reopen(image).read(0, 5) == "hello".bytes
}

// Returns the letter that it appended, or none if the image was in use.
fn append_if_free(letter: u8) -> u8? {
  _ = Timer.sleep(Sim.below(3) * 1ms)
  var image = Image.open(".") catch InUse(_) { return none }
  image.write(image.size(), [letter])
  _ = Timer.sleep(Sim.below(3) * 1ms)
  if Sim.below(2) == 0 { image.checkpoint() } else { image.fold() }
  letter
}

test "of several openers at once, each is either refused or has its append kept" {
  simulate(only: [], () => {
    appended = tasks.map("abc".bytes, letter => append_if_free(letter)).filter_map(each => each)
    image = Image.open(".")
    expect not appended.is_empty() and image.read(0, image.size()).sorted() == appended
  })
}
