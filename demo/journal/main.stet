// Changes a journaled disk image (image.stet), crashes, and reopens it.

import io
import ./image { Image }

fn main() {
  io.with_temp_folder(folder => {
    var image = Image.open(folder)
    image.write(0, "hello, world")
    image.fold()
    image.truncate(5)
    image.checkpoint()
    image.write(0, "J")

    // The last write has no checkpoint, as if the program had crashed.
    _ = take image
    reopened = Image.open(folder)
    Console.print(reopened.read(0, reopened.size()).utf8_lossy())
  })
}
