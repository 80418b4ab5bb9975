// Times a write that starts a TiB past the end of an empty file.
//
//     gap FOLDER
//
// It leaves the file and its saved tree in FOLDER. Answers go to the output, and times to the log.

import io
import sumtree { Tree }

const tib = 1 << 40

fn main() -> u8 {
  [folder] = Env.args() else {
    Log.line("usage: gap FOLDER")
    return 2
  }

  var file = io.open_to_write("{folder}/image"), tree = Tree.new(4096)
  start = Clock.monotonic()
  tree.write(edit file, tib, "end")
  root = tree.refresh()
  time = Clock.monotonic() - start
  Log.line("write and refresh: {time}")
  if time >= 1s { panic("expected that the gap takes under a second") }

  file.sync()
  io.save("{folder}/sums", tree.to_bytes())
  last_bytes = tree.read(file, tib - 2, 5).map(byte => Int(byte))
  Console.print("size {tree.size}, root {root}, ends in {last_bytes}")
  0
}
