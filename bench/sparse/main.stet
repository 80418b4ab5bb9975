// Writes one byte at each multiple of STEP_MIB below a TiB, in a real file.
//
//     sparse STEP_MIB up|down|zeros
//
// With `zeros`, it goes up, and appends each gap and then its byte. Answers go to the output, and
// the time to the log.

import io
import sumtree { Tree }

const tib = 1 << 40

type Order = up | down | zeros

fn run(path: Path, step: Size, order: Order) {
  var file = io.open_to_write(path), tree = Tree.new(4096)
  count = tib.ceil_div(step)
  start = Clock.monotonic()
  for index in 0..count {
    at = step * if order is :down { count - 1 - index } else { index }
    if order is :zeros { tree.append_zeros(edit file, at - tree.size) }
    tree.write(edit file, at, "x")
  }

  root = tree.refresh()
  Log.line("write and refresh: {Clock.monotonic() - start}")
  if tree.read(file, tree.size - 1, 1) != "x".bytes { panic("expected to read the last byte back") }
  Console.print("size {tree.size}, root {root}, saves to {tree.to_bytes().size} bytes")
}

fn main() -> u8 {
  if Env.args() is [step, name]
      and step.to_int() is some(step_mib)
      and 1 <= step_mib <= 1 << 20
      and Order.from_name("{name}") is some(order) {
    io.with_temp_folder(folder => run("{folder}/image", step_mib << 20, order))
    return 0
  }

  Log.line("usage: sparse STEP_MIB up|down|zeros")
  2
}
