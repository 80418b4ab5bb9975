// Opens the demo's image from a process of its own, for test/in_use.sh.
//
//     hold FOLDER [TEXT]
//
// It prints what the image holds. Or else it writes TEXT, and keeps the image open for a minute.

import ./image { Image }

fn main() -> u8 {
  match Env.args() {
    [folder] => {
      image = Image.open("{folder}")
      Console.print(image.read(0, image.size()).utf8_lossy())
    }
    [folder, text] => {
      var image = Image.open("{folder}")
      image.write(0, text)
      Log.line("holding")
      _ = Timer.sleep(1m)
    }
    else => {
      Log.line("usage: hold FOLDER [TEXT]")
      return 2
    }
  }

  0
}
