import sumtree { Damage, Memory, NeedsRefresh, Node, OutOfRange, RecordFault, Replay, Tree }
import xxh
import ../core/plain
import ./fakes { Bottomless }
import ./samples {
  alphabet, blocks, letters_a, noise, noisy_file, tree_of_letters, with_damaged_sum,
}

// Returns the tree after three changes, and a checkpoint of each.
fn three_checkpoints() -> (Tree, List<u8>, List<u8>, List<u8>) {
  var (tree, file) = alphabet()
  tree.write(edit file, 5, "X")
  tree.refresh()
  a = tree.checkpoint()
  tree.append(edit file, "123")
  expect tree.checkpoint() fails NeedsRefresh {}
  tree.refresh()
  b = tree.checkpoint()
  tree.truncate(edit file, 10)
  tree.append_zeros(edit file, 6)
  tree.refresh()
  c = tree.checkpoint()
  (tree, a, b, c)
}

fn report(checkpoints: Size, bytes_used: Size, fault: RecordFault? = none) -> Replay {
  Replay { checkpoints, bytes_used, fault, in_doubt: [] }
}

test "a replay gives the tree of the last checkpoint" {
  (live, a, b, c) = three_checkpoints()
  var tree = alphabet().0
  expect tree.replay(a + b + c) == report(3, a.size + b.size + c.size)
  expect tree.size == 16 and tree.root() == 2011908810815917961
  expect tree.to_bytes() == live.to_bytes()
}

test "a record that's cut anywhere, or has any bit flipped, isn't applied" {
  (_, a, b, c) = three_checkpoints()
  var broken = List.filled_by(c.size - 1, size => copy c[..size + 1])
  for bit in 0..8 * c.size {
    var flipped = copy c
    flipped[bit / 8] ^= u8(1) << (bit % 8)
    broken.push(flipped + List.filled(100, u8(0)))
    broken.push(flipped)
  }

  for record in broken {
    var tree = alphabet().0
    expect tree.replay(a + b + record) == report(2, a.size + b.size, :torn_or_damaged)
    expect tree.size == 29 and tree.root() == 5512231034407769222
  }
}

test "a journal carries on from where a replay stopped" {
  (_, a, b, c) = three_checkpoints()
  var live = alphabet().0, file = Memory { bytes: "abcdeXghijklmnopqrstuvwxyz123".bytes }
  _ = live.replay(a + b + c[..30])
  live.write(edit file, 27, "more")
  live.refresh()
  journal = a + b + live.checkpoint()

  var tree = alphabet().0
  expect tree.replay(journal) == report(3, journal.size)
  expect tree.to_bytes() == live.to_bytes()
}

test "a replay says why it stopped" {
  (_, a, b, c) = three_checkpoints()
  for (journal, expected) in [
    (a + b + c + List.filled(100, u8(0)), report(3, a.size + b.size + c.size, :torn_or_damaged)),
    (a + c, report(1, a.size, :does_not_follow)),
    (a + a, report(1, a.size, :does_not_follow)),
    (b, report(0, 0, :does_not_follow)),
    (List<u8>(), report(0, 0)),
  ] {
    var tree = alphabet().0
    expect tree.replay(journal) == expected
  }
}

test "a replay is refused while a refresh is due" {
  var (tree, file) = alphabet()
  tree.append(edit file, "!")
  expect tree.replay([]) fails NeedsRefresh {}
}

test "a checkpoint starts from when the tree was made, whether or not it's been saved since" {
  var file = Memory { bytes: noise(each(0, 5000)) }
  var live = if file.bytes.is_empty() { Tree.new(4) } else { Tree.build(file, 4) }
  var tree = Tree.from_bytes(live.to_bytes())
  live.write(edit file, 0, "X")
  live.refresh()
  saved = live.to_bytes()
  checkpoint = live.checkpoint()
  expect checkpoint.size <= 256 + 32
  expect tree.replay(checkpoint) == report(1, checkpoint.size) and tree.to_bytes() == saved
}

test "cuts and zeros take no room in a checkpoint, however many there are" {
  var (live, file) = alphabet()
  var tree = copy live
  live.truncate(edit file, 9)
  for _ in 0..100 {
    live.append_zeros(edit file, 7)
    live.truncate(edit file, live.size - 2)
  }

  live.refresh()
  checkpoint = live.checkpoint()
  expect checkpoint.size <= 256
  expect tree.replay(checkpoint).fault is none and tree.to_bytes() == live.to_bytes()
}

test "only a damaged node on its own paths stops a checkpoint" {
  var file = letters_a(), live = Tree.build(file, 1)
  live.write(edit file, 0, "X")
  live.refresh()
  checkpoint = live.checkpoint()

  var tree = with_damaged_sum(tree_of_letters(), 299)
  expect tree.replay(checkpoint) == report(1, checkpoint.size)
  expect tree.read(file, 0, 1) == "X".bytes
  expect tree.read(file, 299, 1) fails Damage.node(Node { level: 1, index: 18 })

  damaged = with_damaged_sum(tree_of_letters(), 1)
  tree = copy damaged
  expect tree.replay(checkpoint) == report(0, 0, :damaged_node(Node { level: 1, index: 0 }))
  expect tree.to_bytes() == damaged.to_bytes()
}

// Returns the checkpoint of a rebuild and then a write.
fn rebuild_and_write(edit tree: Tree, edit file: Memory) -> List<u8> {
  tree.rebuild_nodes()
  tree.write(edit file, 0, "X")
  tree.refresh()
  tree.checkpoint()
}

test "a checkpoint repeats a rebuild" {
  var file = letters_a(), live = with_damaged_sum(tree_of_letters(), 299), tree = copy live
  checkpoint = rebuild_and_write(edit live, edit file)
  expect tree.replay(checkpoint) == report(1, checkpoint.size)
  expect tree.root() == 10118713748003507105 and tree.to_bytes() == live.to_bytes()
  expect tree.read(file, 299, 1) fails Damage.block(299)
}

test "a rebuild isn't repeated over other sums than those that it had" {
  sound = tree_of_letters()
  damaged = with_damaged_sum(sound, 299)
  for (rebuilt, loaded, fault) in [
    (sound, damaged, RecordFault.damaged_node(Node { level: 1, index: 18 })),
    (damaged, sound, RecordFault.does_not_follow),
  ] {
    var file = letters_a(), live = copy rebuilt, tree = copy loaded
    expect tree.replay(rebuild_and_write(edit live, edit file)) == report(0, 0, fault)
    expect tree.to_bytes() == loaded.to_bytes()
  }
}

test "only the first checkpoint after a rebuild repeats it" {
  var live = tree_of_letters()
  damaged = with_damaged_sum(live, 318)
  live.rebuild_nodes()
  for expected in [live.to_bytes(), damaged.to_bytes()] {
    var tree = copy damaged
    expect tree.replay(live.checkpoint()).fault is none and tree.to_bytes() == expected
  }
}

test "the checkpoints of a sparse TiB are as small as its changes" {
  var file = Bottomless {}, live = Tree.new(), tree = Tree.from_bytes(live.to_bytes())
  live.append_zeros(edit file, 1 << 40)
  live.refresh()
  grown = live.checkpoint()
  for round in 0..5 {
    data = noise(4096, seed: round)
    for step in 0..1000 { live.write(edit file, step * 268_399 * 4096, data) }
    live.refresh()
  }

  written = live.checkpoint()
  idle = live.checkpoint()
  expect grown.size <= 256 and written.size <= 32_256 and idle.size <= 256

  journal = grown + written + idle
  expect tree.replay(journal) == report(3, journal.size) and tree.root() == live.root()
}

test "the blocks in doubt are those of the notices since the last checkpoint that was applied" {
  (live, a, b, _) = three_checkpoints()
  longer = Tree.build(noisy_file(40), 4)
  notices =
    [(40, 1), (3, 2), (17, 0), (8, 1), (0, 1)].flat_map(((at, size)) => longer.notice(at, size))
  passed = live.notice(20, 1) + a + notices
  var tree = alphabet().0
  replay = tree.replay(passed + b[..each(0, 50)])
  expect replay.in_doubt == [blocks(0, 2), blocks(10, 10)] and replay.bytes_used == passed.size

  tree = alphabet().0
  expect tree.replay(passed + a + live.notice(20, 1)).in_doubt == replay.in_doubt
}

test "a notice that starts past the end covers the gap too, unless it's empty" {
  var tree = alphabet().0
  expect tree.notice(33, 3) == tree.notice(26, 10)
  expect tree.replay(tree.notice(33, 3)).in_doubt == [blocks(6, 8)]
  expect tree.replay(tree.notice(33, 0)).in_doubt == []
}

test "a notice can be given at any time, for any bytes that a file could have" {
  var (tree, file) = alphabet()
  tree.append(edit file, "!")
  notice = tree.notice(1, (1 << 56) - 1)
  expect notice.size <= 64 and tree.needs_refresh()
  for (at, size) in [(-1, 1), (5, -1), (1, 1 << 56), ((1 << 56) + 1, 0), (1, Int.max_value())] {
    expect tree.notice(at, size) fails OutOfRange { at, size, file_size: 27 }
  }

  tree.refresh()
  expect tree.replay(notice + tree.notice(1 << 56, 0)).in_doubt == [blocks(0, (1 << 54) - 1)]
}

// Returns what a call gave, or why it was refused.
fn outcome(call: fn() -> List<u8> fails Damage | OutOfRange) -> Text {
  "{call().map(byte => Int(byte))}" catch refusal { "{refusal}" }
}

test "a change is given its notice just if it would be accepted, and is otherwise refused alike" {
  var file = noisy_file(70), tree = Tree.build(file, 2)
  for at in [3, 20, 69] { file.bytes[at] ^= 1 }
  if each(none, some(0), some(16), some(34)) is some(word) { tree = with_damaged_sum(tree, word) }

  for at in -1..=73 {
    expect outcome(() => tree.notice_of_truncation(file, at)) == outcome(() => {
      var changed = copy tree, bytes = copy file
      changed.truncate(edit bytes, at)
      tree.notice(at, 70 - at)
    })

    for size in [0, 1, 2, 3, 40] {
      expect outcome(() => tree.notice_of_write(file, at, size)) == outcome(() => {
        var changed = copy tree, bytes = copy file
        changed.write(edit bytes, at, noise(size))
        tree.notice(at, size)
      })
    }
  }
}

fn record(signature: Str, body: [u64]) -> List<u8> {
  var bytes = copy signature.bytes
  bytes.put_le64(u64(8 * body.size))
  for word in body { bytes.put_le64(word) }
  bytes.put_le64(xxh.xxh64(bytes))
  bytes
}

test "a record is a signature, a size, a body and a sum" {
  (live, a, _, _) = three_checkpoints()
  expect a == record("sumstep1", [alphabet().0.root(), 26, 7, 0, 0, 1, plain.block_sum("eXgh")])
  expect live.notice(5, 3) == record("sumnote1", [5, 8])
}

type Word = small(u8) | large(u64)

test "a record with a good sum applies wholly or not at all, whatever it says" (
  size: u8,
  words: List<Word>,
) {
  before = alphabet().0
  var tree = copy before, body: List<u64> = [before.root(), u64(size)]
  for word in words {
    body.push(match word {
      :small(number) => u64(number % 10)
      :large(number) => number
    })
  }

  if tree.replay(record("sumstep1", body)).fault is none {
    expect tree.size == size and tree.root() == tree.rebuild_nodes()
  } else {
    expect tree.to_bytes() == before.to_bytes()
  }
}
