import sumtree { Memory, Tree }
import ../core/plain
import ./samples { noisy_file }

test "a built tree has the plain tree's root" {
  file = noisy_file(each(0, 1, 48, 49, 1000))
  block_size = each(1, 3, 4096, 1 << 56)
  expect Tree.build(file, block_size).root() == plain.root(file.bytes, block_size)
}

test "blocks may cross or exceed the pieces that a build reads" {
  file = noisy_file(each(262_144, 600_000))
  block_size = each(1000, 300_000)
  expect Tree.build(file, block_size).root() == plain.root(file.bytes, block_size)
}

// These were worked out in Python, with the reference xxHash library.
test "roots that users have stored stay valid" {
  file = Memory { bytes: "The quick brown fox jumps over the lazy dog".bytes }
  expect Tree.new().root() == 0x137f_6672_e37e_c82b
  expect Tree.build(file).root() == 0x11ea_1ef0_fc99_d97b
  expect Tree.build(file, 2).root() == 0xdcd1_4987_3a61_9cac
}
