import sumtree { BlockSizesDiffer, Damage, DamagedTree, Node, OutOfRange, RecordFault }

const node = Node { level: 2, index: 5 }

expect "{Damage.block(7)}" == "block 7 disagrees with its checksum"
expect "{Damage.node(node)}" == "tree node 5 on level 2 disagrees with its children"
expect "{DamagedTree.this(node)}".starts_with("in this tree, node 5 on level 2")
expect "{DamagedTree.other(node)}".starts_with("in the other tree, node 5 on level 2")
expect "{OutOfRange { at: 8, size: 3, file_size: 10 }}".starts_with("3 bytes at 8 are out of range")
expect "{BlockSizesDiffer { this: 4, other: 5 }}".ends_with("of 4 bytes with blocks of 5")
expect "{RecordFault.damaged_node(node)}".contains("meets tree node 5 on level 2")
