test "marks behave as a set, before and after they're drained" (rounds: List<List<u16>>) {
  var marks = Marks.new()
  for indexes in rounds {
    for index in indexes { marks.add(index) }
    expect marks.is_empty() == indexes.is_empty()
    for index in indexes {
      for near in [index, index ^ 1, index ^ 64, index ^ 1024] {
        expect marks.has(near) == indexes.has(near)
      }
    }

    var drained = List<u16>()
    while not marks.is_empty() {
      (first, words) = marks.pop_page()
      for bit in 0..page_bits {
        if ((words[bit / 64] >> (bit % 64)) & 1) == 1 { drained.push(u16(first + bit)) }
      }
    }

    expect drained.sorted() == Set.of(indexes).keys().sorted()
    expect marks.is_empty() and not indexes.any(index => marks.has(index))
  }
}
