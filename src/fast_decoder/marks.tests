test "it visits each bit that's set, once and in order" (words: List<u64>) {
  var marks = Marks(), expected = List<Int>(), visited = List<Int>()
  for index, word in words.first_items(max_words) {
    marks.add(u16(64 * index), word)
    for k in 0..64 {
      if (word >> k) & 1 == 1 { expected.push(64 * index + k) }
    }
  }

  for _ in 0..2 { marks.drain(number => visited.push(number)) }
  expect visited == expected
}
