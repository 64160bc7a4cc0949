fn Queue.rounds(edit self) -> List<List<u16>> {
  var rounds = List<List<u16>>()
  loop {
    var roots = List<u16>()
    @drain_smallest(root => roots.push(root))
    if roots.is_empty() { return rounds }
    rounds.push(roots)
  }
}

test "the smallest come first, and of those the latest" {
  var queue = Queue()
  queue.reserve(150)
  for root in 0..150 { _ = queue.offer(u16(root), u16(9 - root % 3), odd) }
  expect queue.rounds() == [149, 148, 147].map(last => List.filled_by(50, i => u16(last - 3 * i)))
}

test "a cluster waits once, and only while it's odd and hasn't merged" {
  var queue = Queue()
  queue.reserve(6)
  slots = [1, 2, 3].map(root => queue.offer(u16(root), 5, odd))
  expect queue.offer(3, 5, slots[2]) == slots[2] and queue.offer(4, 5, even) == even
  expect queue.merge(slots[0], odd) == even and queue.merge(even, slots[1]) == odd
  expect queue.rounds() == [[3]]
}
