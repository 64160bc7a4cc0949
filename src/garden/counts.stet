// A lemma about counts, which the proofs of both tunnels and trees use.

pub proof fn count_differs_at_two(
  size: Int,
  a: Int,
  b: Int,
  f: fn(Int) -> Bool,
  g: fn(Int) -> Bool,
) {
  require a != b, 0 <= a, 0 <= b, every i in 0..size { i == a or i == b or f(i) == g(i) }
  claim range_list(0, size).count(f) - Int(a < size and f(a)) - Int(b < size and f(b))
    == range_list(0, size).count(g) - Int(a < size and g(a)) - Int(b < size and g(b))

  if size > 0 { count_differs_at_two(size - 1, a, b, f, g) }
}
