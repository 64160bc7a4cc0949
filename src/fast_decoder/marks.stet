// A sparse set of numbers, which is given as words of bits. A loop over each word's bits would
// mispredict once for every word, so this goes through them all in one loop that has no branch.
import masks

const max_words = 64

type WordCount = Int where 0 <= it <= max_words

// Only the words that have a bit set are kept. The spare item is read, and never used.
pub type Marks {
  words: [u64; max_words + 1] = [0; max_words + 1],
  firsts: [u16; max_words + 1] = [0; max_words + 1],
  count: WordCount = 0,
}

pub fn Marks.new() -> Marks { Marks {} }

// Adds the number `first + k` for each bit k of the word.
pub inline fn Marks.add(edit self, first: u16, word: u64) {
  @words[@count] = word
  @firsts[@count] = first
  @count += Int(word != 0)
}

// Removes the numbers, and visits them in the order of their words, from each one's lowest bit.
pub inline fn Marks.drain(edit self, visit: fn(Int)) {
  count = replace(edit @count, 0)
  var at = 0, word = @words[0]
  while at < count {
    visit(Int(@firsts[at]) + masks.first_set_bit(word))
    (rest, following) = (masks.clear_first_set_bit(word), @words[at + 1])
    at += Int(rest == 0)
    word = if rest == 0 { following } else { rest }
  }
}
