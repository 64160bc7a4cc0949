// The odd clusters that are waiting to grow, each named by its root.
//
// There's a list of entries for each size of cluster. Clusters never shrink, so one pass over the
// sizes finds the smallest for all of a garden's rounds.
import ../garden/torus { SpotCount }

// Ends a linked list.
const end = u32.max_value()

// If a cluster stops waiting, its entry is left to be skipped.
type Entry { root: u32, next: u32 }

pub type SizeQueue {
  pub readonly sizes: List<u32>,  // By root. It's 0 for a spot that isn't waiting.
  pub readonly smallest: Size = 1,
  pub readonly entries: List<Entry> = [],
  first_entry_by_size: List<u32>,
}
  claim @smallest >= 1 and @entries.size <= end and @first_entry_by_size.size == @sizes.size + 1
  claim every first in @first_entry_by_size { first == end or first < @entries.size }
  claim every i, entry in @entries {
    entry.root < @sizes.size and (entry.next == end or entry.next < i)
  }

  // Each cluster that's waiting will be found.
  claim every root, size in @sizes {
    size == 0
      or (@smallest <= size <= @sizes.size
        and is_listed(@entries, @first_entry_by_size[size], root))
  }

spec fn is_listed(entries: [Entry], at: Int, root: Int) -> Bool {
  decreases at

  0 <= at < entries.size
    and (entries[at].root == root
      or (entries[at].next < at and is_listed(entries, entries[at].next, root)))
}

pub fn SizeQueue.new(spots: SpotCount) -> SizeQueue {
  claim result.sizes.size == spots

  SizeQueue { sizes: List.filled(spots, 0), first_entry_by_size: List.filled(spots + 1, end) }
}

pub fn SizeQueue.clear(edit self) {
  claim @sizes.size == old @sizes.size and @smallest == 1 and @entries.size == 0
  claim every size in @sizes { size == 0 }

  @sizes.fill(0)
  @smallest = 1
  @entries.clear()
  @first_entry_by_size.fill(end)
}

pub inline fn SizeQueue.add(edit self, root: u32, size: u32) {
  require root < @sizes.size, @smallest <= size <= @sizes.size, @entries.size < end
  claim @sizes == (old @sizes).with_item_at(root, size)
  claim @smallest == old @smallest and @entries.size == old @entries.size + 1

  entry = Entry { root, next: @first_entry_by_size[size] }

  @sizes[root] = size
  @first_entry_by_size[size] = u32(@entries.size)
  @entries.push(entry)
}

// Does nothing if that cluster isn't waiting.
pub inline fn SizeQueue.remove(edit self, root: u32) {
  require root < @sizes.size
  claim @sizes == (old @sizes).with_item_at(root, 0)
  claim @smallest == old @smallest and @entries.size == old @entries.size

  @sizes[root] = 0
}

// Replaces `roots` with all of the clusters that have the smallest size, the latest first.
pub fn SizeQueue.take_smallest(edit self, edit roots: List<u32>) {
  proved require any size in @sizes { size != 0 }
  claim never panics
  claim terminates
  claim @sizes.size == old @sizes.size and @entries.size == old @entries.size
  claim roots.size > 0 and is_taken(roots, old @sizes, @sizes, @smallest)
  claim every size in @sizes { size != @smallest }

  roots.clear()
  loop {
    decreases @sizes.size + 1 - @smallest

    var at = replace(edit @first_entry_by_size[@smallest], end)
    while at != end {
      invariant at == end or at < @entries.size
      invariant is_taken(roots, old @sizes, @sizes, @smallest)
      invariant every root, size in @sizes {
        if size == @smallest { is_listed(@entries, at, root) }
      }

      decreases if at == end { 0 } else { at + 1 }

      Entry { root, next } = @entries[at]
      if @sizes[root] == @smallest {
        @sizes[root] = 0
        roots.push(root)
      }

      at = next
    }

    if not roots.is_empty() { return }
    @smallest += 1
  }
}

// Whether just these roots stopped waiting, each of which had this size and is listed once.
pub spec fn is_taken(roots: [u32], before: [u32], after: [u32], size: Int) -> Bool {
  after.size == before.size
    and (every root in roots {
      root < before.size and before[root] == size and after[root] == 0
    })
    and (every root in 0..before.size {
      after[root] == before[root] or any each in roots { each == root }
    })
    and (every j in 0..roots.size {
      every i in 0..j { roots[i] != roots[j] }
    })
}
