// How many of a run of gardens got each verdict.
import ../garden/tunnels { Verdict }

pub type Number = Int where it >= 0

// It counts the gardens that are numbered `first..end`. They can only be added in that order, so
// none is left out or counted twice.
pub type Tally {
  pub readonly first: Number,
  pub readonly end: Number,
  pub readonly safe: Number = 0,
  pub readonly east_west: Number = 0,
  pub readonly north_south: Number = 0,
  pub readonly both_ways: Number = 0,
}
  claim @safe + @east_west + @north_south + @both_ways == @end - @first

pub spec fn Tally.count_of(self, verdict: Verdict) -> Int {
  match verdict {
    :hills_left => 0
    :safe => @safe
    :loop_east_west => @east_west
    :loop_north_south => @north_south
    :loop_both_ways => @both_ways
  }
}

pub fn Tally.starting_at(first: Number) -> Tally {
  claim result.first == first and result.end == first

  Tally { first, end: first }
}

pub fn Tally.add(edit self, _garden: Number, verdict: Verdict) {
  proved require _garden == @end
  proved require verdict != :hills_left  // The decoder clears every garden that's scored.
  claim @first == old @first and @end == _garden + 1
  claim every each: Verdict {
    @count_of(each) == (old self).count_of(each) + Int(each == verdict)
  }

  match verdict {
    :hills_left => panic("the decoder left a molehill")
    :safe => @safe += 1
    :loop_east_west => @east_west += 1
    :loop_north_south => @north_south += 1
    :loop_both_ways => @both_ways += 1
  }

  @end += 1
}

pub fn Tally.append(edit self, later: Tally) {
  proved require later.first == @end
  claim @first == old @first and @end == later.end
  claim every each: Verdict {
    @count_of(each) == (old self).count_of(each) + later.count_of(each)
  }

  @end = later.end
  @safe += later.safe
  @east_west += later.east_west
  @north_south += later.north_south
  @both_ways += later.both_ways
}
