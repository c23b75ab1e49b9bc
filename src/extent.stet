// How far one search went, or several between them.
//
// A search that a limit cuts short has tried every sequence up to its depth, and maybe some that
// are one call longer. Among several searches, the least such depth is the cut:
// - Up to the cut, every search has found all that there is. So that's the depth to report.
// - An example that's one call longer is still a shortest one, but a search may have missed it.
// - An example that's longer than that may not be a shortest one.
import ./search { Search }

// The defaults are the extent of no searches at all.
pub data Extent {
  deepest: Size = 0,          // the greatest depth that any search finished
  longest_tried: Size = 0,    // the most calls in a sequence that any search tried
  is_exhausted: Bool = true,  // whether every search ran out of states
  cut_depth: Size? = none,    // the least depth of any search that was cut short
}

pub fn Extent.of(search: Search) -> Extent {
  claim result.depth() == search.depth and result.is_exhausted == search.is_exhausted()

  Extent {
    deepest: search.depth,
    longest_tried: search.longest_tried,
    is_exhausted: search.is_exhausted(),
    cut_depth: if search.is_cut_short() { search.depth } else { none },
  }
}

pub fn Extent.add(edit self, other: Extent) {
  @deepest = max(@deepest, other.deepest)
  @longest_tried = max(@longest_tried, other.longest_tried)
  @is_exhausted = @is_exhausted and other.is_exhausted
  if other.cut_depth is some(cut) { @cut_depth = min(@cut_depth else cut, cut) }
}

// Every search has gone to this depth, or else to its end.
pub fn Extent.depth(self) -> Size { @cut_depth else @deepest }

pub fn Extent.is_cut_short(self) -> Bool { @cut_depth is not none }

// Returns whether a search was cut short before it had tried every sequence of this length.
pub fn Extent.is_cut_before(self, length: Int) -> Bool { @cut_depth is some(cut) and cut < length }

pub fn Extent.has_tried_longer(self) -> Bool { @longest_tried > @depth() }

// The terms that the claims use. `asked` is the depth that the searches were asked for.

// They only stopped short if there was nothing left to try, or one was cut short.
pub spec fn Extent.reaches(self, asked: Int) -> Bool {
  if @cut_depth is some(cut) {
    cut < asked and @deepest <= asked and not @is_exhausted
  } else {
    @deepest == asked or (@deepest < asked and @is_exhausted)
  }
}

// Every search has to find whatever a sequence of this length shows.
pub spec fn Extent.includes(self, length: Int, asked: Int) -> Bool {
  length <= (@cut_depth else asked) or @is_exhausted
}

// The most calls that a listed example may have.
pub spec fn Extent.max_example_size(self) -> Int {
  if @cut_depth is some(cut) { cut + 1 } else { @deepest }
}
