// Which lengths a blank may be cut to, and which are passed over.
//
// A longer tube has more room below its mark, but moves the mark toward any hole with an `at`. So
// the lengths that aren't passed over are one unbroken range.
import ./flute { Cut, Flute, Length }
import ./layout
import ./mark

pub spec fn is_usable(design: Flute, length: Int) -> Bool {
  any centers: List<Int> { mark.allows(design, length, centers) }
}

// The blank cut to this length, with that tube's mark in the ranges of its holes.
pub fn tube(design: Flute, length: Length) -> Flute { mark.apply(design.cut_to(length)) }

// The lengths that aren't passed over. If the holes fit at none, it fails as for the longest.
pub fn usable(design: Flute) -> Cut {
  longest = design.lengths().longest
  (_, last) = layout.extremes(design.cut_to(longest))
  longest_marked = longest_keeping_mark(design, last)
  if longest_marked >= design.lengths().shortest
      and has_layout(design, longest_marked, with_mark: true) {
    return lengths_up_to(design, longest_marked, with_mark: true)
  }

  lengths_up_to(design, longest, with_mark: false)
}

// The longest tube, up to the end of the range, whose mark these holes are all at or beyond.
fn longest_keeping_mark(design: Flute, centers: [Int]) -> Int {
  mouth = design.mouth.center
  var longest: Int = design.lengths().longest
  for i, hole in design.holes {
    if not hole.has_at { longest = min(longest, mouth + 4 * (centers[i] - mouth)) }
  }

  longest
}

fn has_layout(design: Flute, length: Length, with_mark: Bool) -> Bool {
  (_, last) = layout.extremes(design.cut_to(length)) catch _ { return false }
  not with_mark or length <= longest_keeping_mark(design, last)
}

// Given a length that has a layout, bisects for the shortest one that does.
fn lengths_up_to(design: Flute, longest: Length, with_mark: Bool) -> Cut {
  var low = design.lengths().shortest, high = longest
  while low < high {
    middle = (low + high) / 2
    if has_layout(design, middle, with_mark) { high = middle } else { low = middle + 1 }
  }

  Cut { shortest: high, longest }
}

// The nearest to the mouth that each hole can land, and the furthest, at any usable length.
pub fn extremes(design: Flute) -> (List<Int>, List<Int>) {
  Cut { shortest, longest } = usable(design)
  (layout.extremes(tube(design, shortest)).0, layout.extremes(design.cut_to(longest)).1)
}
