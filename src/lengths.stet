// Which lengths a blank may be cut to, and which are passed over.
//
// A longer tube has more room below its mark, but moves the mark toward any hole with an `at`. So
// the lengths that aren't passed over are one unbroken range.
part proofs/lengths

import ./flute { Cut, Flute, Length }
import ./layout { fits_along, is_above, is_drillable }
import ./mark

// Whether a tube is a design's in all but its length and the ranges of its holes.
pub spec fn is_made_from(tube: Flute, design: Flute) -> Bool {
  flute.is_cut_from(tube.bore, design.bore)
    and identical((tube.wall, tube.mouth, tube.gap), (design.wall, design.mouth, design.gap))
    and identical(tube.celsius, design.celsius)
    and identical(tube.notes, design.notes)
    and tube.holes.size == design.holes.size
    and every i, hole in design.holes { tube.holes[i].diameter == hole.diameter }
}

pub spec fn is_usable(design: Flute, length: Int) -> Bool {
  any centers: List<Int> { mark.allows(design, length, centers) }
}

pub spec fn is_longest_usable(design: Flute, length: Int) -> Bool {
  is_usable(design, length) and every other: Int { other <= length or not is_usable(design, other) }
}

spec fn is_layout(design: Flute, length: Int, centers: [Int], with_mark: Bool) -> Bool {
  fits_along(design, length, centers) and (not with_mark or mark.is_kept(design, length, centers))
}

spec fn can_lay_out(design: Flute, length: Int, with_mark: Bool) -> Bool {
  any centers: List<Int> { is_layout(design, length, centers, with_mark) }
}

// The blank cut to this length, with that tube's mark in the ranges of its holes.
pub fn tube(design: Flute, length: Length) -> Flute {
  claim result.foot() == length and is_made_from(result, design)
  claim every i, hole in design.holes { result.holes[i].is_within(hole) }
  claim every centers: List<Int> {
    if is_usable(design, length) {
      is_drillable(result, centers) == mark.allows(design, length, centers)
    }
  }

  cut = design.cut_to(length)
  proof cut_has_the_same_layouts(design, cut)
  mark.apply(cut)
}

// To a proof, this is none if the call doesn't return.
pub fn try_tube(design: Flute, length: Length) -> Flute? { tube(design, length) }

// The lengths that aren't passed over. If the holes fit at none, it fails as for the longest.
pub fn usable(design: Flute) -> Cut {
  claim fails == not layout.has_room(design)
  claim every length: Int {
    if succeeds { result.has(length) == is_usable(design, length) }
  }

  longest = design.lengths().longest
  last = last_centers(design, longest)
  longest_marked = longest_keeping_mark(design, last)
  proof mark_is_kept_up_to(design, last, longest_marked)
  if longest_marked >= design.lengths().shortest
      and has_layout(design, longest_marked, with_mark: true) {
    return lengths_up_to(design, longest_marked, with_mark: true)
  }

  lengths_up_to(design, longest, with_mark: false)
}

// The holes packed toward the foot of a tube of this length.
fn last_centers(design: Flute, length: Length) -> List<Int> {
  claim if succeeds { fits_along(design, length, result) }
  claim every other: List<Int> {
    if fits_along(design, length, other) { succeeds and is_above(other, result) }
  }

  cut = design.cut_to(length)
  layout.extremes(cut).1
}

// The longest tube, up to the end of the range, whose mark these holes are all at or beyond.
fn longest_keeping_mark(design: Flute, centers: [Int]) -> Int {
  require centers.size == design.holes.size
  claim every length: Int {
    (length <= result)
      == (length <= design.lengths().longest and mark.is_kept(design, length, centers))
  }

  mouth = design.mouth.center
  var longest: Int = design.lengths().longest
  for i, hole in design.holes {
    if not hole.has_at { longest = min(longest, mouth + 4 * (centers[i] - mouth)) }
  }

  longest
}

fn has_layout(design: Flute, length: Length, with_mark: Bool) -> Bool {
  proved require design.lengths().has(length)
  claim result == can_lay_out(design, length, with_mark)

  last = last_centers(design, length) catch _ { return false }
  not with_mark or length <= longest_keeping_mark(design, last)
}

// Given a length that has a layout, bisects for the shortest one that does.
fn lengths_up_to(design: Flute, longest: Length, with_mark: Bool) -> Cut {
  proved require design.lengths().has(longest), can_lay_out(design, longest, with_mark)
  claim result.longest == longest and design.lengths().has(result.shortest)
  claim every length in design.lengths().shortest..=longest {
    result.has(length) == can_lay_out(design, length, with_mark)
  }

  proof lengths_are_unbroken(design, longest, with_mark)
  var low = design.lengths().shortest, high = longest
  while low < high {
    invariant design.lengths().shortest <= low <= high <= longest
      and can_lay_out(design, high, with_mark)
    invariant every length in design.lengths().shortest..low {
      not can_lay_out(design, length, with_mark)
    }

    middle = (low + high) / 2
    if has_layout(design, middle, with_mark) { high = middle } else { low = middle + 1 }
  }

  Cut { shortest: high, longest }
}

pub spec fn can_land(design: Flute, hole: Int, center: Int) -> Bool {
  any length: Int {
    any centers: List<Int> {
      mark.allows(design, length, centers) and centers.get(hole) == center
    }
  }
}

// The nearest to the mouth that each hole can land, and the furthest, at any usable length.
pub fn extremes(design: Flute) -> (List<Int>, List<Int>) {
  claim if succeeds {
    result.0.size == design.holes.size and result.1.size == design.holes.size
  }

  claim every length: Int {
    every centers: List<Int> {
      if mark.allows(design, length, centers) {
        succeeds and is_above(result.0, centers) and is_above(centers, result.1)
      }
    }
  }

  claim if succeeds {
    every hole in 0..design.holes.size {
      every center in result.0[hole]..=result.1[hole] { can_land(design, hole, center) }
    }
  }

  range = usable(design)
  (first, _) = layout.extremes(tube(design, range.shortest))
  last = last_centers(design, range.longest)
  proof holes_land_between(design, range, first, last)
  (first, last)
}
