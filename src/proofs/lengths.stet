part of lengths

proof fn cut_has_the_same_layouts(design: Flute, cut: Flute) {
  require identical(cut, Flute { ..design, bore: cut.bore, cut: none })
  claim every centers: List<Int> {
    is_drillable(cut, centers) == fits_along(design, cut.foot(), centers)
  }

  claim every centers: List<Int> {
    mark.is_kept(cut, cut.foot(), centers) == mark.is_kept(design, cut.foot(), centers)
  }
}

// Each hole of `upper` is moved toward the foot by `shift`, but not past its place in `lower`.
spec fn shifted(upper: [Int], lower: [Int], shift: Int) -> [Int] {
  claim result.size == min(upper.size, lower.size)
  claim every i, center in result { center == min(upper[i] + shift, lower[i]) }

  range_list(0, min(upper.size, lower.size)).map(i => min(upper[i] + shift, lower[i]))
}

// If the foot moves as far as the holes do, they still fit, and the mark doesn't catch up with
// them.
proof fn can_shift(design: Flute, short: Int, upper: [Int], long: Int, lower: [Int], shift: Int) {
  require fits_along(design, short, upper), fits_along(design, long, lower), shift >= 0

  spec length = min(short + shift, long)
  spec moved = shifted(upper, lower, shift)
  claim fits_along(design, length, moved)
  claim if mark.is_kept(design, short, upper) and mark.is_kept(design, length, lower) {
    mark.is_kept(design, length, moved)
  }
}

proof fn can_lay_out_between(
  design: Flute,
  short: Length,
  length: Length,
  long: Length,
  lower: [Int],
  with_mark: Bool,
) {
  require short <= length <= long, can_lay_out(design, short, with_mark)
  require fits_along(design, long, lower), not with_mark or mark.is_kept(design, length, lower)
  claim can_lay_out(design, length, with_mark)

  prove every upper: List<Int> {
    if is_layout(design, short, upper, with_mark) { can_lay_out(design, length, with_mark) }
  } by {
    can_shift(design, short, upper, long, lower, length - short)
  }
}

proof fn lengths_are_unbroken(design: Flute, long: Length, with_mark: Bool) {
  require can_lay_out(design, long, with_mark)
  claim every short in 0..=long {
    every length in short..=long {
      if can_lay_out(design, short, with_mark) { can_lay_out(design, length, with_mark) }
    }
  } by {
    prove every lower: List<Int> {
      if is_layout(design, long, lower, with_mark) { can_lay_out(design, length, with_mark) }
    } by {
      can_lay_out_between(design, short, length, long, lower, with_mark)
    }
  }
}

// If the mark can be kept at all, the longest tube that keeps it is the one where `last` does.
proof fn mark_is_kept_up_to(design: Flute, last: [Int], limit: Int) {
  spec longest = design.lengths().longest

  require fits_along(design, longest, last)
  require every other: List<Int> {
    if fits_along(design, longest, other) { is_above(other, last) }
  }

  require limit <= longest,
    every length: Int {
      (length <= limit) == (length <= longest and mark.is_kept(design, length, last))
    }

  claim every length in design.lengths().shortest..=longest {
    if can_lay_out(design, length, true) { length <= limit and can_lay_out(design, limit, true) }
  } by {
    can_lay_out_between(design, length, limit, longest, last, true)
  }
}

// `first` is packed toward the mouth on the shortest usable tube, and `last` toward the longest's
// foot.
proof fn holes_land_between(design: Flute, range: Cut, first: List<Int>, last: List<Int>) {
  require every length: Int { range.has(length) == is_usable(design, length) }
  require mark.allows(design, range.shortest, first), fits_along(design, range.longest, last)
  require every other: List<Int> {
    if mark.allows(design, range.shortest, other) { is_above(first, other) }
  }

  require every other: List<Int> {
    if fits_along(design, range.longest, other) { is_above(other, last) }
  }

  claim every length: Int {
    every centers: List<Int> {
      if mark.allows(design, length, centers) {
        is_above(first, centers) and is_above(centers, last)
      }
    }
  } by {
    can_shift(design, range.shortest, first, length, centers, 0)
    prove mark.allows(design, range.shortest, shifted(first, centers, 0))
    prove is_above(first, shifted(first, centers, 0))
  }

  claim every hole in 0..design.holes.size {
    every center in first[hole]..=last[hole] { can_land(design, hole, center) }
  } by {
    spec shift = center - first[hole]
    can_shift(design, range.shortest, first, range.longest, last, shift)
  }

  prove is_usable(design, range.longest)
}
