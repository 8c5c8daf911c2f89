# Notes

## Open questions
None.

## Rules that must always hold
1. No hole that I'm told to drill overlaps another hole or the mouth hole, or runs off the tube.
2. If my holes can fit on the tube, and none could land where it's wider than the bore, I get a plan.
3. Every note in my chart is shown, with its error or with a flag that its resonance wasn't found.
4. The errors that I'm shown are those of the very positions that I'm told to drill.
5. A pitch that I'm shown is a real resonance of the modeled flute, and never just where the secant
   steps happened to stop.
6. The vector code predicts exactly what the plain version does, one fingering at a time.
7. If some length and layout that my `cut`, my `at` ranges and the quarter mark allow put my notes in
   tune, the search gets close.
8. A hole with no `at` is never planned nearer the mouth hole than the quarter mark, unless no layout
   at all keeps to the mark, at any length that I allow.
9. The mark never costs me a plan: every design that would get one without it gets one with it.
10. The pitches shown are exactly those of the tube as I'm told to cut and drill it. If I write that
    tube out with each hole `at` its position, I get the same tables. The one exception is a hole
    that's refused then, for being wider than a cut cone's rounded end makes the tube on paper.
11. The cut is within my range, and leaves every hole on the tube with its gap. I'm told that there's
    no room only if no length in the range has any.
12. Unless LONGEST is passed over, I'm told a shorter length only if its plan as drilled is better in
    tune than that for `cut LONGEST`, with the same `ruler` and options.
13. A hole that's already drilled never moves.
14. With no `ruler` line, I get the very positions that the search found. With one, the search is
    the same, and no hole moves by as much as a step. So is the cut, unless its rounded plan is no
    better than that for the longest length that isn't passed over, and then I get that plan.
15. The pitch to trim to is the model's for the cut tube with just its drilled holes, closed.

## Other rules
- "Most nearly in tune" is the least sum of the squared errors in cents, with every note counting the
  same. That cost takes no account of how strong a resonance is.
- The search doesn't move the mouth hole, and only cuts the tube if there's a `cut` line. Without one,
  a note with every hole closed can hardly be tuned, and its error says how far off the tube is.
- A `cut` line is refused if it's misshapen or repeated, if SHORTEST is past LONGEST, if either is past
  the blank's foot, or if the mouth hole would run off a tube of SHORTEST. A mouth hole that doesn't
  fit even the blank is blamed on the `mouth` line.
- Any gain earns a shorter cut, even one that can't be heard. A very wide range may get a tube that
  plays the chart in a higher register. A cut may leave a sliver of a section, and count on it.
- With a `ruler`, each finger hole goes to the nearest position in its `at` range that's a whole
  number of steps from the finished tube's foot, or stays if there's none. Halfway goes toward the
  foot. The mouth hole and the length aren't rounded, and the pitches are for the rounded positions.
- If that would crowd a hole against another, the mouth hole or the foot, or put it above the quarter
  mark, holes may take the ruler's position on their other side, or stay. As few as possible are left
  off the ruler, and then they move as little as possible in all. The report doesn't point them out.
- Two layouts for the same length are only compared before rounding. So with a `ruler`, a range whose
  search ends on LONGEST may get a different plan from `cut LONGEST`, and not always a better one.
- A `ruler` line is refused if it's misshapen or repeated, or if STEP isn't from 0.01 to 5 mm.
- If the holes fit at no length, the message about room is the one for a tube of LONGEST. If they
  wouldn't fit even with no `at`, it has no line number, and names the hole where packing them from
  the foot stops.
- The report's "end of the range" means SHORTEST or LONGEST as written, and not the last length that
  isn't passed over.
- The note is the resonance that the secant steps reach from its intended pitch, so a chart needs no
  register numbers. The steps get one try before a note is `NOT FOUND`.
- A note is `NOT FOUND` if the secant steps don't settle within about half an octave of its intended
  pitch. So is one where they settle on a resonance that's trapped below the open holes, which the
  mouth hole barely feels. The steps have settled once the last is under 0.02 cents, and the waves at
  the mouth hole are within 0.001 radians of each other. A tube of many meters may not get that close.
- A bore section that's steeper than 45 degrees is modeled as a step. One of exactly 45 is a cone.
- Where a fingering has two resonances close together, the one that's shown may be the broader one
  and not the nearer.
- The search counts a `NOT FOUND` note as 700 cents off. A wrong note in the chart that's nearer than
  that pulls the others out of tune, and the worst error may then be on a note that was written right.
  The printed RMS error covers only the notes that were found.
- The same design and options always give the same plan, on any number of cores.
- Positions are whole hundredths of a millimeter. A length is at most 100 m, and so is the bore. A
  diameter is at least 1 mm, and a pitch is from 20 to 20,000 Hz. The temperature is from -50 to 60
  degrees, and the lip covers at most 90 percent.
- A finger hole is refused if it's wider than the bore anywhere that it could go, given its `at`
  range or the quarter mark, the gaps and the other holes, until an `at` range keeps it off that part.
  A mouth hole is refused if it's wider than the bore or off the tube. With a `cut`, both go by the
  blank's bore, even where a cut cone's rounded end is narrower on paper, and every length that isn't
  passed over counts.
- A hole's width is checked only at its center.
- The quarter mark is kept even if a note is then `NOT FOUND`. That still counts as a plan.
- A line ends with LF or CR LF. One with any other line break inside it is refused, even in a comment.
- A flute may have no finger holes, but it needs a note. Only `bore`, `hole` and `note` lines repeat.
