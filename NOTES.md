# Notes

## Open questions
None.

## Rules that must always hold
1. No hole that I'm told to drill overlaps another hole or the mouth hole, or runs off the tube. A cut
   is within my range, and leaves every hole on the tube with its gap.
2. If my holes can fit at some length that I allow, and none could land where it's wider than the bore,
   I get a plan. The quarter mark never costs me one.
3. Every note in my chart is shown, with its error or with a flag that its resonance wasn't found.
4. The pitches and errors shown are exactly those of the tube as I'm told to cut and drill it. If I
   write that tube out with each hole `at` its position, I get the same tables. The one exception is a
   hole that's refused then, for being wider than a cut cone's rounded end makes the tube on paper.
5. The pitch to trim to is the model's for the cut tube with just its drilled holes, closed.
6. A pitch that I'm shown is a real resonance of the modeled flute, and never just where the secant
   steps happened to stop.
7. The vector code predicts exactly what the plain version does, one fingering at a time. The same
   design and options always give the same plan, on any number of cores.
8. If some length and layout that my `cut`, my `at` ranges and the quarter mark allow put my notes in
   tune, the search gets close.
9. A hole with no `at` is never planned nearer the mouth hole than the quarter mark, unless no layout
   at all keeps to the mark, at any length that I allow.
10. I'm only told a shorter length than the longest that isn't passed over if its plan, as drilled, is
    better in tune than the plan for that length alone, with the same `ruler` and options.
11. A `ruler` doesn't change the search, and only changes the cut to keep rule 10. It moves no hole by
    as much as a step. With no `ruler` line, I get the very positions that the search found.
12. A hole that's already drilled never moves.

## Other rules
### Reading and refusing
- A flute may have no finger holes, but it needs a note. Only `bore`, `hole` and `note` lines repeat.
- A line ends with LF or CR LF. One with any other line break inside it is refused, even in a comment.
- Positions are whole hundredths of a millimeter. A length is at most 100 m, and so is the bore. A
  diameter is at least 1 mm, and a pitch is from 20 to 20,000 Hz. The temperature is from -50 to 60
  degrees, and the lip covers at most 90 percent.
- A `cut` line is refused if SHORTEST is past LONGEST, if either is past the blank's foot, or if the
  mouth hole would run off a tube of SHORTEST. A mouth hole that doesn't fit even the blank is blamed
  on the `mouth` line.
- A finger hole is refused if it's wider than the bore anywhere that it could go, given its `at`
  range or the quarter mark, the gaps and the other holes, until an `at` range keeps it off that part.
  A mouth hole is refused if it's wider than the bore or off the tube. With a `cut`, both go by the
  blank's bore, even where a cut cone's rounded end is narrower on paper, and every length that isn't
  passed over counts.
- A hole's width is checked only at its center.
- If the holes wouldn't fit even with no `at`, the refusal has no line number. It names the hole where
  packing them from the foot of the longest tube stops.

### Pitches
- The note is the resonance that the secant steps reach from its intended pitch, so a chart needs no
  register numbers. The steps get one try before a note is `NOT FOUND`.
- A note is `NOT FOUND` if the secant steps don't settle within about half an octave of its intended
  pitch. So is one where they settle on a resonance that's trapped below the open holes, which the
  mouth hole barely feels. The steps have settled once the last is under 0.02 cents, and the waves at
  the mouth hole are within 0.001 radians of each other. A tube of many meters may not get that close.
- Where a fingering has two resonances close together, the one that's shown may be the broader one
  and not the nearer.
- A bore section that's steeper than 45 degrees is modeled as a step. One of exactly 45 is a cone.

### The search and the report
- Every note counts the same in the cost, however strong or weak its resonance is.
- The quarter mark is kept even if a note is then `NOT FOUND`. That still counts as a plan.
- With a `ruler`, a range whose search ends on LONGEST may get a different plan from `cut LONGEST`, and
  not always a better one.
- The report's "end of the range" means SHORTEST or LONGEST as written, and not the last length that
  isn't passed over.
- The printed RMS error covers only the notes that were found.
