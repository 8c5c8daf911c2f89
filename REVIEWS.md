# Reviews

## 2027-01-06: an independent review

### What was tried
- 400 six-hole flutes of many sizes, with 27 notes each, against a separate model in doubles that
  scans for every resonance. Each pitch that was shown was a resonance, as it was on a bore of 5,000
  sections. A search of 600 rounds beat the default by over a cent RMS on 6 of them, and by 5 at most.
- 200 charts that a hidden layout plays, with some holes pinned or given ranges. All came out in tune.
- About 1,500 extreme designs, half of them valid. None crashed, and `--plain` always agreed.
- Odd numbers, pitches and line endings, a design given twice, a plan as input, links, pipes, a full
  disk and closed output. 100 holes took 2 s, 5,000 notes 1 s, and 20,000 sections 9 s.

### Bugs, all fixed
1. **The README's way to set `lip` made flutes flat.** It matched the undrilled tube to the all-closed
   note. On examples/keyed-flute.txt, the model puts those at 264.55 and 261.91 Hz, 17 cents apart.
   The tube should be matched to a design with no holes.
2. **A comment could hide the next line.** With a lone CR in `# The foot joint.\rbore 47 19`, that
   section was left out, and a hole moved 12 mm with no warning. It should be read or refused.
3. **A hole was refused for a narrow part that it couldn't get to.** With `bore 150 19`,
   `bore 380 18.5 10.8`, `hole 11` and `hole 6`, the first hole was "wider than part of the bore". The
   bore is at least 11.15 mm wherever it can go, so the design should get a plan.

### For the owner to decide
The owner has since settled the first with the quarter mark (README.md), and kept the others as they
are (NOTES.md).

1. **A chart of one octave often gets a plan that no maker would drill.** Keep only D4 to B4 and C#5
   in examples/d-flute.txt, and hole 1 goes 24 mm from the mouth hole, and not 229 mm. The error is
   0.3 cents RMS and not 1.3, so it's what the spec asks for. But with losses added to the model, that
   C#5's resonance is a quarter as strong. On 157 of 200 such charts, the search moved a hole over 15 mm
   from the usual layout. Holes could have a default range, such as a quarter of a wave or more from
   the mouth, or the cost could count weak resonances. Either gives up some tuning, and needs a limit
   from a maker. For now, README.md warns of it.
2. **A wide hole needs an `at` range if it could land on a narrow part,** even if its best place is
   far from there, as for `hole 10.5` in `bore 500 20 10`. The search could keep it off by itself.
3. **A note can be `NOT FOUND`, or shown on a further resonance, when it has a nearer one.** With the
   holes of examples/d-flute.txt pinned where its plan has them, `note Eb5 xxoxxo` is `NOT FOUND`, and
   has a resonance at +379 cents. `note E5 xoxxxo` is shown at -569, and has a weaker one at +196. Of
   1,728 pairs of pitch and fingering, 51 were flagged though they had a strong resonance in range,
   but none within 200 cents. A second try from the other side would find more, and take longer.
4. **A hole's width is only checked at its center.** With `bore 400 19` and `bore 100 6`,
   `hole 16 at 399.99` gets a plan, though half of it is over the 6 mm bore. It could be refused, or
   holes could be kept clear of steps.
