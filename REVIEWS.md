# Reviews

## 2027-01-06: an independent review

### What was tried
- 400 six-hole flutes of many sizes, with 27 notes each, against a separate model in doubles that
  scans for every resonance. Each pitch that was shown was a resonance, as it was on a bore of 5,000
  sections. A search of 600 rounds beat the default by over a cent RMS on 6 of them, and by 5 at most.
- 200 charts that a hidden layout plays, with some holes pinned or given ranges. All came out in tune.
- About 1,500 extreme designs, half of them valid. None crashed, and `--plain` always agreed.
- Odd numbers, pitches and line endings, a design given twice, a plan as input, links, pipes, a full
  disk and closed output. 100 holes took 2 s, 5,000 notes 1 s, and 20,000 sections 9 s.

### Bugs, all fixed
1. **The README's way to set `lip` made flutes flat.** It matched the undrilled tube to the all-closed
   note. On examples/keyed-flute.txt, the model puts those at 264.55 and 261.91 Hz, 17 cents apart.
   The tube should be matched to a design with no holes.
2. **A comment could hide the next line.** With a lone CR in `# The foot joint.\rbore 47 19`, that
   section was left out, and a hole moved 12 mm with no warning. It should be read or refused.
3. **A hole was refused for a narrow part that it couldn't get to.** With `bore 150 19`,
   `bore 380 18.5 10.8`, `hole 11` and `hole 6`, the first hole was "wider than part of the bore". The
   bore is at least 11.15 mm wherever it can go, so the design should get a plan.

### For the owner to decide
The owner has since settled the first with the quarter mark (README.md), and kept the others as they
are (NOTES.md).

1. **A chart of one octave often gets a plan that no maker would drill.** Keep only D4 to B4 and C#5
   in examples/d-flute.txt, and hole 1 goes 24 mm from the mouth hole, and not 229 mm. The error is
   0.3 cents RMS and not 1.3, so it's what the spec asks for. But with losses added to the model, that
   C#5's resonance is a quarter as strong. On 157 of 200 such charts, the search moved a hole over 15 mm
   from the usual layout. Holes could have a default range, such as a quarter of a wave or more from
   the mouth, or the cost could count weak resonances. Either gives up some tuning, and needs a limit
   from a maker. For now, README.md warns of it.
2. **A wide hole needs an `at` range if it could land on a narrow part,** even if its best place is
   far from there, as for `hole 10.5` in `bore 500 20 10`. The search could keep it off by itself.
3. **A note can be `NOT FOUND`, or shown on a further resonance, when it has a nearer one.** With the
   holes of examples/d-flute.txt pinned where its plan has them, `note Eb5 xxoxxo` is `NOT FOUND`, and
   has a resonance at +379 cents. `note E5 xoxxxo` is shown at -569, and has a weaker one at +196. Of
   1,728 pairs of pitch and fingering, 51 were flagged though they had a strong resonance in range,
   but none within 200 cents. A second try from the other side would find more, and take longer.
4. **A hole's width is only checked at its center.** With `bore 400 19` and `bore 100 6`,
   `hole 16 at 399.99` gets a plan, though half of it is over the 6 mm bore. It could be refused, or
   holes could be kept clear of steps.

## 2027-01-07: a review after the quarter mark, `cut` and `ruler`

### What was tried
- About 3,500 charts that a hidden length and layout play, on cones, stepped and bamboo bores and
  overtone flutes, with holes free, pinned or in ranges. All came out in tune. On 500 ordinary flutes,
  none of 26 fixed cuts in the range beat the range's plan by over 0.2 cents RMS.
- 5,500 rounded plans, many of them crowded, against trying every choice of ticks. All were the best,
  kept their gaps, ranges and mark, and had the same cut as with no `ruler`.
- 1,171 pitches of cut and rounded flutes, and their undrilled tubes, against a separate model in
  doubles. Each was within 0.1 cents of a resonance.
- 5,000 extreme designs with a `cut` and a `ruler`, half of them valid. None crashed, and `--plain`
  always agreed. A cut took 5 s on 6,000 sections, and 1 s over a range of 99 m.
- Odd `cut` and `ruler` lines, CR LF, a design given twice, a plan as input, a link and a full disk.

### Bugs
None was found in the plans themselves. This one was in the README's instructions, and is fixed.

1. **The README's way to set `lip` goes wrong for a design with a `cut`, and the tube is cut too
   short.** It says to play the bare tube, and match it with a copy of the design that has no `hole`
   lines and one note. For the README's own cut, that copy is `wall 3`, `mouth 17 10`, `bore 570 19`,
   `cut 520 570` and `note D4`. For a player whose `lip` is really 25, the blank sounds 283.71 Hz, so
   the steps should lead to 25, and a tube of 549.17 mm. But the copy's pitch is for a tube that's
   been cut to suit the note. It's 293.66 Hz, give or take 0.01, for `lip` from 0 to 60, and only
   matches the blank between 75 and 76. With `lip 76`, the plan is a tube of 520.00 mm, whose bare D4
   is 91 cents sharp for that player. The copy's report does show a cut, which is the only hint.

### For the owner to decide
The owner has since had doubtful notes marked and a shorter cut judged after rounding (README.md), and
kept the rest as it is (NOTES.md).

1. **Rounding by a quarter of a millimeter can lose a note, or show it over 150 cents away.** Add
   `note Eb6 oooooo` to examples/d-flute.txt, and it's shown at -3.9 cents. With `ruler 0.5` too, it's
   `NOT FOUND` and the exit code is 1. `note C#6 xooooo` goes from +11.0 to -158.3. In a separate model,
   both resonances move under a cent, but each has a neighbor that's over ten times as strong. The
   search stops just where the weak one is still reported, so the plan with no `ruler` may be the
   misleading one. NOTES.md allows both answers, and this is like item 3 above, but with a resonance
   within a few cents. A note jumped by over 20 cents for 43 of 1,024 arbitrary fingerings added to
   that flute, and on 8 of 400 flutes with seven extra cross or high fingerings. It did for none of 575
   sets of likelier ones on that flute. The report could mark such a note as doubtful.
2. **A cut can leave a sliver of the next section, and count on it.** With `wall 3`, `mouth 17 10`,
   `bore 548 19`, `bore 5 14`, `bore 50 19`, `cut 500 599` and `note D4`, as for a bamboo node, the plan
   is 548.01 mm, at -2.1 cents. At 548.00 it's +5.2, and no saw can tell those apart. Cuts could be
   kept clear of steps in the bore, like the holes in item 4 above.
3. **The two open questions in NOTES.md are as it says.** With `ruler 1`, 5 of 500 ordinary flutes had
   a crowded hole left off the ruler, which shows only in its "from foot" figure. With `ruler 5`, the
   README's first flute is cut to 549.16 mm for 3.5 cents RMS, where 550 mm would give 2.6.

## 2027-01-07: a second review, of other kinds of flute, processors and options

### What was tried
- About 2,900 charts that a separate model in doubles made from hidden layouts: tubes of 120 mm to 5 m,
  up to 20 holes, sparse charts, forks, high registers, vents, thumb holes, bells, choked feet, narrow
  heads and deep corks. With the holes pinned, every pitch agreed to about 0.1 cents. With them free,
  every plan was within 2 cents RMS, and about 500 more, with a `cut` and `at` ranges, were within 1.
  Another 109 were refused for a hole that could land on a narrow part, as NOTES.md says.
- About 500 of those flutes with equal-tempered charts. `--rounds 1000` never gained 2 cents RMS.
- 84 rough, finely measured bores, with sections down to 0.1 mm and up to 9,700 of them. No note was
  lost, and all came out in tune, in 3 s at most. With a `cut`, 53 holes and 108 notes took 4 s.
- 360 designs with no `ruler`. Each got the same report from the program as it was before the ruler
  ticket and from a build with no AVX-512, and the same positions with its notes shuffled. Two long
  searches were as fast as before the ticket, and took up to 1.6 times as long with no AVX-512.
- Odd options, a folder as the design, closed input and output, decimal commas, Unicode spaces and
  accidentals, control characters, and names such as `B#3` and `Cb5`. Each was read right or refused.

### Bugs
No new one was found. The last review's was still there: README.md's way to set `lip` didn't say to
take the `cut` line out of the copy. It has since been fixed.

### For the owner to decide
The owner has since had the first and the third changed (README.md), and kept the second as it is
(NOTES.md).

1. **The pitch to trim to leaves out holes that are already drilled.** Pin the holes of
   examples/d-flute.txt where its plan has them, and add `bore 30 15.5` and `cut 500 575`. The plan is
   546.01 mm, and "With no finger holes, the cut tube sounds 294.40 Hz." That's true, but this tube has
   holes, and with them closed it sounds 292.62 Hz. A maker who covers them and trims to 294.40 ends at
   542.26 mm, which is 3.75 mm too short and 11 cents sharper. For examples/keyed-flute.txt, it's 5.9 mm
   and 17 cents. The line could count drilled holes as closed, or be left out when there are any.
2. **One wrong `x` or `o` can spoil the whole plan, and the report may point at another note.** In
   examples/d-flute.txt, write E4 as `oxx xxo`. On the right layout, that note is `NOT FOUND`. But the
   search moves two holes by over 90 mm to find it, so nothing is flagged and the exit code is 0. The
   error is 150 cents RMS, and the worst is D5's +315.3, though D5 was written right. Of 112 slips of
   one hole or one octave in that chart, 51 put another note over 30 cents out, and in 10 of those it
   was worse than the wrong note. NOTES.md allows this, and the errors are shown. The report could name
   a note without which the rest would be in tune.
3. **"No room" can name a hole that isn't at fault.** In examples/d-flute.txt, `hole 6 at 44.67`, a slip
   for 446.7 on the last hole, gets "there's no room for hole 4", with no line number. Hole 4 has no
   `at`. The message could also name the `at` that crowds it.
