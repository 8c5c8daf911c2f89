# Flute finger hole planner

A flute maker gets one chance to drill each hole. Given a flute's bore, wall, hole sizes and fingering
chart, `flute` searches for the hole positions that put the notes most nearly in tune. It prints a
drilling plan, with each note's remaining error. It can also choose where to cut a blank that's too
long, and round the positions to suit your ruler.

Makers should read "Making a flute", and programmers can start at "Reading the code".

## An example
From the project's folder, build the program and plan a flute with three holes:
```sh
stet build -o tmp/flute
tmp/flute - <<'END'
wall 3
mouth 17 10
bore 552 19
hole 8
hole 9
hole 7
note D4  xxx
note E4  xxo
note F#4 xoo
note G4  ooo
note G5  ooo
END
```
It prints:
```text
Drilling plan for a tube of 552.00 mm from cork to foot. Positions are of hole centers.

hole   diameter  from cork  from mouth  from foot
mouth     10.00      17.00        0.00     535.00
1          8.00     385.20      368.20     166.80
2          9.00     409.35      392.35     142.65
3          7.00     455.00      438.00      97.00

note  fingering  intended Hz  predicted Hz  cents
D4    xxx             293.66        292.23   -8.5
E4    xxo             329.63        329.64   +0.1
F#4   xoo             369.99        370.00    0.0
G4    ooo             392.00        392.74   +3.3
G5    ooo             783.99        782.36   -3.6

Remaining error: 4.4 cents RMS, -8.5 at worst (+ is sharp).
These pitches are a model's. Drill undersize, and finish the tuning by hand.
```
The `-` reads the design from standard input. To plan a six-hole flute from a file, run
`tmp/flute examples/d-flute.txt`.

## Making a flute

### 1. Describe the flute
Write a design file with the lines below. Lengths are in millimeters, with up to two decimals, and
positions are measured from the face of the cork. A word that begins with `#` starts a comment.

| Line | Meaning |
|-|-|
| `bore LENGTH DIAMETER [END_DIAMETER]` | The next section, from the cork to the foot: a cylinder or a cone |
| `cut SHORTEST [LONGEST]` | The `bore` lines are a blank, to be cut to this length or to the best in this range |
| `wall THICKNESS` | The wall at the finger holes and the foot |
| `mouth POSITION DIAMETER [HEIGHT]` | The mouth hole. Its height is the wall's unless you give one |
| `hole DIAMETER` | The next finger hole, from the mouth to the foot. It keeps to the quarter mark (step 3) |
| `hole DIAMETER at POSITION [LAST_POSITION]` | One that's already drilled, or has to stay within a finger's reach |
| `note PITCH FINGERING` | A pitch such as `F#4`, `Bb4`, `F#4-14` (cents) or `370` (Hz), and an `x` (closed) or `o` (open) for each hole |
| `gap LENGTH` | The least wall between two holes, and before the foot. 3 by default |
| `ruler STEP` | Round each finger hole to a whole number of steps from the foot (step 3). From 0.01 to 5 |
| `a4 HERTZ` | The reference for note names. 440 by default |
| `temperature CELSIUS` | Of the air inside. 22 by default |
| `lip PERCENT` | How much of the mouth hole the lip covers (step 2). 25 by default |

No finger hole can tune the lowest note, but the tube's length can. So it helps to start with a
*blank*, which is a tube that's too long. Describe the whole blank in the `bore` lines, and add a `cut`
line with a range for the finished length. For the example, that could be:
```text
bore 570 19
cut 520 570
```
Keep the range near the length that you have in mind. A tube about twice as long can play the same
chart in a higher register, and it's chosen if it's better in tune. With no `cut` line, the length
stays as you wrote it. The mouth hole is never moved.

A hole with just one position in its `at` counts as already drilled.

### 2. Set `lip`
The mouth hole is the least certain part of the model. So before you cut or drill, play the tube's
lowest note against a tuner, covering any holes that it already has. Then make a copy of the design
that describes the tube just as you played it, and leaves the search nothing to choose:

1. If the tube is still the whole blank, take out any `cut` line. If you've cut it since you wrote the
   `bore` lines, write `cut LENGTH`, with the one length that it has now.
2. Keep a `hole` line for each hole that's drilled, `at` its one position, and take out the others.
   Even closed holes change the pitch, often by 10 cents or more.
3. Replace the notes with the one that's nearest to what you heard, with an `x` for each hole that
   you kept.

Run the copy, and adjust its `lip` until the predicted pitch is the one that you heard, whatever its
error in cents. Then put that `lip` in your design.

This is the copy for the 570 mm blank from step 1. If that blank sounds 283.71 Hz, the default of
`lip 25` is right.
```text
wall 3
mouth 17 10
bore 570 19
note D4
```
If you had already cut it to 555 mm, the copy would be:
```text
wall 3
mouth 17 10
bore 570 19
cut 555
note D4
```
If you had drilled its first hole too, it would be:
```text
wall 3
mouth 17 10
bore 570 19
cut 555
hole 8 at 385.2
note D4 x
```

### 3. Make the plan
Run `tmp/flute` on your design. `--rounds N` sets how long it searches (32 by default). `--plain`
predicts one fingering at a time, which is slower and gives the same plan.

| Exit code | Meaning |
|-|-|
| 0 | There's a plan, and every note was found |
| 1 | There's a plan, but a note is `NOT FOUND`, since no resonance was found near it |
| 2 | The design was refused |
| 3 | The plan couldn't be written. If the pipe was closed, the code is 141 |

If the holes don't fit, but would with no `at`, the refusal gives the number and line of the first hole
whose `at` leaves no room, counting the `at`s before it and none after. So of two that clash, the later
is named, though the slip may be in the earlier. With a `cut`, this goes by LONGEST.

#### The quarter mark
The search knows nothing of hands, or of how easily a note sounds, so one simple rule keeps it away
from the mouth hole. The quarter mark is a quarter of the way from the mouth hole's center to the
foot, rounded toward the foot to a hundredth of a millimeter. A hole with no `at` has its center at
the mark or beyond it, just as if you'd written `at MARK FOOT`. So it isn't refused for a narrow head
that's above the mark.

If no layout fits along the tube with the mark, for lack of room or because of another hole's `at`,
the mark is dropped for the whole design. The report doesn't say so.

The rule won't suit every flute, and it's kept however much tuning it costs. To override it, give a
hole an `at`, such as `hole 7.5 at 35 300`. That hole goes where you say, and the mark still applies
to the others.

#### The length
With the blank from step 1, the search chooses the length along with the holes:
```text
Drilling plan for a tube of 549.17 mm from cork to foot. Positions are of hole centers.
Cut 20.83 mm off the foot of the 570.00 mm blank.
With no finger holes, the cut tube sounds 293.95 Hz.

hole   diameter  from cork  from mouth  from foot
mouth     10.00      17.00        0.00     532.17
1          8.00     385.22      368.22     163.95
2          9.00     409.34      392.34     139.83
3          7.00     455.51      438.51      93.66

note  fingering  intended Hz  predicted Hz  cents
D4    xxx             293.66        293.67    0.0
E4    xxo             329.63        329.64   +0.1
F#4   xoo             369.99        370.01   +0.1
G4    ooo             392.00        392.73   +3.2
G5    ooo             783.99        782.41   -3.5

Remaining error: 2.1 cents RMS, -3.5 at worst (+ is sharp).
These pitches are a model's. Drill undersize, and finish the tuning by hand.
```

- The second line says so if the cut is at either end of your range.
- The `gap`, the quarter mark and "from foot" go by the cut tube. A cone that's cut ends at the
  diameter that it has there, to the nearest hundredth, with halves going up.
- A length is *passed over* if the holes don't fit on it. So is one where no layout keeps to its mark,
  unless that's so of every length. Only then is the mark dropped.
- You're only told a shorter length if it's better in tune than the plan for the longest that isn't
  passed over. Any gain counts, even one that can't be heard. Of two tubes that are equally in tune,
  the search takes the longer.

#### Your ruler
If you'll scribe the holes from a ruler that's hooked over the foot, give the distance between its
ticks now, since it can change the cut. Add `ruler 0.5` to the design above, and the tube is the same,
but its holes become:
```text
hole   diameter  from cork  from mouth  from foot
mouth     10.00      17.00        0.00     532.17
1          8.00     385.17      368.17     164.00
2          9.00     409.17      392.17     140.00
3          7.00     455.67      438.67      93.50
```
The search is as it would be without it. Then each finger hole moves to the nearest tick,
counting from the finished tube's foot. The pitches shown are for the rounded positions, so a little
tuning may be lost. Here the error goes from 2.1 to 2.2 cents RMS.

- A hole that's exactly halfway goes toward the foot, since widening it will sharpen a flat note.
- A hole with one `at` position stays there. One with a range takes the nearest tick in its range, or
  stays if there's none. The mouth hole and the tube's length aren't rounded.
- Rounding never uses up the `gap` or crosses the quarter mark. Where it would, holes may take the tick
  on their other side, or stay where the search put them. As few as possible are left off the ruler,
  and then they move as little as possible in all. The report doesn't point those out.
- If the search chooses a shorter cut, its rounded plan has to be better in tune than the rounded plan
  for the longest length that isn't passed over. If it isn't, you get that longer plan. So with
  `ruler 5` and `cut 520 550`, this flute is cut to 550 mm, and not to 549.16.
- The search itself compares lengths and layouts before they're rounded. So with a ruler, more
  `--rounds` can end up worse in tune.

### 4. Check the plan
A plan can mislead you in three ways, so look for these before you touch the tube.

**One wrong `x` or `o` can spoil the whole plan,** and the worst error may be on another note. In
examples/d-flute.txt, write E4 as `oxx xxo`, and the search moves two holes by over 90 mm to suit it.
Nothing is flagged, and the worst error is D5's, though D5 was written right. If the errors are large,
check every line of the chart.

**A cut can count on a 0.01 mm sliver of the next section.** Take a tube with no finger holes, with
`bore 548 19`, a node of `bore 5 14` and then `bore 50 19`. With `cut 500 599`, it's cut to 548.01 mm,
where its D4 is at -2.1 cents. At 548.00 it's at +5.2, and no saw can tell those apart. If the cut is
at a step in the bore, plan a length that's clear of the step.

**A note can be doubtful.** One that relies on a weak resonance can jump to another, or be lost, when a
hole moves by a fraction of a millimeter. Add `note Eb6 oooooo` to examples/d-flute.txt, and it's at
-3.9 cents. With `ruler 0.5` too, it's `NOT FOUND`, and this comes just before the report's last line:
```text
Doubtful: Eb6 oooooo changes greatly when the holes are rounded.
```
There's such a line, in the chart's order, for each note that's found only before the plan's holes are
rounded or only after, or that rounding moves by over 50 cents. Trust neither of its figures, with the
ruler or without. The tables and the exit code don't change.

This is no full check of which notes will sound. It only compares those two layouts, so a note with no
such line may still be weak or unplayable, and with no `ruler` no note gets one.

### 5. Cut and drill
With a `cut`, the report's third line gives the *pitch to trim to*, so that you can shorten the tube
against a tuner before you drill. It's for the chart's first note with no open hole, and is left out if
there's none or its pitch isn't found. If some holes are already drilled, cover them as you trim. The
line then counts those holes and no others, and begins "With only its drilled holes, all closed".

Then drill each hole undersize, and finish the tuning by hand. The pitches are only a model's.

## What's proved, and what's only tested
In short, it's proved that a plan's holes fit the tube, and that its pitches are the model's for those
very holes. It's only tested that the search tunes them well, and that the model's pitches are true
resonances. **The model has never been compared with a real flute.**

The proofs hold for every design, with or without a ruler. They're about runs that finish, and don't
rule out a crash. They compare plans by their *cost*, which is the sum of the squared errors in cents,
with a `NOT FOUND` note as 700.

### The holes
- **Proved:** No hole overlaps another or the mouth hole, or runs off either end of the tube. The holes
  are in order, keep the `gap`, and stay within their `at` ranges.
- **Proved:** No hole is wider than the bore at its center. For a cut, that's the blank's bore.
- **Proved:** A hole with no `at` keeps to the quarter mark, unless no layout does at any length that
  you allow. The mark only rules out layouts that break it.
- **Only tested:** The mark gives the very same answer as `at MARK FOOT`.

### The pitches
- **Proved:** Each note has a pitch or a flag, predicted for exactly the plan's tube and positions.
- **Proved:** A pitch is within about half an octave of the intended one, and the secant steps settled
  on it. The last was under 0.02 cents, with the waves at the mouth hole within 0.001 radians.
- **Proved:** The vector code gives the plain version's pitches to the last bit, for every layout that
  the search tries, so `--plain` gives the same plan. This relies on the compiler, and scripts check it
  on the real processor, with `--plain` and on 1, 2, 3 and 8 cores.
- **Only tested:** Each pitch is within 0.05 cents of a resonance of a separate, slow model, on ordinary
  flutes and very odd ones. That model has the same formulas for holes and steep cones.
- **Only tested:** A resonance that's 30 cents from the intended pitch is nearly always found.
- **Not proved:** The model's formulas, sines and cosines, and conversions to hertz and cents are taken
  as given. No proof shows that a pitch is a true resonance, is the nearest or can be played, or that a
  note is found when it has one.

### The search
- **Proved:** It chooses the same length and positions as a reference search with no shortcuts. The
  two share their code for starts, steps and cost, so this doesn't show that either is any good.
- **Proved:** More `--rounds` never raise the cost of its choice, before rounding. Unless there's a
  range to cut, they only change the plan for one with a lower such cost.
- **Only tested:** It matches a separate, slow search, and finds hidden layouts and lengths that are in
  tune. slow/long_search.sh, which is run by hand, checks two long searches with no cut.
- **Not proved:** It isn't sure to find the very best plan.

### The cut
- **Proved:** The cut is within your range, and the planned tube is the blank up to there, with a
  cone's end rounded as in step 3.
- **Proved:** You're only told a shorter length than the longest that isn't passed over if its plan
  costs less than the plan for that length alone. Both have the same `ruler` and options, and are judged
  after rounding. The search's choice is only turned down for failing that, and never with no `ruler`.
- **Proved:** The pitch to trim to is the model's for the cut tube with just its drilled holes, closed.
  That it's for the chart's first all-closed note is only tested.
- **Only tested:** With the holes pinned, the cut is as good as trying every length, and a tie goes to
  the longest.
- **Only tested:** A cut tube that's written out as `bore` lines gets the same tables, with its holes
  pinned or, for a single length, left free. NOTES.md has the one exception, a hole that's within
  0.005 mm of a cut cone's width.

### The ruler
- **Proved:** Each hole goes to the nearest tick in its range, as long as all the holes then fit and
  keep to the mark. A tie goes toward the foot, and a hole with no tick in its range stays.
- **Proved:** In any case, a hole either stays or moves less than a step to a tick. It stays if it's
  already drilled, or if there's no `ruler` line.
- **Only tested:** Of crowded holes, the fewest are left off the ruler, with the least movement. A
  `ruler` doesn't change the search, and pinning the rounded holes gives the same pitches.
- **Only tested:** The right notes are called doubtful. The two pitches that are compared are proved
  to be the model's, before and after rounding.
- **Not proved:** Nothing limits how much tuning a ruler loses. Even `ruler 0.5` can show a weak note
  over 100 cents away, or as `NOT FOUND`.

### Reading and refusing
- **Proved:** A design has as many sections, holes and notes as its file has lines for them.
- **Proved:** You're told that there's no room only if no layout fits at any length that you allow, and
  that a finger hole is too wide only if one could land where the bore is narrower. The mark never gets
  a design refused for either.
- **Proved:** The `at` that's found to blame is the first that leaves no room, and one is found
  whenever the holes would fit without any.
- **Only tested:** The message has that hole and its line, and other refusals name the right hole.
- **Only tested:** The values are read right, including the options and whether a hole has an `at`. A
  valid design is accepted, and one with odd line breaks isn't misread.

### The report
- **Proved:** Once there's a plan, the command prints its report or exits with 3. It exits with 1 only
  if a note is flagged, and with 0 only if none is.
- **Proved:** The tables have a row for each hole, with its exact diameter and distances, and for each
  note, with its own error or the flag. These proofs stop at the tables' cells.
- **Only tested:** The cells are lined up, pitches and errors are rounded and signed rightly, and the
  summary and the line with the cut are right. The printed pitch to trim to, and the copies in step 2,
  agree with the slow model.

## Reading the code
Read NOTES.md for the rules, and then these files in src/:

1. flute.stet has the types for a design, which design.stet reads.
2. main.stet is the command, and plan.stet makes a plan in a few steps.
3. acoustics.stet is the model, and plain.stet finds one note's pitch in it.
4. search.stet and descent.stet place the holes, and cutting.stet chooses the length.

| Where | What's there |
|-|-|
| src/plain.stet | The *plain* version, which runs for `--plain` |
| src/proofs/, src/reference.stet | Lemmas, and the *reference* versions that the code is proved to match. None of it runs |
| src/slow_models/ | The *slow* models that tests compare the code with |
| src/*.tests | The tests of each module or feature, which share src/helpers/ |
| test/, slow/ | Scripts that run the built program |

Check a change with `stet prove --thorough`, and then `stet test --thorough --scripts`.

### How it works
- **The model** (src/acoustics.stet) is a lossless chain of transfer matrices for cones and tone
  holes, with a cavity under the cork and an end correction at the foot. The mouth hole is an open
  hole that the lip makes smaller. The wall's friction slows the wave equally all along the bore.
  Blowing pressure, pads, undercutting and half-closed holes aren't modeled.
- **A pitch** (src/plain.stet) is found by secant steps on the phase mismatch at the mouth hole.
- **The vector code** (src/lanes.stet) does the same arithmetic with one fingering in each lane, using
  AVX-512 or AVX2 on x86-64. The search needs each layout again with each hole nudged by 0.1 mm, so
  those are solved together (src/route.stet). They share the work for the secant's first two points
  (src/opening.stet), and a lane is dropped as soon as it has settled (src/secant.stet).
- **The search** (src/search.stet) runs damped least squares from many starts, on all cores. A start
  that runs into the track of an earlier one stops there (src/memo.stet).
- **The cut** (src/cutting.stet) is found from many starts too. Each closes in on a length by ever
  shorter steps, and tunes the holes at every one. src/lengths.stet says which lengths it may try.
- **The ruler** (src/ruler.stet) rounds the search's layout, before the plan's pitches are predicted.
  src/cutting.stet checks that a shorter cut is still a gain once it's rounded.

None of the shortcuts changes a plan. These times are for four cores of a server with AVX-512:

| Example | Sections | Holes | Fingerings | By default | `--rounds 4000` | Its memory |
|-|-|-|-|-|-|-|
| examples/keyed-flute.txt | 50 | 12 | 30 | 0.01 s | 0.85 s | 3.6 MB |
| The same, with `cut 545 605` | 50 | 12 | 30 | 0.14 s | 16 s | 4.3 MB |
| examples/measured-flute.txt | 109 | 6 | 14 | 0.01 s | 0.45 s | 3.5 MB |
