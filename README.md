# Flute finger hole planner

Given a flute's bore, wall, hole sizes and fingering chart, `flute` searches for the hole positions
that put the notes most nearly in tune. It prints a drilling plan, and each note's remaining error.
It can also choose where to cut a blank that's too long, and round the positions to suit your ruler.

```sh
stet build -o tmp/flute
tmp/flute examples/d-flute.txt
tmp/flute - <<'END'
wall 3
mouth 17 10
bore 552 19
hole 8
hole 9
hole 7
note D4  xxx
note E4  xxo
note F#4 xoo
note G4  ooo
note G5  ooo
END
```
The last of those prints:
```text
Drilling plan for a tube of 552.00 mm from cork to foot. Positions are of hole centers.

hole   diameter  from cork  from mouth  from foot
mouth     10.00      17.00        0.00     535.00
1          8.00     385.20      368.20     166.80
2          9.00     409.35      392.35     142.65
3          7.00     455.00      438.00      97.00

note  fingering  intended Hz  predicted Hz  cents
D4    xxx             293.66        292.23   -8.5
E4    xxo             329.63        329.64   +0.1
F#4   xoo             369.99        370.00    0.0
G4    ooo             392.00        392.74   +3.3
G5    ooo             783.99        782.36   -3.6

Remaining error: 4.4 cents RMS, -8.5 at worst (+ is sharp).
These pitches are a model's. Drill undersize, and finish the tuning by hand.
```
`--rounds N` sets how long it searches (32 by default), and `--plain` predicts one fingering at a
time. The exit code is 0 for a plan, 1 for a plan with a note that's `NOT FOUND`, 2 for a design
that's refused, and 3 if the plan couldn't be written (141 if the pipe was closed).

## The design file
Lengths are in millimeters, with up to two decimals, and positions are measured from the face of the
cork. A word that begins with `#` starts a comment.

| Line | Meaning |
|-|-|
| `bore LENGTH DIAMETER [END_DIAMETER]` | The next section, from the cork to the foot: a cylinder or a cone |
| `cut SHORTEST [LONGEST]` | The `bore` lines are a blank, to be cut to this length or to the best in this range (below) |
| `wall THICKNESS` | The wall at the finger holes and the foot |
| `mouth POSITION DIAMETER [HEIGHT]` | The mouth hole. Its height is the wall's unless you give one |
| `hole DIAMETER` | The next finger hole, from the mouth to the foot. It keeps to the quarter mark (below) |
| `hole DIAMETER at POSITION [LAST_POSITION]` | One that's already drilled, or has to stay within a finger's reach |
| `note PITCH FINGERING` | A pitch such as `F#4`, `Bb4`, `F#4-14` (cents) or `370` (Hz), and an `x` (closed) or `o` (open) for each hole |
| `gap LENGTH` | The least wall between two holes, and before the foot. 3 by default |
| `ruler STEP` | Round each finger hole to a whole number of steps from the foot (below). From 0.01 to 5 |
| `a4 HERTZ` | The reference for note names. 440 by default |
| `temperature CELSIUS` | Of the air inside. 22 by default |
| `lip PERCENT` | How much of the mouth hole the lip covers (below). 25 by default |

If the holes don't fit, but would with no `at`, the refusal gives the number and line of the first hole
whose `at` leaves no room, counting the `at`s before it and none after. So of two that clash, the later
is named, though the slip may be in the earlier. With a `cut`, this goes by LONGEST.

### Setting `lip`
The mouth hole is the least certain part of the model. So before you cut or drill, play the tube's
lowest note against a tuner, covering any holes that it already has. Then make a copy of the design
that describes the tube just as you played it, and leaves the search nothing to choose:

1. If the tube is still the whole blank, take out any `cut` line. If you've cut it since you wrote the
   `bore` lines, write `cut LENGTH`, with the one length that it has now.
2. Keep a `hole` line for each hole that's drilled, `at` its one position, and take out the others.
   Even closed holes change the pitch, often by 10 cents or more.
3. Replace the notes with the one that's nearest to what you heard, with an `x` for each hole that
   you kept.

Adjust `lip` in the copy until its predicted pitch is the one that you heard, whatever its error in
cents. Then put that `lip` in your design.

This is the copy for the 570 mm blank in "Cutting the tube", below. If that sounds 283.71 Hz, the
default of `lip 25` is right.
```text
wall 3
mouth 17 10
bore 570 19
note D4
```
If you had already cut it to 555 mm, the copy would be:
```text
wall 3
mouth 17 10
bore 570 19
cut 555
note D4
```
And if you had drilled its first hole too:
```text
wall 3
mouth 17 10
bore 570 19
cut 555
hole 8 at 385.2
note D4 x
```

### The quarter mark
The search knows nothing of hands, or of how easily a note sounds, so one simple rule keeps it away
from the mouth hole. The quarter mark is a quarter of the way from the mouth hole's center to the
foot, rounded toward the foot to a hundredth of a millimeter. A hole with no `at` has its center at
the mark or beyond it, just as if you'd written `at MARK FOOT`. So it isn't refused for a narrow head
that's above the mark.

If no layout fits along the tube with the mark, for lack of room or because of another hole's `at`,
the mark is dropped for the whole design. The report doesn't say so.

The rule won't suit every flute, and it's kept however much tuning it costs. To override it, give a
hole an `at`, such as `hole 7.5 at 35 300`. That hole goes where you say, and the mark still applies
to the others.

### Cutting the tube
No finger hole can tune the lowest note, but the tube's length can. In the example at the top, replace
the `bore` line with a longer blank and a range for the finished length:
```text
bore 570 19
cut 520 570
```
The search then chooses the length along with the holes:
```text
Drilling plan for a tube of 549.17 mm from cork to foot. Positions are of hole centers.
Cut 20.83 mm off the foot of the 570.00 mm blank.
With no finger holes, the cut tube sounds 293.95 Hz.

hole   diameter  from cork  from mouth  from foot
mouth     10.00      17.00        0.00     532.17
1          8.00     385.22      368.22     163.95
2          9.00     409.34      392.34     139.83
3          7.00     455.51      438.51      93.66

note  fingering  intended Hz  predicted Hz  cents
D4    xxx             293.66        293.67    0.0
E4    xxo             329.63        329.64   +0.1
F#4   xoo             369.99        370.01   +0.1
G4    ooo             392.00        392.73   +3.2
G5    ooo             783.99        782.41   -3.5

Remaining error: 2.1 cents RMS, -3.5 at worst (+ is sharp).
These pitches are a model's. Drill undersize, and finish the tuning by hand.
```
The second line says so if the cut is at either end of your range. The third lets you trim against a
tuner before you drill. It's for the chart's first note with no open hole, and is left out if there's
none or its pitch isn't found. A hole with just one position in its `at` counts as already drilled.
If there are any, cover them as you trim. The line then counts those holes and no others, and begins
"With only its drilled holes, all closed".

- The `gap`, the quarter mark and "from foot" go by the cut tube. A cone that's cut ends at the
  diameter that it has there, to the nearest hundredth, with halves going up.
- A length is passed over if the holes don't fit on it. So is one where no layout keeps to its mark,
  unless that's so of every length. Only then is the mark dropped.
- You're only told a shorter length if it's better in tune than the plan for the longest that isn't
  passed over. Any gain counts, however small. Of two equal costs, the search takes the longer tube.
- Keep the range near the length that you have in mind. A tube about twice as long can play the same
  chart in a higher register, and it's chosen if it's better in tune.

### Rounding to your ruler
If you scribe the holes from a ruler that's hooked over the foot, give the distance between its ticks.
Add `ruler 0.5` to the cut above, and the tube is the same, but its holes become:
```text
hole   diameter  from cork  from mouth  from foot
mouth     10.00      17.00        0.00     532.17
1          8.00     385.17      368.17     164.00
2          9.00     409.17      392.17     140.00
3          7.00     455.67      438.67      93.50
```
The search is as it would be without it. Then each finger hole moves to the nearest tick,
counting from the finished tube's foot. The pitches shown are for the rounded positions, so a little
tuning may be lost. Here the error goes from 2.1 to 2.2 cents RMS.

- A hole that's exactly halfway goes toward the foot, since widening it will sharpen a flat note.
- A hole with one `at` position stays there. One with a range takes the nearest tick in its range, or
  stays if there's none. The mouth hole and the tube's length aren't rounded.
- Rounding never uses up the `gap` or crosses the quarter mark. Where it would, holes may take the tick
  on their other side, or stay where the search put them. As few as possible are left off the ruler,
  and then they move as little as possible in all. The report doesn't point those out.
- If the search chooses a shorter cut, its rounded plan has to be better in tune than the rounded plan
  for the longest length that isn't passed over. If it isn't, you get that longer plan. So with
  `ruler 5` and `cut 520 550`, this flute is cut to 550 mm, and not to 549.16.
- The search itself compares lengths and layouts before they're rounded. So with a ruler, more
  `--rounds` can end up worse in tune.

#### Doubtful notes
A note that relies on a weak resonance can jump to another, or be lost, when a hole moves by a fraction
of a millimeter. Add `note Eb6 oooooo` to examples/d-flute.txt, and it's at -3.9 cents. With `ruler 0.5`
too, it's `NOT FOUND`, and this comes just before the report's last line:
```text
Doubtful: Eb6 oooooo changes greatly when the holes are rounded.
```
There's such a line, in the chart's order, for each note that's found only before the plan's holes are
rounded or only after, or that rounding moves by over 50 cents. Trust neither of its figures, with the
ruler or without. The tables and the exit code don't change.

This is no full check of which notes will sound. It only compares those two layouts, so a note with no
such line may still be weak or unplayable, and with no `ruler` no note gets one.

## How it works
- **The model** (src/acoustics.stet) is a lossless chain of transfer matrices for cones and tone
  holes, with a cavity under the cork and an end correction at the foot. The mouth hole is an open
  hole that the lip makes smaller. The wall's friction slows the wave equally all along the bore.
  Blowing pressure, pads, undercutting and half-closed holes aren't modeled.
- **A pitch** (src/plain.stet) is found by secant steps on the phase mismatch at the mouth hole.
- **The vector code** (src/lanes.stet) does the same arithmetic with one fingering in each lane, using
  AVX-512 or AVX2 on x86-64. The search needs each layout again with each hole nudged by 0.1 mm, so
  those are solved together (src/route.stet). They share the work for the secant's first two points
  (src/opening.stet), and a lane is dropped as soon as it has settled (src/secant.stet).
- **The search** (src/search.stet) runs damped least squares from many starts, on all cores. A start
  that runs into the track of an earlier one stops there (src/memo.stet).
- **The cut** (src/cutting.stet) is found from many starts too. Each closes in on a length by ever
  shorter steps, and tunes the holes at every one. src/lengths.stet says which lengths it may try.
- **The ruler** (src/ruler.stet) rounds the search's layout, before the plan's pitches are predicted.
  src/plan.stet then checks that a shorter cut is still a gain.

None of those shortcuts changes a plan. These times are for four cores of a server with AVX-512:

| Example | Sections | Holes | Fingerings | By default | `--rounds 4000` | Its memory |
|-|-|-|-|-|-|-|
| examples/keyed-flute.txt | 50 | 12 | 30 | 0.01 s | 0.85 s | 3.6 MB |
| The same, with `cut 545 605` | 50 | 12 | 30 | 0.14 s | 16 s | 4.3 MB |
| examples/measured-flute.txt | 109 | 6 | 14 | 0.01 s | 0.45 s | 3.5 MB |

## What's proved, and what's tested
The proofs are about runs that finish, and don't rule out a crash. Where they compare two plans, they
go by the *cost*. That's the sum of the squared errors, with a `NOT FOUND` note as 700 cents. These
are proved for every design, with or without a ruler:

- **The holes.** No hole in a plan overlaps another or the mouth hole, runs off either end of the
  tube, or is wider than the bore at its center, which for a cut is the blank's. The holes are in
  order, keep the `gap`, and stay within their `at` ranges.
- **The cut** is within your range, and the planned tube is the blank up to there, with a cone's end
  rounded as above. You're only told a shorter length than the longest that isn't passed over if its
  plan costs less than the plan for that length alone, with the same `ruler` and options. Both are
  judged as you'd drill them, after rounding. The search's choice is only turned down for failing
  that test, which it never does with no `ruler`.
- **The pitch to trim to** is the plain version's for the cut tube with just its drilled holes, all
  closed. That it's for the chart's first such note is only tested.
- **The ruler.** Each hole goes to the nearest tick in its range, as long as all the holes then fit and
  keep to the mark. A tie goes toward the foot, and a hole with no tick in its range stays. If they
  wouldn't fit, each still either stays or moves less than a step to a tick. A hole that's already
  drilled never moves. With no `ruler` line, every hole stays where the search put it.
- **The quarter mark.** A hole with no `at` is never planned nearer the mouth hole than the mark,
  unless no layout keeps to it at any length that you allow. The mark only rules out layouts that
  break it, and never gets a design refused for room or for width.
- **Refusing finger holes.** You're told that there's no room only if no layout fits at any length that
  you allow. You're told that a hole is too wide only if some hole could land where the bore is
  narrower than it. The `at` that's found to blame for a lack of room is the first that leaves none,
  and one is found whenever the holes would fit without any. Putting that hole and its line in the
  message is only tested, and so is which hole any other refusal names.
- **The vector code** gives the plain version's pitches to the last bit, for every layout that the
  search tries. `--plain` gives the same plan.
- **The pitches.** A plan has a pitch or a flag for each note, predicted for exactly its tube and
  positions. A pitch is within about half an octave of the intended one, and the secant steps settled
  on it: the last was under 0.02 cents, with the waves at the mouth hole within 0.001 radians.
- **The search** chooses the same length and positions as one with no memo and no batches, which tries
  one start after another (in src/proofs/).
  More `--rounds` never raise the cost of its choice, before rounding. Unless there's a range to cut,
  they only change the plan for one with a lower such cost.
- **Reading.** A design has as many sections, holes and notes as its file has lines for them.
- **Printing.** Once it has a plan for the file, the command prints that plan's report, or exits
  with 3. It exits with 1 only if a note is flagged, and with 0 only if none is. The report's tables
  have a row for each hole, with its exact diameter and distances, and for each note, with its own
  error or the flag.

This is where those proofs stop, and what's only tested:

- **That the model is right.** The proofs take its formulas as given, with the sines and cosines and
  the conversions to hertz and cents. They don't show that steps which have settled are at a true
  resonance, that it's the nearest or can be played, or that a note is found when it has one. In
  tests, each pitch is within 0.05 cents of a resonance of a separate, slow model, on ordinary flutes
  and very odd ones, and a resonance that's 30 cents from the intended pitch is nearly always found.
  That model has the same formulas for holes and steep cones. Neither has been compared with a real
  flute.
- **That the search is any good.** The one in the proofs shares the real one's code for its starts,
  its steps and its cost. Tests compare it with a separate one (src/slow_models/slow_search.tests), and check
  that it finds hidden layouts and lengths that are in tune. With the holes pinned, they compare its
  cut with trying every length, and check that a tie goes to the longest. It isn't sure to find the
  very best plan. slow/long_search.sh checks the two long searches with no cut, and is run by hand.
- **Rounding crowded holes.** That the fewest are left off the ruler, with the least movement, is
  tested against trying every choice. Tests also check that a `ruler` doesn't change the search, and
  that pinning the holes where they were rounded gives the same pitches.
- **How much tuning a ruler loses.** No proof limits that. If a note relies on a weak resonance,
  even `ruler 0.5` can show it on another that's over 100 cents away, or as `NOT FOUND`.
- **Which notes are called doubtful.** The two pitches that are compared are proved to be the plain
  version's, before and after rounding. Comparing them and printing the lines is tested, on random
  charts and on either side of 50 cents.
- **Writing a cut tube out** as `bore` lines gives the same tables in tests, both with each hole `at`
  its position and, for a single length, with the holes left free. NOTES.md has the one exception, a
  hole that's within 0.005 mm of a cut cone's width.
- **The real processor.** The proofs rely on the compiler for vector instructions and threads. Scripts
  check that the built program gives the same plans with `--plain`, and on 1, 2, 3 and 8 cores.
- **The values that are read,** which include the options and whether a hole has an `at`, and that a
  valid design is accepted and one with odd line breaks isn't misread. Tests write out random designs
  and read them back, and check that the mark gives the very same answer as `at MARK FOOT`.
- **The finished text.** The proofs stop at the tables' cells. Lining those up, rounding pitches and
  errors, the signs of errors and the closing summary are tested by reading random reports back.
  The line with the cut is tested on examples. The printed pitch to trim to, and the copies for
  setting `lip` above, are tested against the slow model.
