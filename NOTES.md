# Notes

## Open questions
- The spec doesn't say what "most nearly in tune" means. Here it's the least sum of the squared
  errors in cents, with every note counting the same.
- It doesn't say which of a fingering's resonances is the note. Here it's the one that the secant
  steps reach from the intended pitch, so a chart needs no register numbers.
- It doesn't say whether the search may also move the mouth hole or cut the tube. It does neither,
  so a note with every hole closed can hardly be tuned, and its error says how far off the tube is.

## Rules that must always hold
1. No hole that I'm told to drill overlaps another hole or the mouth hole, or runs off the tube.
2. If my holes can fit on the tube, I get a plan.
3. Every note in my chart is shown, with its error or with a flag that its resonance wasn't found.
4. The errors that I'm shown are those of the very positions that I'm told to drill.
5. A pitch that I'm shown is a real resonance of the modeled flute, and never just where the secant
   steps happened to stop.
6. The vector code predicts exactly what the plain version does, one fingering at a time.
7. If some layout puts my notes in tune, the search gets close to it.
