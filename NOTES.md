# Notes

## Open questions about the spec
- **Which layouts are "allowed"?** The spec doesn't say. Here a message is in one font, a word is
  never split across lines, a line's letters share their rows, and the gaps are within the ranges
  that the font gives.
- **How are letters of different widths compared?** The narrower is tried at every place within the
  wider, and the closest counts. Stuck-on lamps beside a letter count toward a wider rival.
- **May stuck-on lamps add to a word?** The spec only speaks of the displayed letters, but a stuck
  column reads as an I, and a stuck dot turns 15 into 1.5. So rule 3 refuses more than the spec's
  words do. So does counting a blank as a rival in rule 1.
- **What makes a lamp "worth repairing"?** Here it's how much better this message could be laid out
  afterward. Other messages aren't considered.

## Rules that must always hold
1. Every letter that drivers see is closer, by pixel count, to the intended letter than to any other
   in its font, or to a blank. A tie isn't closer.
2. The words are all there, in order and spelled as given. None looks split, and no two run together.
3. Stuck-on lamps never add a character to a line.
4. The frame is what drivers will see: a dead lamp is dark, a stuck-on lamp is lit, and every other
   lamp is lit only where a letter is drawn.
5. A message is refused only if no allowed layout is readable, and then no frame is printed.
6. Each lamp on the repair list is faulty, and repairing the lamps in order does what the list says.
