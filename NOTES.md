# Notes

## Open questions about the spec
- **Which layouts are "allowed"?** The spec doesn't say. Here a message is in one font, a word is
  never split across lines, a line's letters share their rows, and the gaps are within the ranges
  that the font gives.
- **How far from a line may a stuck-on character be?** The spec only speaks of the displayed letters,
  but a stuck column reads as an I, and a stuck dot turns 15 into 1.5. So rule 3 refuses more than the
  spec's words do, as does counting a blank as a rival in rule 1. It stops at a usual word gap, though
  the fonts allow wider ones, so a stuck column 9 away still makes 5 MILES look like I 5 MILES. Going
  as far as the widest word gap would refuse more. A dot that's partly in a letter's box is only
  damage to that letter.
- **Do stuck-on lamps above or below a letter change it?** Here they add to the penalty, but never
  cause a refusal, since a letter is compared in its own rows. So on a board that's 6 high, a stuck-on
  bottom row makes a small F into a taller E. Counting those rows would refuse such boards.
- **Is a lead of one pixel safe enough?** It's all that the spec asks, so it's accepted, though the
  penalty steers away from it. On a badly worn board, look at the frame before using it.
- **What makes a lamp "worth repairing"?** Here it's how much better this message could be laid out
  afterward. Other messages aren't considered.

## Rules that must always hold
1. Every letter that drivers see is closer, by pixel count, to the intended letter than to any other
   in its font, or to a blank. A tie isn't closer.
2. The words are all there, in order and spelled as given. Measured between letters' lit lamps, every
   gap between words is wider than any within a word, which is less than the font's least word gap.
   A letter's lit lamps are those of its shape that aren't dead, so a stray light shortens no gap.
3. Stuck-on lamps never add a character in a line's gaps, or within a usual word gap of its ends.
4. The frame is what drivers will see: a dead lamp is dark, a stuck-on lamp is lit, and every other
   lamp is lit only where a letter is drawn.
5. A message is refused only if no allowed layout is readable, and then no frame is printed.
6. Each lamp on the repair list is faulty, and repairing the lamps in order does what the list says.
7. No shown letter is as close to two letters as to itself, and no two neighbors in a word are as close
   to one letter as to themselves.

## Other rules
- Stuck-on lamps "add a character" if they light at least half of any of the font's shapes, or of a
  full-height stroke, that's wholly inside a line's gap, or beyond either of its ends and less than a
  usual word gap away. There the shape may be of any width, and may overhang the board.
- The message is split into words at ASCII white space. Its case is never changed, and a font that
  lacks one of its letters is passed over.
- A shape that's the same as another letter's is never used.
- A font's gaps are from 1 to 65,535, and each of its shapes needs a lit lamp.
- If the message couldn't be shown even with every lamp working, the refusal says why for each font,
  and no repairs are listed.
- Repairs are chosen one at a time, so the list for a refused message may not be the shortest that
  would do. Given a high enough `--repairs`, it always reaches a readable layout.
- Of two repairs that help equally, the first in reading order is listed. When none lowers the
  penalty, the next is the visible stuck-on lamp that's nearest to the text.
