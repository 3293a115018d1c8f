# Notes

## Rules that must always hold
The top of src/readable.stet says where each of these is defined and checked.

1. Every letter that drivers see is closer, by pixel count, to the intended letter than to any other
   in its font, or to a blank. A lead of one pixel is enough, but a tie isn't.
2. The words are all there, in order and spelled as given. Measured between letters' lit lamps, every
   gap between words is wider than any within a word, which is less than the font's least word gap.
   A letter's lit lamps are those of its shape that aren't dead, so a stray light shortens no gap.
   Between a letter's own first and last lit lamps, each run of columns with none of them is less than
   the least word gap too. A run that the shape itself has may be any width, unless dead lamps widen it.
3. Stuck-on lamps never add a character to a line. They would if they lit at least half of any of the
   font's shapes, or of a full-height stroke, that's wholly inside one of the line's gaps, or that's
   beyond either of its ends and less than a usual word gap away, though the font allows wider gaps.
   There the shape may be of any width, and may overhang the board. One that's partly in a letter's box
   is only damage to that letter.
4. The frame is what drivers will see: a dead lamp is dark, a stuck-on lamp is lit, and every other
   lamp is lit only where a letter is drawn.
5. A message is refused only if no allowed choice of phases, font and layouts is readable, and then no
   frame is printed.
6. Each lamp on the repair list is faulty, and repairing the lamps in order does what the list says.
7. No shown letter is as close to two letters as to itself, and no two neighbors in a word are as
   close to one letter as to themselves. The two are an allowed letter gap apart and each share a
   column with the letter, and the one shares a column with both neighbors. They may be any of the
   font's shapes, even the intended letters'.
8. Whatever the faults, no phrase is divided between phases or shares a line with another, and tied
   words are on one line. A `||` always ends a phase.
9. Every phase keeps every rule of a frame, and together they show each word once, in order. There
   are never more phases than are allowed.
10. No letter is drawn outside the columns that `--columns` gives, even in part, in any phase. Every
    other rule is still about the whole board, so stuck-on lamps outside them count toward rules 1, 3
    and 7. Giving the board's whole width is the same as leaving the option out, and as quick.
11. A refusal blames the faults whenever a healthy board would show the message.
12. Every shown letter has fewer than half as many wrong lamps as its shape lights. Those are the dead
    lamps that its shape lights, and the stuck-on ones in its box that its shape leaves dark.

## Other rules

### Reading the input
- The message is split into words at ASCII white space, and at marks. Its case is never changed.
- The bars of a `||` have to touch, in one argument. `| |` and `|||` are two marks with no word between.
- A backslash doesn't escape a backslash, so `\\|` is the letters `\` and `|`. A word that ends in a
  backslash needs white space before a mark.
- The numbers in `--columns` are plain digits. They may have leading zeros, but no sign or white space.
- A font's gaps are from 1 to 65,535, and each of its shapes needs a lit lamp.

### Laying out and judging
- A word is never split across lines. A line's letters share their rows, and the gaps are laid out
  within the ranges that the font gives. Tied words may be any allowed word gap apart.
- A message with no `|` or `||` is one phrase, so it has one phase whatever `--phases` allows.
- A font that lacks one of the message's letters is passed over, and a shape that's the same as another
  letter's is never used.
- Rules 1 and 7 count pixels in the line's rows, with every stuck-on lamp lit, and without the
  message's other letters. Stuck-on lamps above or below a line only add to the penalty.
- Each letter is judged alone as well as with its neighbors, though that refuses a few perfect frames,
  such as a narrow LB whose B hides a stuck-on column.
- A line's margin may reach past the columns that `--columns` gives. A lamp outside them costs nothing
  for showing wrong, but a letter pays for any lead that it takes. Such a lamp is listed if its repair
  lowers the penalty or helps a refused message, but never as a stray light.
- If the message couldn't be shown even with every lamp working, the refusal says why for each font,
  and no repairs are listed. A font "doesn't fit the board" if the marks, the columns and the limit on
  phases leave it no room, and "can't tell one letter from two" if only rule 7 stops it.

### Listing repairs
- Repairs are ranked for the message that's given, and no other. An empty list says "this frame" even
  of several phases.
- Of two repairs that help equally, the first in reading order is listed. When none lowers the
  penalty, the next is the stray light that's nearest to the text. That's a stuck-on lamp that no letter
  lights in some phase. Its distance is the least over those phases.
- A refused message's repairs are ranked by a count of those that it needs, in which each way of
  misreading it counts its own. They're chosen one at a time, so the list may not be the shortest that
  would do. Given a high enough `--repairs`, it always reaches a readable layout.
- While that count is 2^24 or more, which takes very large letters, repairs aren't ranked. The next is
  then the lamp that shows wrong nearest to the text, as a healthy board would have it in the first font
  that's of use, or else the nearest that's stuck on.
