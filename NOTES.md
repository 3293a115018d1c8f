# Notes

## Rules that must always hold
1. Every letter that drivers see is closer, by pixel count, to the intended letter than to any other
   in its font, or to a blank. A tie isn't closer.
2. The words are all there, in order and spelled as given. Measured between letters' lit lamps, every
   gap between words is wider than any within a word, which is less than the font's least word gap.
   A letter's lit lamps are those of its shape that aren't dead, so a stray light shortens no gap.
   Between a letter's own first and last lit lamps, each run of columns with none of them is less than
   the least word gap too. A run that the shape itself has may be any width, unless dead lamps widen it.
3. Stuck-on lamps never add a character in a line's gaps, or within a usual word gap of its ends.
4. The frame is what drivers will see: a dead lamp is dark, a stuck-on lamp is lit, and every other
   lamp is lit only where a letter is drawn.
5. A message is refused only if no allowed choice of phases, font and layouts is readable, and then no
   frame is printed.
6. Each lamp on the repair list is faulty, and repairing the lamps in order does what the list says.
7. No shown letter is as close to two letters as to itself, and no two neighbors in a word are as
   close to one letter as to themselves. The two are an allowed letter gap apart and each share a
   column with the letter, and the one shares a column with both neighbors. They may be any of the
   font's shapes, even the intended letters'.
8. Whatever the faults, no phrase is divided between phases or shares a line with another, and tied
   words are on one line. A `||` always ends a phase.
9. Every phase keeps every rule of a frame, and together they show each word once, in order. There
   are never more phases than are allowed.
10. No letter is drawn outside the columns that `--columns` gives, even in part, in any phase. The rules
    above are still about the whole board.
11. Giving the board's whole width as `--columns` is the same as leaving it out, and as quick.
12. Every shown letter has fewer than half as many wrong lamps as its shape lights. Those are the dead
    lamps that its shape lights, and the stuck-on ones in its box that its shape leaves dark.
13. A refusal blames the faults whenever a healthy board would show the message.

## Other rules
- With `--columns`, lines are broken to fit those columns, centered in them and priced by the share of
  them that's left empty, and a lamp that shows wrong costs 10 points only inside them. A line's margin
  may reach past them. Columns are always counted from the board's left edge.
- Stuck-on lamps outside `--columns` count toward rules 1, 3 and 7, since drivers see them. So they can
  move a message, or have it refused, where a fault map that was cut down by hand would show it.
- A letter pays for any lead that such lamps take. One is listed if its repair lowers the penalty or
  helps a refused message, but never as a stray light.
- The numbers in `--columns` may have leading zeros, but no sign or white space.
- A message is in one font, in all of its phases, and a word is never split across lines. A line's
  letters share their rows, and the gaps are laid out within the ranges that the font gives. Tied
  words may be any allowed word gap apart.
- Rules 1 and 7 count pixels in the line's rows, with every stuck-on lamp lit, and without the
  message's other letters. Stuck-on lamps above or below a line only add to the penalty.
- A lead of one pixel is enough.
- Each letter is judged alone as well as with its neighbors, though that refuses a few perfect frames,
  such as a narrow LB whose B hides a stuck-on column.
- A line's margin is a usual word gap, though the font allows wider gaps between words.
- Stuck-on lamps "add a character" if they light at least half of any of the font's shapes, or of a
  full-height stroke, that's wholly inside a line's gap, or beyond either of its ends and less than a
  usual word gap away. There the shape may be of any width, and may overhang the board. One that's
  partly in a letter's box is only damage to that letter.
- The message is split into words at ASCII white space, and at marks. Its case is never changed, and a
  font that lacks one of its letters is passed over.
- The bars of a `||` have to touch, in one argument. `| |` and `|||` are two marks with no word between.
- A backslash doesn't escape a backslash, so `\\|` is the letters `\` and `|`. A word that ends in a
  backslash needs white space before a mark.
- A message with no `|` or `||` is one phrase, so it has one phase whatever `--phases` allows.
- A shape that's the same as another letter's is never used.
- A font's gaps are from 1 to 65,535, and each of its shapes needs a lit lamp.
- If the message couldn't be shown even with every lamp working, the refusal says why for each font,
  and no repairs are listed. A font "doesn't fit the board" if the marks, the columns and the limit on
  phases leave it no room, and "can't tell one letter from two" if only rule 7 stops it.
- Repairs are ranked for the message that's given, and no other. There's one list for all its phases,
  and a repair may change the font or the phases. An empty list says "this frame" even of several.
- Repairs are chosen one at a time, so the list for a refused message may not be the shortest that
  would do. Given a high enough `--repairs`, it always reaches a readable layout.
- A refused message's repairs are ranked by a count of those that it needs, in which each way of
  misreading it counts its own. While that's 2^24 or more, which takes very large letters, they aren't
  ranked. The next is then the lamp that shows wrong nearest to the text, as a healthy board would have
  it in the first font that's of use, or else the nearest that's stuck on.
- Of two repairs that help equally, the first in reading order is listed. When none lowers the
  penalty, the next is the stray light that's nearest to the text. That's a stuck-on lamp, inside the
  message's columns, that no letter lights in some phase. Its distance is the least over those phases.
