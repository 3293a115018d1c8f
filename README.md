# lamps

Lays out a roadside sign's message around its failed lamps. It chooses the font, line breaks, spacing
and letter shapes so that no letter can be mistaken for another, prints the frame as drivers will see
it, and lists the lamps most worth repairing. If no allowed layout is readable, it refuses.

    $ stet build
    $ tmp/main examples/worn.map BRIDGE OUT TURN BACK --repairs 3
    ....####..####..###.####...####.#####.......###..#...#.#####
    ....#...#.#...#..#..#...#.#.....#..........#...#.#...#...#..
    ....#...#.#...#..#..#...#.#.....#..........#...#.#...#...#..
    ....####..####...#..#...#.#..##.####.......#...#.#...#...#..
    ....#...#.#.#....#..#...#.#...#.#..........#...#.#...#...#..
    ....#...#.#..#...#..#...#.#...#.#..........#...#.#...#...#..
    ....####..#...#.###.####...###..#####.......###...###....#..
    ............................................................
    ............................................................
    ..#####.#...#.####..#...#......####...###...###..#...#......
    ....#...#...#.#...#.#...#......#...#.#...#.#...#.#..#.......
    ....#...#...#.#...#.##..#......#...#.#...#.#.....#.#........
    ....#...#...#.####..#.#.#......####..#####.#.....##.........
    ....#...#...#.#.#...#..##......#...#.#...#.#.....#.#........
    ....#...#...#.#..#..#...#......#...#.#...#.#...#.#..#.......
    ....#....###..#...#.#...#......####..#...#..###..#...#......
    .........................................#..................
    ............................................................

    Font: standard
    Row 1, column 5: BRIDGE OUT
    Row 10, column 3: TURN BACK
    Penalty: 22
    Lamps to repair, in this order:
    1. Row 11, column 42 (stuck on): lowers the penalty to 10
    2. Row 2, column 58 (stuck on): lowers the penalty to 6
    3. Row 4, column 29 (dead): lowers the penalty to 4

Here a dead patch is inside the G, and most of a stuck-on column is in the A's right leg.

`--font FILE` uses your own font in place of the three in fonts/, which are built in and have
capitals, digits and `. : - / ' & < >`. Repeat it for several, with the best first. `--repairs N`
lists up to N lamps, and the default is 5. Rows and columns count from 1, at the top left. Put
`--` before a message that has a word like `->`, which would be taken for an option.

The exit code is 0 if the message is shown, 1 if it's refused, 2 for bad input and 3 if output was
lost, but a closed pipe gives 141, and help that can't be written 101. When faults cause a refusal, the
repair list works toward making the message readable.

## Ties, phrases and phases
These marks may stand between words, with or without white space. **The shell needs them quoted.**

    $ tmp/main examples/worn.map 'BRIDGE OUT | TURN BACK | USE EXIT~14' --phases 2

- `~` ties two words, so they stay on one line, a word gap apart.
- `|` ends a phrase. Each phrase begins a new line, and may run over several.
- `||` ends a phrase, and its phase too.

Marks aren't drawn, and each needs a word on both sides. `\|` and `\~` are ordinary letters, for fonts
that have them, and any other backslash is itself.

A phase is one frame of a message, and the sign shows the phases in turn. Each has one or more whole
phrases, and the program chooses which. `--phases N` allows up to N, and the default is one more than
the number of `||` marks. Either way, N has to be from 1 to 3, and enough for the marks. If there's more
than one phase, each is printed under a line like `Phase 1 of 2`, with its `Row` lines. The font, the
penalty and the repair list come once, at the end, since they're for the whole message.

## Keeping to some columns
`--columns A-B` keeps the message between two columns, such as over one lane. A and B are the first and
last that it may use, in every phase, so this is the right half of a board that's 60 wide:

    $ tmp/main examples/worn.map FOG --columns 31-60

They're whole numbers in plain digits. A is at least 1, and B is from A to the board's width. Lines are
broken to fit those columns, and centered in them. A font that has no room there "doesn't fit the board".
The frame is still the whole board, and the `Row` lines and the repair list count from its left edge.

Outside the columns, a lamp that shows wrong costs no points for that, and isn't listed as a stray light.
But drivers still see it, so **readability is judged on the whole board**. Stuck-on lamps just outside
can take some of a letter's lead or look like another character, and so move a message or have it
refused. Such a lamp is listed if repairing it lowers the penalty, or helps a refused message.

## Files
Both kinds may have blank lines, and comment lines that begin with `//`.

A **fault map** has a character for each lamp: `.` works, `x` is dead and `*` is stuck on.

A **font** begins with these four lines. The gaps are the least, the usual and the most dark columns
between letters or words, and the least and usual rows between lines. Every word gap has to be wider
than every letter gap. Then come its letters, all of one height and of any width. A letter that's
repeated is an alternate shape. Dark columns at a letter's sides are dropped, so that only the gaps
space the letters.

    name tiny
    letter-gap 1 1 2
    word-gap 3 3 4
    line-gap 1 2

    letters C   O   L   L
            ### ### #.. #.
            #.. #.# #.. #.
            ### ### ### ##

## How it chooses
A layout is readable if:
- each letter is strictly closer, by pixel count, to its own shape than to any other letter's, to a
  blank, or to any two letters side by side
- each letter has fewer than half as many wrong lamps as its shape lights. Those are the dead ones that
  its shape lights, and the stuck-on ones in its box that its shape leaves dark
- two neighbors in a word are strictly closer to their own shapes than to any one letter
- dead lamps don't make a gap in a word look as wide as the font's least word gap, between letters or
  inside one. A gap that a shape itself has may be any width, unless they widen it
- stuck-on lamps don't add a character to a line.

Each phase is laid out, judged and priced by itself, and all are in one font. The readable choice with
the lowest total penalty wins. A tie goes to the earlier font, then to fewer phases, and then to the
most phrases in the first phase, and in the second.

| Points | For |
|-|-|
| 10 | each lamp in the message's columns that shows wrong in a line, in the row above or below it, or within a word gap of its ends |
| up to 60 | each letter whose lead over its closest single rival has shrunk: 60 / lead, less the same with no faults |
| 100 | each phase after the first |
| 60 | each font that's listed before the one used, just once for the message |
| up to 20 | each line: 20 times the square of the share of the message's columns that it would usually leave empty |
| 4 | each alternate shape |
| 3 and 1 | each column by which a letter gap, and a word gap, differs from the usual |
| 2 and 1 | each row by which a line, and each column by which its end, is off center |

The message's columns are all of the board's, unless `--columns` is given. Each line pays for its own
lamps, so one in the only row between two lines is charged to each.

Each lamp on the repair list is the one that lowers the penalty most, after those above it, even if
that takes another font or other phases.

When a message is refused, the list is ranked by how many repairs it still needs. Very large letters on
a badly failed board can need too many to count. The list then has the lamps that show wrong, beginning
with those in the letters, as a healthy board would place them.

## How long it takes
These were measured on four cores with AVX-512, with the default of five repairs. Another machine with
four cores took up to twice as long. Most of the time usually goes on the repair list, which
`--repairs 0` skips. The short message is RIGHT LANE CLOSED AHEAD MERGE LEFT, and the long one has 17 words.

| Board | Faults | Message and font | Time |
|-|-|-|-|
| 96 by 27 | 40 | short | 0.13 s |
| 96 by 27 | 40 | six phrases in up to three phases | 0.3 s |
| 400 by 96 | 400 | long | 1 s |
| 400 by 96 | the left half dead | long | 6 s |
| 400 by 96 | 48 dead columns | short, in a font 21 high | 7 s |

Some things stay costly: thousands of scattered faults, large fonts, most of all beside stuck-on lamps,
and a refused message on a board that has largely failed.

| Board | Faults | Message and font | Time |
|-|-|-|-|
| 400 by 96 | 4,000 | long | 16 s |
| 400 by 96 | 400 | short, in a font 21 high | 10 s |
| 400 by 96 | 400 | ROAD CLOSED, in a font 42 high | 30 s, or 2 s with no list |
| 400 by 96 | 48 stuck-on columns | short, in a font 21 high | 70 s |
| 96 by 27 | all dead | short | 21 s (38 s on the other machine), or 0.1 s with no list |
| 400 by 96 | all dead | ROAD CLOSED | 280 s, or 1 s with no list |
| 400 by 96 | all dead | 800 random characters | 24 s and 4.6 GB of memory, with no list |
| 231 by 32 | all stuck on | 7 letters of 32 by 32 | 67 s |
| 3870 by 128 | all stuck on | 30 letters of 128 by 128 | 97 s |
| 321 by 320 | all stuck on | one letter of 320 by 320 | 22 s and 4.1 GB of memory |

## Look at the frame before you use it
A frame that's passed as readable can still be misread in these ways:
- **A stuck column beyond the margin.** Only a usual word gap is kept clear at each end of a line, so a
  stuck column 9 away makes 5 MILES look like I 5 MILES.
- **A stuck row that touches a line.** Letters are judged in their own rows, so a stuck row under a
  small F makes it a taller E.
- **Joined letters that resemble a letter wider than the font's.** Two neighbors are only compared with
  the font's own shapes, so stuck-on lamps in a wide gap can join an L and an I into a broad U.
- **A stuck mark that's partly in a letter's box.** It counts only as damage to that letter, so a dot at
  the foot of a 4 can make 14 look like 1.4.

## What's proved, and what isn't
The rules are numbered as in NOTES.md, and src/readable.stet says exactly what "readable" means.

### Checked on every run, by checks that are proved
The search itself isn't proved. Each of its answers is checked before it's printed, and if a check
fails, the program panics, with exit code 101, and doesn't print that answer. It's proved that every
answer is checked against your board, columns, fonts and words, and that one which passes keeps these
rules:

- **Rule 1.** Each letter is strictly closer to its own shape than to a blank, and than to every shape
  of every other letter in its font, wherever the two share a column.
- **Rule 2.** The letters are on the board, and spell the words in reading order, with gaps that the
  font allows. No two touch, and every gap between words is wider than any within one. Even where dead
  lamps widen a gap in a word, it stays less than the font's least word gap. Nor do they open or widen
  a gap inside a letter to that much. A stray light doesn't count as shortening a gap.
- **Rule 3.** Stuck-on lamps don't light half of any shape, or of a full-height stroke, that's wholly
  in a line's gap, or that's beyond one of its ends and less than a usual word gap away.
- **Rule 5.** A message is refused only if no allowed choice of phases and layouts is readable in its
  columns, in any of the fonts.
- **Rule 6.** Each listed lamp has the fault that's given, and none is listed twice. With the lamps above
  it repaired:
  - One that "makes the message readable" or "lowers the penalty" does so, and some readable layout
    then has the listed penalty.
  - One that "isn't enough" leaves no readable layout. That it "helps" is only tested.
  - A "stray light" is stuck on in the message's columns, and in some phase no letter hides it.
- **Rule 7.** Each letter is strictly closer to its own shape than to any two of the font's shapes that
  are an allowed letter gap apart, and that each share a column with it. Two neighbors in a word are
  strictly closer to their own shapes than to any one that shares a column with both.
- **Rule 8.** Tied words are on one line. A phrase is wholly below whatever comes before it in its
  phase. A phase begins only where a phrase does, and none runs past a `||`.
- **Rule 9.** Each phase keeps the rules above. Taken in turn, the phases spell the message, and there
  are no more of them than are allowed.
- **Rule 10.** In each phase, every letter is wholly in the message's columns. Outside them, the picture
  has just the lamps that are stuck on.
- **Rule 12.** Each letter has fewer than half as many wrong lamps as its shape lights. That's also so if
  you count the pixels of its box that differ from its shape in the picture.
- **Rule 13.** A refusal says "no layout is readable with these faults", unless no font could show the
  message even with every lamp working.

### Proved outright
- **Rule 4.** Each phase's picture has a `#` for each stuck-on lamp, and for each working lamp where one
  of that phase's checked letters is drawn, and a `.` for every other. The headings, font, rows, columns
  and words are that layout's, and the repair list's text is the list that was checked.
- Apart from help, nothing else goes to standard output, and a refused message gets no picture.
- The exit code is 1 just when the message is refused. It's 0 only after a picture, or help.
- The board has a lamp for each character of the fault map's rows, and the words are the command
  line's, split at white space and at marks. The marks, the backslashes and the limit on phases are read
  as described above. The marks are rejected just when one of them lacks a word on one side, or they
  need too many phases.
- The message's columns are those that `--columns` gives, or else all of the board's. The function
  that reads A-B accepts just the values that are described above.

### Where the proofs stop
- They take as given the font that's read from a file, the built-in fonts, and which lines of a file
  are comments or blank. Those are only tested, as is finding the options on the command line. That
  a font's letters reach both sides of their boxes is checked whenever one is read.
- Rules 1 and 7 judge a letter, or a pair, in its own rows and as if it were alone on the board. Its box
  is just as the frame shows it. Beside the box, stuck-on lamps count, but the message's other letters
  don't. Nothing compares two letters with two others, or one with three.
- No rule prevents the misreadings under "Look at the frame before you use it".
- On every run, the penalty is worked out a second time, by src/penalty.stet, and the two have to agree.
  That they follow the table above is only tested.
- Nothing proves that the program finishes, or that it doesn't panic. A check that failed a good answer
  would meet its claims too.

### Only tested
- That the layout has the lowest penalty, before and after each repair. It's compared with every layout
  on boards up to 14 by 9 or 17 by 6, and with a plain search on boards up to 31 by 25, with random
  shapes and gaps, and with the built-in fonts.
- That the font and the phases are the best, and how ties are settled. That's compared with laying out
  every division of up to six phrases afresh, on boards up to 13 by 10.
- That each repair is the best one, and that the list doesn't stop early. So "No single repair would
  improve this frame" isn't proved, or checked when it's printed. The list is compared with repairing each
  lamp in turn, on random boards up to 31 by 18, and on one of 96 by 27 in the built-in fonts.
- That the checks pass good answers. The one for refusals is compared with the search on boards up to
  69 by 27 as they wear out, and with phases up to 13 by 10, and a script runs them on a board of 400 by 96.
- That the layout and the repairs are still the best with `--columns`. Layouts are compared as above on
  boards up to 31 by 17, and repairs up to 17 by 8. With no lamp stuck on outside the columns, the layout
  and penalty are also compared with those on a board that's cut down to them.
- **Rule 11.** The board's whole width is compared with no `--columns` on a few examples. Its speed was only
  measured by hand.
- That a dead block doesn't hold up the list of a message that's shown. test/blocks.sh and slow/blocks.sh
  allow it ten times the frame's processor time.
- The order of stray lights, and of repairs that are too many to count.
- What a refusal says of each font, that it blames the faults only if a healthy board would do, and the
  messages about bad input.
