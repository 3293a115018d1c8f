# lamps

Lays out a roadside sign's message around its failed lamps. It chooses the font, line breaks, spacing
and letter shapes so that no letter can be mistaken for another, prints the frame as drivers will see
it, and lists the lamps most worth repairing. If no allowed layout is readable, it refuses.

    $ stet build
    $ tmp/main examples/worn.map BRIDGE OUT TURN BACK --repairs 3
    ....####..####..###.####...####.#####.......###..#...#.#####
    ....#...#.#...#..#..#...#.#.....#..........#...#.#...#...#..
    ....#...#.#...#..#..#...#.#.....#..........#...#.#...#...#..
    ....####..####...#..#...#.#..##.####.......#...#.#...#...#..
    ....#...#.#.#....#..#...#.#...#.#..........#...#.#...#...#..
    ....#...#.#..#...#..#...#.#...#.#..........#...#.#...#...#..
    ....####..#...#.###.####...###..#####.......###...###....#..
    ............................................................
    ............................................................
    ..#####.#...#.####..#...#......####...###...###..#...#......
    ....#...#...#.#...#.#...#......#...#.#...#.#...#.#..#.......
    ....#...#...#.#...#.##..#......#...#.#...#.#.....#.#........
    ....#...#...#.####..#.#.#......####..#####.#.....##.........
    ....#...#...#.#.#...#..##......#...#.#...#.#.....#.#........
    ....#...#...#.#..#..#...#......#...#.#...#.#...#.#..#.......
    ....#....###..#...#.#...#......####..#...#..###..#...#......
    .........................................#..................
    ............................................................

    Font: standard
    Row 1, column 5: BRIDGE OUT
    Row 10, column 3: TURN BACK
    Penalty: 22
    Lamps to repair, in this order:
    1. Row 11, column 42 (stuck on): lowers the penalty to 10
    2. Row 2, column 58 (stuck on): lowers the penalty to 6
    3. Row 4, column 29 (dead): lowers the penalty to 4

Here a dead patch is inside the G, and most of a stuck-on column is in the A's right leg.

`--font FILE` uses your own font in place of the three in fonts/, which are built in and have
capitals, digits and `. : - / ' & < >`. Repeat it for several, with the best first. `--repairs N`
lists up to N lamps, and the default is 5. Rows and columns count from 1, at the top left.

The exit code is 0 if the message is shown, 1 if it's refused, 2 for bad input and 3 if output was
lost. When faults cause a refusal, the repair list works toward making the message readable.

## Files
Both kinds may have blank lines, and comment lines that begin with `//`.

A **fault map** has a character for each lamp: `.` works, `x` is dead and `*` is stuck on.

A **font** begins with these four lines. The gaps are the least, the usual and the most dark columns
between letters or words, and the least and usual rows between lines. Every word gap has to be wider
than every letter gap. Then come its letters, all of one height and of any width. A letter that's
repeated is an alternate shape.

    name tiny
    letter-gap 1 1 2
    word-gap 3 3 4
    line-gap 1 2

    letters C   O   L   L
            ### ### #.. #.
            #.. #.# #.. #.
            ### ### ### ##

## How it chooses
A layout is readable if each letter is strictly closer, by pixel count, to its own shape than to any
other letter's or to a blank, and stuck-on lamps don't add a character to a line. The readable layout
with the lowest penalty wins.

| Points | For |
|-|-|
| 10 | each lamp that shows wrong in a line, in the row above or below it, or within a word gap of its ends |
| up to 60 | each letter whose lead over its closest rival has shrunk: 60 / lead, less the same with no faults |
| 60 | each font that's listed before the one used |
| up to 20 | each line: 20 times the square of the share of the board's width that it would usually leave empty |
| 4 | each alternate shape |
| 3 and 1 | each column by which a letter gap, and a word gap, differs from the usual |
| 2 and 1 | each row by which a line, and each column by which its end, is off center |

Each lamp on the repair list is the one that lowers the penalty most, after those above it.

On four cores, a 96 by 27 board with 40 faults takes 0.03 s, and a 400 by 96 board with 400 faults
takes 1 s. Most of that goes on ranking repairs, which takes about 10 s if 4,000 lamps have failed.

## What's proved, and what isn't
- **Proved:** in a drawn frame, a dead lamp is dark, a stuck-on lamp is lit, and any other is lit just
  where a letter is. Only a frame that has passed the check below is turned into a picture, and none
  is for a refused message. That check passes a letter only if it's strictly closer to its own shape
  than to every shape of the same width of any other letter.
- **Checked on every run,** by plain code that's separate from the search: the letters are on the
  board and legible, they spell the words in order with allowed gaps, and stuck-on lamps add no
  character. If that fails, the program panics and prints no frame. Apart from the part that's
  proved above, the check itself is only tested.
- **Only tested:** that the search finds the lowest penalty, and refuses only if nothing is readable,
  against trying every layout on small boards. That the repair list is right, against repairing each
  lamp in turn. Reading the files, and turning the results into text.
