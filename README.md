# lamps

`lamps` is a command for traffic technicians who have to leave a roadside message board running with
some of its lamps dead or stuck on. You give it a map of the faults and a message. It chooses the font,
line breaks, spacing and letter shapes so that each letter still looks more like itself than like any
other. It then prints the frame as drivers will see it, and lists the lamps that are most worth
repairing. If no layout is readable, it refuses the message.

## Laying out a message
First write a fault map, in which `.` is a lamp that works, `x` is dead and `*` is stuck on. This one
is for a board of 60 lamps by 18.

    $ cat examples/worn.map
    // A dead patch, a stuck column and a few single lamps.
    ............................................................
    ...........................xx............................*..
    ...........................xx...............................
    ...........................xx...............................
    ..............x............xx...............................
    ...........................xx...............................
    ............................................................
    ............................................................
    ............................................................
    ............................................................
    .........................................*..................
    .........................................*..................
    .........................................*..................
    ....................*....................*..................
    .........................................*..................
    .........................................*..................
    ..............................x..........*..................
    ............................................................

Build the program with `stet build`, and then give it the map and the words.

    $ tmp/main examples/worn.map BRIDGE OUT TURN BACK --repairs 3
    ....####..####..###.####...####.#####.......###..#...#.#####
    ....#...#.#...#..#..#...#.#.....#..........#...#.#...#...#..
    ....#...#.#...#..#..#...#.#.....#..........#...#.#...#...#..
    ....####..####...#..#...#.#..##.####.......#...#.#...#...#..
    ....#...#.#.#....#..#...#.#...#.#..........#...#.#...#...#..
    ....#...#.#..#...#..#...#.#...#.#..........#...#.#...#...#..
    ....####..#...#.###.####...###..#####.......###...###....#..
    ............................................................
    ............................................................
    ..#####.#...#.####..#...#......####...###...###..#...#......
    ....#...#...#.#...#.#...#......#...#.#...#.#...#.#..#.......
    ....#...#...#.#...#.##..#......#...#.#...#.#.....#.#........
    ....#...#...#.####..#.#.#......####..#####.#.....##.........
    ....#...#...#.#.#...#..##......#...#.#...#.#.....#.#........
    ....#...#...#.#..#..#...#......#...#.#...#.#...#.#..#.......
    ....#....###..#...#.#...#......####..#...#..###..#...#......
    .........................................#..................
    ............................................................

    Font: standard
    Row 1, column 5: BRIDGE OUT
    Row 10, column 3: TURN BACK
    Penalty: 22
    Lamps to repair, in this order:
    1. Row 11, column 42 (stuck on): lowers the penalty to 10
    2. Row 2, column 58 (stuck on): lowers the penalty to 6
    3. Row 4, column 29 (dead): lowers the penalty to 4

Here the dead patch is inside the G, and most of the stuck-on column is in the A's right leg. Rows and
columns count from 1, at the board's top left. The penalty says how far the frame is from ideal. Each
lamp on the list is the one that lowers it most after those above it, even if that takes another font
or other phases. If the faults have a message refused, the list works toward making it readable.

| Option | What it does |
|-|-|
| `--repairs N` | Lists up to N lamps. The default is 5. |
| `--font FILE` | Uses your own font in place of the three in fonts/, which are built in and have capitals, digits and `. : - / ' & < >`. Repeat it for several, with the best first. |
| `--columns A-B` | Breaks and centers the lines within columns A to B, such as those over one lane. It needs 1 <= A <= B <= the board's width. The frame is still the whole board, and stuck-on lamps just outside the columns can still move a message or have it refused. |
| `--phases N` | Allows up to N phases, as described below. |
| `--` | Ends the options, for a message that has a word like `->`. |

The exit code is 0 if the message is shown, 1 if it's refused, 2 for bad input and 3 if output was
lost, but a closed pipe gives 141, and help that can't be written 101.

## Look at the frame before you use it
A frame that's passed as readable can still be misread in these ways:
- **A stuck column beyond the margin.** Only a usual word gap is kept clear at each end of a line, so a
  stuck column 9 away makes 5 MILES look like I 5 MILES.
- **A stuck row that touches a line.** Letters are judged in their own rows, so a stuck row under a
  small F makes it a taller E.
- **Joined letters that resemble a letter wider than the font's.** Two neighbors are only compared with
  the font's own shapes, so stuck-on lamps in a wide gap can join an L and an I into a broad U.
- **A stuck shape that's partly in a letter's box.** It counts only as damage to that letter, so a dot at
  the foot of a 4 can make 14 look like 1.4.

## Ties, phrases and phases
These marks may stand between words, with or without white space. **The shell needs them quoted.**

    $ tmp/main examples/worn.map 'BRIDGE OUT | TURN BACK | USE EXIT~14' --phases 2

- `~` ties two words, so that they stay on one line.
- `|` ends a phrase. Each phrase begins a new line, and may run over several.
- `||` ends a phrase, and its phase too.

Marks aren't drawn, and each needs a word on both sides. `\|` and `\~` are ordinary letters, for fonts
that have them, and any other backslash is itself.

A phase is one of the frames that the sign shows in turn. Each has one or more whole phrases, and the
program chooses which. The default for `--phases` is one more than the number of `||` marks. Either way,
the limit has to be from 1 to 3, and enough for the marks. If there are several phases, each is printed
under a line like `Phase 1 of 2`, with its `Row` lines. The font, the penalty and the repair list come
once, at the end, since they're for the whole message.

## Files
Both kinds may have blank lines, and comment lines that begin with `//`.

A **fault map** has a character for each lamp: `.` works, `x` is dead and `*` is stuck on.

A **font** begins with these four lines. The gaps are the least, the usual and the most dark columns
between letters or words, and the least and usual rows between lines. Every word gap has to be wider
than every letter gap. Then come its letters, all of one height and of any width. A letter that's
repeated is an alternate shape. Dark columns at a letter's sides are dropped, so that only the gaps
space the letters.

    name tiny
    letter-gap 1 1 2
    word-gap 3 3 4
    line-gap 1 2

    letters C   O   L   L
            ### ### #.. #.
            #.. #.# #.. #.
            ### ### ### ##

## The penalty
A layout is readable if it keeps the numbered rules in [NOTES.md](NOTES.md). Each phase is judged and
priced by itself, and all are in one font. The readable choice with the lowest total wins. A tie goes to
the earlier font, then to fewer phases, and then to the most phrases in the first phase, and in the second.

| Points | For |
|-|-|
| 10 | each lamp in the message's columns that shows wrong in a line, in the row above or below it, or within a word gap of its ends |
| up to 60 | each letter whose lead over its closest single rival has shrunk: 60 / lead, less the same with no faults |
| 100 | each phase after the first |
| 60 | each font that's listed before the one used, just once for the message |
| up to 20 | each line: 20 times the square of the share of the message's columns that it would usually leave empty |
| 4 | each alternate shape |
| 3 and 1 | each column by which a letter gap, and a word gap, differs from the usual |
| 2 and 1 | each row by which a line, and each column by which its end, is off center |

A letter's lead is by how many pixels it's closer to its own shape than to a rival, which is another
letter or a blank. The message's columns are all of the board's, unless `--columns` is given. Each line
pays for its own lamps, so one in the only row between two lines is charged to each.

## Time and memory
These were measured on four cores with AVX-512, with the default of five repairs. Another machine with
four cores took up to twice as long. Most of the time usually goes on the repair list, which
`--repairs 0` skips. The short message is RIGHT LANE CLOSED AHEAD MERGE LEFT, and the long one has 17 words.

| Board | Faults | Message and font | Time |
|-|-|-|-|
| 96 by 27 | 40 | short | 0.13 s |
| 96 by 27 | 40 | six phrases in up to three phases | 0.3 s |
| 400 by 96 | 400 | long | 1 s |
| 400 by 96 | the left half dead | long | 6 s |
| 400 by 96 | 48 dead columns | short, in a font 21 high | 7 s |

Some things stay costly: thousands of scattered faults, large fonts, most of all beside stuck-on lamps,
and a refused message on a board that has largely failed.

| Board | Faults | Message and font | Time |
|-|-|-|-|
| 400 by 96 | 4,000 | long | 16 s |
| 400 by 96 | 400 | short, in a font 21 high | 10 s |
| 400 by 96 | 400 | ROAD CLOSED, in a font 42 high | 30 s, or 2 s with no list |
| 400 by 96 | 48 stuck-on columns | short, in a font 21 high | 70 s |
| 96 by 27 | all dead | short | 21 s (38 s on the other machine), or 0.1 s with no list |
| 400 by 96 | all dead | ROAD CLOSED | 280 s, or 1 s with no list |
| 400 by 96 | all dead | 800 random characters | 24 s and 4.6 GB of memory, with no list |
| 231 by 32 | all stuck on | 7 letters of 32 by 32 | 67 s |
| 3870 by 128 | all stuck on | 30 letters of 128 by 128 | 97 s |
| 321 by 320 | all stuck on | one letter of 320 by 320 | 22 s and 4.1 GB of memory |

## What's proved, and what's only tested
The rules are numbered as in NOTES.md, and src/readable.stet says exactly what "readable" means.

**These are checked on every run, by checks that are proved.** The search itself isn't proved. Instead,
each of its answers is checked against your board, columns, fonts and words before it's printed. If a
check fails, the program stops with exit code 101, and doesn't print that answer.
- A frame that's shown is readable. No letter is as close to another letter, to two letters or to a blank
  as to its own shape, no two neighbors are as close to one letter, and each letter has fewer than half
  as many wrong lamps as it lights (rules 1, 7 and 12). The words are spelled in order, dead lamps don't
  split them, and stuck-on lamps add no character in a gap or a margin (rules 2 and 3).
- The layout keeps to your marks, your limit on phases and your columns (rules 8 to 10).
- A message is refused only if no allowed layout is readable, and the refusal blames the faults whenever
  a healthy board would show it (rules 5 and 11).
- Each listed lamp has the fault that's given, and none is listed twice. With the lamps above it
  repaired, it gives the listed penalty, "isn't enough" or is a stray light, as the list says (rule 6).

**These are proved outright.**
- The picture is just what drivers will see of the checked letters (rule 4), and the text that follows
  describes that layout and that repair list. Apart from help, nothing else goes to standard output.
- The exit code is 1 just when the message is refused, and then there's no picture. It's 0 only after a
  picture, or help.
- The fault map's rows, the words, the marks, the limit on phases and the A-B of `--columns` are read as
  described above.

**These are only tested,** mostly against slow, plain searches on random boards of up to 31 by 25.
- The layout, the font and the phases have the lowest penalty, and ties are settled as described. Each
  penalty is also worked out twice on every run, but that it follows the table is only tested.
- Each repair is the best one, one that "helps" does so, and the list doesn't stop early. So "No single
  repair would improve this frame" isn't proved. Nor is the order of stray lights, or of repairs that are
  too many to count.
- The checks pass good answers. Nothing proves that the program finishes, or that it doesn't panic.
- Fonts, comments, blank lines and options are read correctly. The proofs take those as given.
- The messages about bad input, and what a refusal says of each font, are right. A refusal blames the
  faults only if a healthy board would do.
- A dead block doesn't hold up the repair list of a message that's shown.
- Giving the board's whole width as `--columns` changes no answer. That it's as quick was measured by hand.

No rule prevents the misreadings that are listed above. A letter, or a pair, is judged in its own rows
and without the message's other letters, and nothing compares two letters with two others, or one with
three.

To run the proofs and the tests, use `stet prove --thorough` and `stet test --thorough --scripts`.
