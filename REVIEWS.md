# Reviews

## 2027-01-07, at b35f6f3
One bug, which is of speed. I found no answer that breaks a rule, and no panic.

### What I tried
- About 2,350 random cases against a separate search that I wrote in Python. They had marks, phases,
  columns, one or two fonts from 1 to 66 high, and letters outside ASCII. Every penalty and refusal
  agreed. So did the first repair, in the 255 cases with few faults where one lowers the penalty.
- Odd values of `--columns`, `--phases` and `--repairs`, words that look like options, bytes that aren't
  UTF-8, CR LF, a map given as a font, a folder as a map, and output that's full or closed.
- Boards up to 400 by 96 with scattered faults, and with whole modules dead or stuck on. Messages of up to
  3,400 words, `--repairs 1000`, and the standard font at up to four times its size.
- The gaps that README.md and NOTES.md name. I searched the built-in fonts for two letters that faults turn
  into exactly two others of the same total width, with up to 9 wrong lamps, and got no such frame shown.

### Bug 1: the repair list takes minutes when a block of lamps is dead
**Input.** A board of 400 by 96 with a dead block, as when a module or its supply fails, and the default
`--repairs`. The maps also have five stray lights in a corner. big.font is the standard font at three
times its size, 21 lamps high, as would suit such a board.

    map() { awk -v a=$1 -v b=$2 -v n=$3 'BEGIN { for (y = 1; y <= 96; y++) { r = ""
      for (x = 1; x <= 400; x++) r = r (x >= a && x <= b ? "x" : y <= n && x == 400 ? "*" : ".")
      print r } }'; }
    map 177 224 5 > module.map; map 1 200 5 > half.map; map 1 400 0 > dead.map
    awk '/-gap/ { for (i = 2; i <= NF; i++) $i *= 3 }
      /^[.# ]+$/ { gsub(/[.#]/, "&&&"); print; print } { print }' fonts/standard.font > big.font
    short='RIGHT LANE CLOSED AHEAD MERGE LEFT'
    long='CRASH AHEAD RIGHT LANE CLOSED 2 MILES USE EXIT 42 FOR AIRPORT EXPECT DELAYS OF 20 MINUTES'

**Right answer.** The same output, in seconds. A technician is waiting at the roadside, and the most that
README.md warns of is about 20 s, with 4,000 failed lamps. The first case has 4,613.

**What it did,** on four cores:

| Arguments | Time | With `--repairs 0` | The list |
|-|-|-|-|
| `module.map "$short" --font big.font` | 316 s | 2.3 s | just the five stray lights |
| `dead.map ROAD CLOSED` | 305 s | 1.0 s | five of "helps, but isn't enough" |
| `half.map "$long"` | 64 s | 1.5 s | just the five stray lights |
| `"$short"` on a dead board of 192 by 48 | 190 s | 0.5 s | five of "helps, but isn't enough" |
| `"$short"` on a dead board of 96 by 27 | 23 s, where README.md says 10 | | the same |

Without the stray lights, the first case takes 70 s to say "No single repair would improve this frame."

### For the owner to decide
These follow the rules as they're written, but could hurt a user. Rows and columns count from 1.

1. **A stuck-on dot can turn 14 into 1.4.** On a board of 9 by 7 whose columns 5 and 6 are stuck on in rows
   6 and 7, `14` is shown with exit code 0. The dot is the font's whole `.`, but it's partly in the 4's box,
   so NOTES.md counts it only as damage to the 4. This wasn't among the misreadings that you settled.

        .#.....#.
        ##....##.
        .#...#.#.
        .#..#..#.
        .#..#####
        .#..##.#.
        ###.##.#.

2. **Stuck-on lamps outside `--columns` can have a message refused.** This is NOTES.md's open question. On a
   board of 60 by 7 whose column 30 is stuck on, `SLOW --columns 31-53` is refused, and all four listed
   repairs are in column 30. A map that's cut down to those columns shows it with penalty 0. The ticket says
   "as if the board were just those columns wide", and that one use is to stay off a bad module. But
   showing it would put a stroke against the S.
3. **A lamp between two lines is charged twice.** On a board of 23 by 15, `SLOW DOWN` has penalty 0, and 20
   once row 8, column 12 is stuck on. README.md's table gives 10 for "each lamp", and doesn't say that
   each line pays.
4. **The three misreadings that you settled are all easy to get,** with exit code 0 and no warning:
   - `5 MILES` on 60 by 7, with column 4 stuck on, reads I 5 MILES, with a penalty of just 4.
   - `FAST` on 19 by 6, with columns 1 to 4 of row 6 stuck on, reads EAST.
   - `LI` joins into a broad U across two stuck-on lamps, in a font whose I is a bare stroke.

## 2027-01-07, a second review, at 5b8f2a6
One new bug: dead lamps can still split a word. I found no panic. The code hasn't changed since the
review above, so its bug and its questions are still open, and I didn't repeat them.

### What I tried
- Bands of 2 to 6 dead or stuck-on columns, slid across ordinary messages in the built-in fonts, in over
  8,000 runs. I picked out frames with a wide gap or a lit block in a word, and read some as a driver would.
- Whole repair lists, where the first review checked only the first entry. In 616 random cases with up to
  three fonts, marks, phases and columns, I repaired each lamp in turn and ran the program afresh. Every
  entry that lowers the penalty was the best, with ties in reading order, and no list stopped while one would.
- 2,000 small boards on which a tenth to all of the lamps had failed, with `--repairs 100000`. Each of the
  822 that faults refused reached a readable layout, and the 435 with no list are refused when healthy too.
- Rule 11, against a build of 8dcef20, from before `--columns`. In 150 cases, the old build, the new one
  and the board's whole width gave the same output in the same time. They're as quick on 400 by 96 too.
- Every pair of letters in each built-in font on a healthy board, files that are piped, cut short, doubled
  or in UTF-16, the program's output as its map, and an interrupt during the repair list, which keeps the frame.
- Speed, with fonts of about 400 shapes, word gaps of up to 65,535, boards up to 2,000 wide, and failed rows
  and columns. Nothing took a minute. The slowest was 35 s, for `ROAD CLOSED` in a font 42 high, on 400 by 96
  with 400 faults. README.md gives 1.5 s for that board, and doesn't say that the font's size matters.

### Bug 1: dead columns inside a letter split a word, so 2 MILES reads 2 I IILES
**Input.** A board of 48 by 7 whose columns 22 to 25 are dead, and the built-in fonts.

    map() { awk -v w=$1 -v h=$2 -v a=$3 -v b=$4 -v c="$5" 'BEGIN { for (y = 1; y <= h; y++) { r = ""
      for (x = 1; x <= w; x++) r = r (x >= a && x <= b ? c : "."); print r } }'; }
    map 48 7 22 25 x > dead.map
    tmp/main dead.map 2 MILES

**Right answer.** A frame in which MILES is one word. The narrow font shows it with no wrong lamp, at penalty
74. README.md says that in a readable layout "dead lamps don't make a gap in a word look as wide as the
font's least word gap", which is 4 here, and this isn't among the misreadings that it warns of. It's the harm
that the ticket "Mend: a word shown as two" (8a7c530) called a fault, in CL OSED. That ticket's exact rule
measures only between two neighbors, so the frame keeps that, and the claims, but not README.md's words.

**What it did.** It showed this, with penalty 55, exit code 0 and no warning. The standard font's wide M is
across the dead columns. That leaves two strokes, with four dark columns between them from top to bottom.

    ..........###......#.....#.###.#.....#####..###.
    .........#...#.....##....#..#..#.....#.....#...#
    .............#.....#.....#..#..#.....#.....#....
    ............#......#.....#..#..#.....####...###.
    ...........#.......#.....#..#..#.....#.........#
    ..........#........#.....#..#..#.....#.....#...#
    .........#####.....#.....#.###.#####.#####..###.

These do the same. In the first, the gap in the word is exactly as wide as the one between the words.

| Map | Message | It reads | Without that M |
|-|-|-|-|
| `map 60 7 10 13 x` | `MERGE LEFT` | I IERGE LEFT, penalty 67 | narrow, with no wrong lamp, also 67 |
| `map 60 18 15 18 x` | `RAMP CLOSED 2 MILES` | RAI IP CLOSED 2 MILES, penalty 69 | small, with no wrong lamp, 144 |
| `map 60 7 13 16 x` | `RAMP CLOSED` | RAI IP CLOSED, penalty 65 | refused |

### For the owner to decide
1. **A block of stuck-on lamps can pass for a digit.** These keep rule 1, since a lead of one pixel is enough,
   but the few lamps beside the block are all that tell the digits apart. On `map 32 7 2 4 '*'`, `65 MPH`
   (left) and `85 MPH` (right) are both shown with exit code 0, and differ in three lamps. `35 MPH` and
   `45 MPH` are shown there too. Should a letter with so many wrong lamps be refused, or get a warning?
   README.md doesn't list this among the misreadings.

        .###..#####....#...#.####..#...#      .###..#####....#...#.####..#...#
        ####..#........##.##.#...#.#...#      ####..#........##.##.#...#.#...#
        ####..####.....#.#.#.#...#.#...#      ####..####.....#.#.#.#...#.#...#
        ####......#....#.#.#.####..#####      .###......#....#.#.#.####..#####
        #####.....#....#...#.#.....#...#      ####......#....#...#.#.....#...#
        #####.#...#....#...#.#.....#...#      ####..#...#....#...#.#.....#...#
        .###...###.....#...#.#.....#...#      .###...###.....#...#.#.....#...#

2. **A refused message's list can have lamps that aren't needed,** as NOTES.md allows. It's mild: in 19 of
   134 refusals on boards with failed columns, one or two of the lamps before "makes the message readable"
   could be left out. I didn't look for shorter lists of other lamps.
