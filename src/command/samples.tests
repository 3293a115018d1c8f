// The fault maps and fonts that the command's tests can name.

pub const files: List<(Str, Str)> = [
  ("hi.map", hi_map),
  ("two.map", "...\n...\n...\n...\n...\n..x\n...\n"),
  ("worn.map", "*..\nxxx\n...\nx..\n...\nxxx\nxxx\n"),
  ("burnt.map", "xxx\nx.x\n...\n"),
  ("blank.map", "............\n............\n............\n"),
  ("ragged.map", "..\n.\n"),
  ("mine.font", mine_font),
  ("padded.font", padded_font),
  ("twins.font", twins_font),
  ("slim.font", slim_font),
  ("inches.font", inches_font),
  ("barred.font", barred_font),
  ("corner.font", corner_font),
  ("wide.font", wide_font),
  ("gapped.font", gapped_font),
  ("spare.font", spare_font),
  ("cells.font", cells_font),
  ("ring.font", ring_font),
  ("zero.font", zero_font),
]

const hi_map =
  "x..........\n...........\n...........\n........*..\n...........\n...........\n...........\n"

// Its C is one lamp from its O.
const mine_font = """
  name mine
  letter-gap 1 1 2
  word-gap 3 3 4
  line-gap 1 1
  letters C   O
          ### ###
          #.. #.#
          ### ###
  """

// Every letter is drawn in a cell of one width, as in many bitmap fonts.
const padded_font = """
  name padded
  letter-gap 1 1 1
  word-gap 2 2 2
  line-gap 1 1
  letters I   H
          .#. #.#
          .#. ###
          .#. #.#
  """

// Its I is a bare stroke, so LI is one lamp from a U.
const slim_font = """
  name slim
  letter-gap 1 1 2
  word-gap 3 3 4
  line-gap 1 2
  letters L   I U     H    T   S    B
          #.. # #...# #..# ### .### ###.
          #.. # #...# #..# .#. #... #..#
          #.. # #...# #### .#. .##. ###.
          #.. # #...# #..# .#. ...# #..#
          ### # ##### #..# .#. ###. ###.
  """

// Its inch mark is the same as two apostrophes.
const inches_font = """
  name inches
  letter-gap 1 1 2
  word-gap 3 3 4
  line-gap 1 2
  letters 6   ' "
          ### # #.#
          #.. # #.#
          ### . ...
          #.# . ...
          ### . ...
  """

// It has letters that are typed like marks.
const barred_font = """
  name barred
  letter-gap 1 1 2
  word-gap 3 3 4
  line-gap 1 2
  letters C   O   L   T   | ~
          ### ### #.. ### # ...
          #.. #.# #.. .#. # ###
          ### ### ### .#. # ...
  """

// Its L lights 8 lamps.
const corner_font = """
  name corner
  letter-gap 1 1 1
  word-gap 3 3 3
  line-gap 1 1
  letters L    7
          #... ####
          #... ...#
          #... ..#.
          #... .#..
          #### .#..
  """

// Its M is wide enough to hold a word gap.
const wide_font = """
  name wide
  letter-gap 1 1 1
  word-gap 3 3 3
  line-gap 1 1
  letters M       O
          #.....# ####
          ##...## #..#
          #.#.#.# #..#
          #..#..# #..#
          #.....# ####
  """

// Its inch mark has a word gap of its own.
const gapped_font = """
  name gapped
  letter-gap 1 1 1
  word-gap 3 3 3
  line-gap 1 1
  letters 6   "
          ### ##...##
          #.. ##...##
          ### ##...##
          #.# .......
          ### .......
  """

// Its O and its 0 are the same.
const twins_font = """
  name twins
  letter-gap 1 1 1
  word-gap 2 2 2
  line-gap 1 1
  letters O 0
          # #
  """

// It has the T that mine.font lacks.
const spare_font = """
  name spare
  letter-gap 1 1 2
  word-gap 3 3 4
  line-gap 1 2
  letters C   O   T
          ### ### ###
          #.. #.# .#.
          ### ### .#.
  """

// It has a comment and a blank line, as well as dark columns at its letters' sides.
const cells_font = """
  // Each letter is in a cell of five.
  name cells
  letter-gap 1 1 2
  word-gap 3 3 4
  line-gap 1 2

  letters H     I
          .#.#. .###.
          .###. ..#..
          .#.#. .###.
  """

// Its only letter has no rival but a blank.
const ring_font = """
  name ring
  letter-gap 1 1 2
  word-gap 3 3 4
  line-gap 1 2
  letters O
          ###
          #.#
          ###
  """

// Its 0 is the same ring as its O.
const zero_font = """
  name zero
  letter-gap 1 1 2
  word-gap 3 3 4
  line-gap 1 2
  letters O   0
          ### ###
          #.# #.#
          ### ###
  """
