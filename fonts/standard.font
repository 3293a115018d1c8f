// Capitals that are 7 lamps high, and mostly 5 wide. A repeated letter is an alternate shape.
name standard
letter-gap 1 1 2
word-gap 4 5 14
line-gap 1 3

letters A     A     A    B     B    C     C     C    D     D     D    E     E    F     F
        .###. ..#.. .##. ####. ###. .###. .#### .### ####. ###.. ###. ##### #### ##### ####
        #...# .#.#. #..# #...# #..# #...# #.... #... #...# #..#. #..# #.... #... #.... #...
        #...# #...# #..# #...# #..# #.... #.... #... #...# #...# #..# #.... #... #.... #...
        ##### #...# #### ####. ###. #.... #.... #... #...# #...# #..# ####. ###. ####. ###.
        #...# ##### #..# #...# #..# #.... #.... #... #...# #...# #..# #.... #... #.... #...
        #...# #...# #..# #...# #..# #...# #.... #... #...# #..#. #..# #.... #... #.... #...
        #...# #...# #..# ####. ###. .###. .#### .### ####. ###.. ###. ##### #### #.... #...

letters G     G     H     H    I   I     J     J    K     K    L     L    M     M       N     N
        .###. .#### #...# #..# ### ##### ....# ...# #...# #..# #.... #... #...# #.....# #...# #...#
        #...# #.... #...# #..# .#. ..#.. ....# ...# #..#. #..# #.... #... ##.## ##...## #...# ##..#
        #.... #.... #...# #..# .#. ..#.. ....# ...# #.#.. #.#. #.... #... #.#.# #.#.#.# ##..# ##..#
        #.### #..## ##### #### .#. ..#.. ....# ...# ##... ##.. #.... #... #.#.# #..#..# #.#.# #.#.#
        #...# #...# #...# #..# .#. ..#.. ....# ...# #.#.. #.#. #.... #... #...# #.....# #..## #..##
        #...# #...# #...# #..# .#. ..#.. #...# #..# #..#. #..# #.... #... #...# #.....# #...# #..##
        .###. .###. #...# #..# ### ##### .###. .##. #...# #..# ##### #### #...# #.....# #...# #...#

letters O     O      P     P    Q     Q     R     R     R    S     S     S    T     T
        .###. .####. ####. ###. .###. .###. ####. ####. ###. .###. .#### .### ##### ###
        #...# #....# #...# #..# #...# #...# #...# #...# #..# #...# #.... #... ..#.. .#.
        #...# #....# #...# #..# #...# #...# #...# #...# #..# #.... #.... #... ..#.. .#.
        #...# #....# ####. ###. #...# #...# ####. ####. ###. .###. .###. .##. ..#.. .#.
        #...# #....# #.... #... #.#.# #...# #.#.. #..#. #.#. ....# ....# ...# ..#.. .#.
        #...# #....# #.... #... #..#. .###. #..#. #...# #..# #...# ....# ...# ..#.. .#.
        .###. .####. #.... #... .##.# ...## #...# #...# #..# .###. ####. ###. ..#.. .#.

letters U     U    V     V     W     W     W       X     Y     Y     Z     Z
        #...# #..# #...# #...# #...# #...# #.....# #...# #...# #...# ##### ####
        #...# #..# #...# #...# #...# #...# #.....# #...# #...# #...# ....# ...#
        #...# #..# #...# #...# #...# #...# #.....# .#.#. .#.#. #...# ...#. ..#.
        #...# #..# #...# .#.#. #.#.# #.#.# #..#..# ..#.. ..#.. .#.#. ..#.. .##.
        #...# #..# #...# .#.#. #.#.# #.#.# #..#..# .#.#. ..#.. ..#.. .#... .#..
        #...# #..# .#.#. ..#.. #.#.# ##.## #..#..# #...# ..#.. ..#.. #.... #...
        .###. .##. ..#.. ..#.. .#.#. #...# .##.##. #...# ..#.. ..#.. ##### ####

letters 0    0     1   1   2     2    3     3     4     4
        .##. .###. .#. ..# .###. .##. .###. ##### ...#. #..#.
        #..# #...# ##. .## #...# #..# #...# ...#. ..##. #..#.
        #..# #..## .#. #.# ....# ...# ....# ..#.. .#.#. #..#.
        #..# #.#.# .#. ..# ...#. ..#. ..##. ...#. #..#. #####
        #..# ##..# .#. ..# ..#.. .#.. ....# ....# ##### ...#.
        #..# #...# .#. ..# .#... #... #...# #...# ...#. ...#.
        .##. .###. ### ..# ##### #### .###. .###. ...#. ...#.

letters 5     5    6     6     7     7    8     8    9     9
        ##### #### ..##. .###. ##### #### .###. .##. .###. .###.
        #.... #... .#... #.... ....# ...# #...# #..# #...# #...#
        ####. ###. #.... #.... ...#. ...# #...# #..# #...# #...#
        ....# ...# ####. ####. ..#.. ..#. .###. .##. .#### .####
        ....# ...# #...# #...# .#... ..#. #...# #..# ....# ....#
        #...# #..# #...# #...# .#... .#.. #...# #..# ...#. ....#
        .###. .##. .###. .###. .#... .#.. .###. .##. .##.. .###.

letters .  :  -    /     '  &     <    >
        .. .. .... ....# ## .##.. ...# #...
        .. ## .... ....# .# #..#. ..#. .#..
        .. ## .... ...#. #. #.#.. .#.. ..#.
        .. .. #### ..#.. .. .#... #... ...#
        .. ## .... .#... .. #.#.# .#.. ..#.
        ## ## .... #.... .. #..#. ..#. .#..
        ## .. .... #.... .. .##.# ...# #...
