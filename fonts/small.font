// Capitals that are 5 lamps high, and mostly 4 wide. A repeated letter is an alternate shape.
name small
letter-gap 1 1 2
word-gap 4 4 12
line-gap 1 2

letters A    A   B    C    C   D    E    E   F    F   G    H    H   I   J
        .##. .#. ###. .### .## ###. #### ### #### ### .### #..# #.# ### ...#
        #..# #.# #..# #... #.. #..# #... #.. #... #.. #... #..# #.# .#. ...#
        #### ### ###. #... #.. #..# ###. ##. ###. ##. #.## #### ### .#. ...#
        #..# #.# #..# #... #.. #..# #... #.. #... #.. #..# #..# #.# .#. #..#
        #..# #.# ###. .### .## ###. #### ### #... #.. .### #..# #.# ### .##.

letters K    L    L   M     N    N     O    O     P    P   Q     R    S    S
        #..# #... #.. #...# #..# #...# .##. .###. ###. ##. .##.. ###. .### .##
        #.#. #... #.. ##.## ##.# ##..# #..# #...# #..# #.# #..#. #..# #... #..
        ##.. #... #.. #.#.# #.## #.#.# #..# #...# ###. ##. #..#. ###. .##. .#.
        #.#. #... #.. #...# #..# #..## #..# #...# #... #.. #.##. #.#. ...# ..#
        #..# #### ### #...# #..# #...# .##. .###. #... #.. .##.# #..# ###. ##.

letters T   T     U    U   V     W     W     X     X   Y   Y     Z
        ### ##### #..# #.# #...# #...# #...# #...# #.# #.# #...# ####
        .#. ..#.. #..# #.# #...# #...# #...# .#.#. #.# #.# .#.#. ...#
        .#. ..#.. #..# #.# .#.#. #.#.# #.#.# ..#.. .#. .#. ..#.. .##.
        .#. ..#.. #..# #.# .#.#. #.#.# ##.## .#.#. #.# .#. ..#.. #...
        .#. ..#.. .##. ### ..#.. .#.#. #...# #...# #.# .#. ..#.. ####

letters 0   1   2    3    4    5    6    7    8    9
        ### .#. ###. ###. #..# #### .##. #### .##. .##.
        #.# ##. ...# ...# #..# #... #... ...# #..# #..#
        #.# .#. .##. .##. #### ###. ###. ..#. .##. .###
        #.# .#. #... ...# ...# ...# #..# .#.. #..# ...#
        ### ### #### ###. ...# ###. .##. .#.. .##. .##.

letters .  :  -   /     '  &     <   >
        .. ## ... ....# ## .#... ..# #..
        .. ## ... ...#. .# #.#.. .#. .#.
        .. .. ### ..#.. .. .##.# #.. ..#
        ## ## ... .#... .. #..#. .#. .#.
        ## ## ... #.... .. .##.# ..# #..
