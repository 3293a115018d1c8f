// Capitals that are 7 lamps high, and mostly 4 wide. A repeated letter is an alternate shape.
name narrow
letter-gap 1 1 2
word-gap 4 4 12
line-gap 1 3

letters A    A   B    C    C   D    E    E   F    F   G    G    H    H   I   J    J
        .##. .#. ###. .##. .## ###. #### ### #### ### .##. .### #..# #.# ### ...# ..#
        #..# #.# #..# #..# #.. #..# #... #.. #... #.. #..# #... #..# #.# .#. ...# ..#
        #..# #.# #..# #... #.. #..# #... #.. #... #.. #... #... #..# #.# .#. ...# ..#
        #### ### ###. #... #.. #..# ###. ##. ###. ##. #.## #.## #### ### .#. ...# ..#
        #..# #.# #..# #... #.. #..# #... #.. #... #.. #..# #..# #..# #.# .#. ...# ..#
        #..# #.# #..# #..# #.. #..# #... #.. #... #.. #..# #..# #..# #.# .#. #..# #.#
        #..# #.# ###. .##. .## ###. #### ### #... #.. .### .##. #..# #.# ### .##. .#.

letters K    K    L    L   M     N    N     O    P    P   Q    R    R    S    S
        #..# #..# #... #.. #...# #..# #...# .##. ###. ##. .##. ###. ###. .### .##.
        #..# #.#. #... #.. ##.## ##.# ##..# #..# #..# #.# #..# #..# #..# #... #..#
        #.#. ##.. #... #.. #.#.# ##.# ##..# #..# #..# #.# #..# #..# #..# #... #...
        ##.. ##.. #... #.. #.#.# #.## #.#.# #..# ###. ##. #..# ###. ###. .##. .##.
        #.#. #.#. #... #.. #...# #.## #..## #..# #... #.. #..# #.#. ##.. ...# ...#
        #..# #..# #... #.. #...# #..# #..## #..# #... #.. .##. #..# #.#. ...# #..#
        #..# #..# #### ### #...# #..# #...# .##. #... #.. ..## #..# #..# ###. .##.

letters T   T     U    U   V   V     W     W     X    X   Y   Y     Z    Z
        ### ##### #..# #.# #.# #...# #...# #...# #..# #.# #.# #...# #### ###
        .#. ..#.. #..# #.# #.# #...# #...# #...# #..# #.# #.# #...# ...# ..#
        .#. ..#.. #..# #.# #.# #...# #...# #...# .##. #.# #.# .#.#. ..#. ..#
        .#. ..#.. #..# #.# #.# #...# #.#.# #.#.# .##. .#. .#. ..#.. .##. .#.
        .#. ..#.. #..# #.# #.# .#.#. #.#.# #.#.# .##. #.# .#. ..#.. .#.. #..
        .#. ..#.. #..# #.# .#. .#.#. #.#.# ##.## #..# #.# .#. ..#.. #... #..
        .#. ..#.. .##. ### .#. ..#.. .#.#. #...# #..# #.# .#. ..#.. #### ###

letters 0   1   1   2    3    3    4    4    5    6    7    8    9
        .#. .#. ..# .##. ###. .##. #..# #.#. #### .##. #### .##. .##.
        #.# ##. .## #..# ...# #..# #..# #.#. #... #... ...# #..# #..#
        #.# .#. #.# ...# ...# ...# #..# #.#. ###. #... ...# #..# #..#
        #.# .#. ..# ..#. .##. ..#. #### #### ...# ###. ..#. .##. .###
        #.# .#. ..# .#.. ...# ...# ...# ..#. ...# #..# ..#. #..# ...#
        #.# .#. ..# #... ...# #..# ...# ..#. #..# #..# .#.. #..# ...#
        .#. ### ..# #### ###. .##. ...# ..#. .##. .##. .#.. .##. .##.

letters .  :  -   /    '  &     <    >
        .. .. ... ...# ## .##.. ...# #...
        .. ## ... ...# .# #..#. ..#. .#..
        .. ## ... ..#. #. #.#.. .#.. ..#.
        .. .. ### .##. .. .#... #... ...#
        .. ## ... .#.. .. #.#.# .#.. ..#.
        ## ## ... #... .. #..#. ..#. .#..
        ## .. ... #... .. .##.# ...# #...
