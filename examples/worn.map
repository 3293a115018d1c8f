// A dead patch, a stuck column and a few single lamps.
............................................................
...........................xx............................*..
...........................xx...............................
...........................xx...............................
..............x............xx...............................
...........................xx...............................
............................................................
............................................................
............................................................
............................................................
.........................................*..................
.........................................*..................
.........................................*..................
....................*....................*..................
.........................................*..................
.........................................*..................
..............................x..........*..................
............................................................
