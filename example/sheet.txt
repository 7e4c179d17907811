. . 5 . . . . . . . . . . . . . . . . . . . 6 .
. 1 1 1 . . . . . . . . . . . . . . . . . 6 8 6
1 2 2 2 1 . . 1 1 1 . . . . 1 1 1 . . . . . 6 .
1 2 3 2 1 . 1 2 2 2 1 . . 1 2 3 2 1 . . . . . .
. 1 1 1 . . 1 3 2 2 1 . . 1 2 2 2 1 . . . . . .
1 4 4 4 1 . . 1 1 1 . . 1 . 1 1 1 . 1 . . . . .
. 1 . 1 . . 1 7 7 7 1 . . 1 4 5 4 1 . . . . . .
. 1 . 1 . . 1 . . . 1 . . 1 . 1 . 1 . . . . . .
