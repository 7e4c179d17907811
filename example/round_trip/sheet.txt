. 1 1 1 . . . 1 1 1 . . 5 6 6 5
1 2 3 2 1 . 1 2 8 2 1 . 6 8 9 6
. 1 4 1 . . . 1 4 1 . . 6 8 8 6
1 5 5 5 1 . 1 7 7 7 1 . 7 6 6 7
. 1 . 1 1 . 1 1 . 1 . . . . . .
