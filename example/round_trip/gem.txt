5 6 6 5
6 8 8 6
6 8 8 6
7 6 6 7
