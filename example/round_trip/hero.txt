. 1 1 1 .
1 2 3 2 1
. 1 4 1 .
1 5 3 5 1  # the new buckle
. 1 . 1 1
