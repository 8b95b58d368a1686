
1991030083 1960 7 2 1556
