
1481044372 1660 5 2 1470
