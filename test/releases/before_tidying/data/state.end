
3973868841 13646 20 2 9447
