
1249309504 17527 22 2 9447
