
3175464790 17062 22 2 9447
