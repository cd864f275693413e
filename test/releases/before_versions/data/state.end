
2886502420 17161 22 2 9018
