
121963536 13502 19 2 9147
