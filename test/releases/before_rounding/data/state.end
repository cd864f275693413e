
3480317730 12616 18 2 9349
