
3225873030 12150 21 2 4915
