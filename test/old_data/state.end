
1748804899 2289 6 2 1984
