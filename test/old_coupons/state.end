
1269584604 2480 8 2 2043
