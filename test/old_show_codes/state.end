
960354170 2813 9 2 2226
