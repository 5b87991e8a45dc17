
2883531556 2960 15 2 2010
