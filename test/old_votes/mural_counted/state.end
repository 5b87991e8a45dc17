
4076358727 91120 812 2 2229
