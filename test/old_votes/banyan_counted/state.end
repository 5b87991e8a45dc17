
4145305156 3490 19 2 2229
