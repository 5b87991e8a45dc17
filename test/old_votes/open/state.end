
5579485 2936 14 2 2009
