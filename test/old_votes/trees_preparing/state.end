
1228637009 2538 12 2 2010
