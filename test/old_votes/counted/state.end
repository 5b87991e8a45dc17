
409056588 2807 6 3 2650
