
4227967978 2748 8 3 2300

