
2664277150 3116 12 2 1799
