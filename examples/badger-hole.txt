*title Badger Hole
*entrance 1  4200 7650 312   # east, north and height

# from to  tape compass slope  left right up down
1 2        12.0    90    -10     1    2    2   1
2 3         9.1   180      0     1    1    1   1
3 1        15.0   233      8     1    1    2   0
3 4         6.0     -   down     3    3    2   0
