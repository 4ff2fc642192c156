*title Otter Pot
*declination -1.5

# Station, then east, north and height in metres
*entrance A1 4200 7650 312
*walls A1 1.5 1.5 3 0

# The entrance series. The walls are at the second station.
# from to   tape compass  slope    left right    up  down
A1   A2     9.44     118    -19     0.8   1.2   1.5   1.0
A2   A3     7.70     084    -23     0.5   0.7   0.8   0.6
A3   A4    10.11     128     -6     1.4   1.0   2.0   1.2
A4   A5    10.07     097     -6     2.2   2.6   3.0   1.5
A5   A6     9.91     068     -5     5.5   4.5   6.0   1.5
A6   A7     9.20     098     -7     4.0   6.0   5.0   1.2
A7   A8    10.82     125      0     1.5   1.8   2.0   1.0
A8   A9    10.15     097     -7     1.0   1.4   1.5   1.2
A9   A10   10.88     058     -6     1.2   0.8   2.0   1.0
A10  A11   10.06     097     -6     2.0   2.2   3.0   1.0

# The Oxbow
A6   B1    12.07     006     +6     1.0   1.2   1.0   0.8
B1   B2    10.83     035     +5     0.6   0.8   0.6   0.5
B2   B3    11.49     076     -4     1.5   1.3   1.4   1.0
B3   B4    11.17     117     -5     0.8   1.0   1.0   0.7
B4   B5    11.80     150     -9     0.7   0.6   1.2   0.8
B5   A10   11.47     166     -5

# Straw Grotto
B3   G1    10.00     020    +17     0.5   0.6   0.5   0.4
G1   G2     9.48     050    +12     3.0   2.4   2.5   1.0
G2   G3     7.17     083     +8     1.0   1.5   1.0   0.6

# The pitch, and the streamway below it
A11  C1    21.01       -   down     3.0   3.2   4.0   1.0
C1   C2    12.10     337     -5     1.6   2.0   5.0   1.0
C2   C3    11.76     302     -4     2.0   1.5   4.0   1.2
C3   C4    12.22     262     -4     1.2   1.6   5.0   1.0
C4   C5    11.46     234     -6     1.5   1.5   3.0   1.0
C5   C6    13.19     215     -8     1.4   1.8   3.0   1.0
C6   C7    13.08     205     -4     2.2   2.0   4.0   1.4
C7   C8    12.65     242     -5     2.8   3.4   5.0   1.0
C8   C9    12.63     286    -14     1.5   1.4   2.0   1.0
C9   C10   11.43     245    -11     2.5   3.0   1.0   1.5

# Muddy Crawl
C7   D1    11.63     128     +9     0.6   0.7   0.5   0.4
D1   D2    11.44     107     +5     0.9   0.5   0.4   0.4
D2   D3    13.05     248     +5     0.6   0.6   0.6   0.3
D3   D4     8.48     078    +14     1.6   1.2   1.5   0.6
D4   D5     8.55     022     -1     0.7   0.9   1.0   0.5
D5   C1    11.22     028     +6

# Upstream
C1   E1    12.53     078     +9     1.5   1.2   4.0   1.0
E1   E2    12.23     050     +9     1.0   1.0   3.0   1.0
E2   E3    11.85     082    +20     2.0   2.4   7.0   1.0
*exclude E3 F1 6.20 1?8 +35  # The page is smudged.
F1   F2     7.28     060     +8     0.5   0.5   1.0   0.5
