# A well-stocked drawer, which tunes every pitch to within a cent.
shaft 1200
pitch 440
gears 46 64 67 70 71 73 74 77 80 82 84 85 88 96 98 100 103-105 108
wheels 2 4 8 16 32 64 128 256
