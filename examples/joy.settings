# Settings for joy.mid, the opening of Bach's "Jesu, Joy of Man's Desiring". It's in triplets, with
# three beats to the bar, and slows down at the end.
0 sliders 608400000
0 percussion second
0 touch 10

# The tune comes round again, brighter.
12 sliders 848603002

# The speaker winds up for the last chord, which gets two more notes.
19 speaker fast
21 play 3 B4 D5
