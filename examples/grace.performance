# Amazing Grace (traditional), with three beats to the bar.
tempo 96

# The first half is soft and joined up.
0 sliders 408430000
0 touch 15
0 speaker slow

# The tune
0 play 1 D5
1 play 2 G5
3 play 0.5 B5
3.5 play 0.5 G5
4 play 2 B5
6 play 1 A5
7 play 2 G5
9 play 1 E5
10 play 1.8 D5
12 play 1 D5
13 play 2 G5
15 play 0.5 B5
15.5 play 0.5 G5
16 play 2 B5
18 play 1 A5
19 play 4.7 D6

# Its chords
1 play 3 G3 D4 B4
4 play 3 B3 F4 G4 D5
7 play 3 C4 E4 G4 C5
10 play 2.8 G3 D4 B4
13 play 3 E3 E4 G4 B4
16 play 3 A3 E4 G4 C#5
19 play 4.7 D3 F#4 A4 D5

# The sliders come out under the long chord, and the speaker winds up.
19 speaker fast
20 sliders 628642000
21 sliders 848754202
22 play 1.7 C5
23.7 speaker slow

# The second half is detached, so every chord gets the attack.
24 sliders 876000000
24 percussion third
24 touch 3
24 play 0.8 B5
25 play 1.8 G3 D4 B4 D6
27 play 0.4 B5
27.667 play 0.25 G5
28 play 1.8 B3 F4 D5 B5
30 play 0.7 G3 F4 B4 A5
31 play 1.8 C4 E4 C5 G5
33 play 0.7 C#4 G4 Bb4 E5
34 play 1.8 D4 G4 B4 D5
36 play 0.7 D3 F#4 C5 D5
37 play 1.8 E3 G4 B4 G5
39 play 0.4 B5
39.667 play 0.25 G5
40 play 1.8 A3 G4 C#5 B5
42 play 0.8 D3 F#4 C5 A5

# Amen, on the full organ.
43 sliders 888654446
43 speaker fast
43 play 9 G2 G4 G5
43 play 3 C5 E5
46 play 6 B4 D5
49 speaker slow
