Biella blazer stripe
Rapier loom, issued Mar 1, 2027
No. 0001
Finished 149.96 cm × 120 m
On the loom 163 cm × 133.34 m
Warp 2,608 ends × 135.84 m
Per cm on the loom 16 ends, 15 picks
Shrinkage 8% in width, 10% in length
Weave Herringbone
Blu notte|Nm 14|1,512|14.671 kg|23.287 kg|37.958 kg
Ecru|Nm 14|304|2.950 kg|–|2.950 kg
Robbia|Nm 14|648|6.288 kg|–|6.288 kg
Ocra|Nm 14|144|1.398 kg|–|1.398 kg
All yarns||2,608|25.307 kg|23.287 kg|48.594 kg
Left selvedge
12 Ecru
Part repeat
4 Ocra 18 Robbia 6 Blu notte 4 Ecru 36 Blu notte
Repeat × 17
36 Blu notte 4 Ecru 6 Blu notte 18 Robbia 4 Ocra 8 Ecru 4 Ocra 18 Robbia 6 Blu notte 4 Ecru 36 Blu notte
Part repeat
36 Blu notte 4 Ecru 6 Blu notte 18 Robbia 4 Ocra
Right selvedge
12 Ecru
Frame 1 646 of 900
Frame 2 646 of 900
Frame 3 646 of 900
Frame 4 646 of 900
Frame 5 selvedge 12 of 700
Frame 6 selvedge 12 of 700
All frames 2,608 ends
Threading: 1 2 3 4 1 2 3 4 2 1 4 3 2 1 4 3
Weave: 161 whole repeats of 16 ends, with 8 ends over at the right edge. It breaks after frame 4.
Stripes: 17 whole repeats of 144 ends, with 68 ends over at each edge. It breaks just after stripe 5 (Ocra).
Symmetry: The colors read the same from both edges. One end is left out to keep it so.

Chalk stripe flannel
Rapier loom, issued Mar 1, 2027
No. 0002
Finished 152.02 cm × 240 m
On the loom 172.75 cm × 272.73 m
Warp 3,455 ends × 275.23 m
Per cm on the loom 20 ends, 19 picks
Shrinkage 12% in width, 12% in length
Weave 2/2 twill
Antracite|Nm 20|3,233|44.491 kg|44.759 kg|89.250 kg
Perla|Nm 20|96|1.322 kg|–|1.322 kg
Celeste|Nm 20|126|1.734 kg|–|1.734 kg
All yarns||3,455|47.547 kg|44.759 kg|92.306 kg
Left selvedge
16 Celeste
Repeat × 47
34 Antracite 2 Perla 34 Antracite 2 Celeste
Part repeat
34 Antracite 2 Perla 3 Antracite
Right selvedge
16 Celeste
Frame 1 856 of 900
Frame 2 856 of 900
Frame 3 856 of 900
Frame 4 855 of 900
Frame 5 selvedge 16 of 700
Frame 6 selvedge 16 of 700
All frames 3,455 ends
Threading: 1 2 3 4
Weave: 855 whole repeats of 4 ends, with 3 ends over at the right edge. It breaks after frame 3.
Stripes: 47 whole repeats of 72 ends, with 39 ends over at the right edge. It breaks after 3 of the 34 ends of stripe 3 (Antracite).

Casentino blanket
Blanket loom, issued Mar 1, 2027
No. 0004
Finished 199.88 cm × 80 m
On the loom 243.75 cm × 94.12 m
Warp 1,950 ends × 97.12 m
Per cm on the loom 8 ends, 8 picks
Shrinkage 18% in width, 15% in length
Weave Diamond
Ecru|Nm 4.5|1,092|23.568 kg|40.786 kg|64.354 kg
Terracotta|Nm 4.5|420|9.065 kg|–|9.065 kg
Ocra|Nm 4.5|168|3.626 kg|–|3.626 kg
Bosco|Nm 4.5|270|5.828 kg|–|5.828 kg
All yarns||1,950|42.087 kg|40.786 kg|82.873 kg
Left selvedge
6 Bosco
Part repeat
3 Bosco
Repeat × 7
18 Bosco 6 Ecru 12 Ocra 66 Ecru 6 Terracotta 6 Ecru 48 Terracotta 6 Ecru 6 Terracotta 66 Ecru 12 Ocra 6 Ecru 18 Bosco
Part repeat
3 Bosco
Right selvedge
6 Bosco
Frame 1 323 of 800
Frame 2 646 of 800
Frame 3 646 of 800
Frame 4 323 of 800
Frame 5 selvedge 6 of 400
Frame 6 selvedge 6 of 400
All frames 1,950 ends
Threading: 1 2 3 4 3 2
Weave: 323 whole repeats of 6 ends.
Stripes: 7 whole repeats of 276 ends, with 3 ends over at each edge. It breaks after 3 of the 18 ends of stripe 1 (Bosco).
Symmetry: The colors read the same from both edges. One end is left out to keep it so.

Chianti scarf
Sample loom, issued Mar 1, 2027
No. 0005
Finished 45 cm × 20 m
On the loom 50 cm × 22.23 m
Warp 500 ends × 23.03 m
Per cm on the loom 10 ends, 10 picks
Shrinkage 10% in width, 10% in length
Weave Chevron
Barolo|Nm 8|176|0.507 kg|1.390 kg|1.897 kg
Rosa antico|Nm 8|105|0.303 kg|–|0.303 kg
Cammello|Nm 8|63|0.182 kg|–|0.182 kg
Salvia|Nm 8|114|0.329 kg|–|0.329 kg
Ecru|Nm 8|42|0.121 kg|–|0.121 kg
All yarns||500|1.442 kg|1.390 kg|2.832 kg
Left selvedge
4 Barolo
Repeat × 6
24 Barolo 3 Ecru 15 Rosa antico 9 Cammello 3 Ecru 18 Salvia
Part repeat
24 Barolo 3 Ecru 15 Rosa antico 9 Cammello 3 Ecru 6 Salvia
Right selvedge
4 Barolo
Frame 1 123 of 250
Frame 2 164 of 250
Frame 3 123 of 250
Frame 4 82 of 250
Frame 5 selvedge 4 of 250
Frame 6 selvedge 4 of 250
All frames 500 ends
Threading: 1 2 3 4 1 2 3 2 1 4 3 2
Weave: 41 whole repeats of 12 ends.
Stripes: 6 whole repeats of 72 ends, with 60 ends over at the right edge. It breaks after 6 of the 18 ends of stripe 6 (Salvia).

Ribbon
Snug, issued Mar 1, 2027
No. 0006
Finished 10 cm × 90 m
On the loom 12.5 cm × 100 m
Warp 25 ends × 120 m
Per cm on the loom 2 ends, 3 picks
Shrinkage 20% in width, 10% in length
Weave 2/2 twill
Red|Nm 10|12|0.144 kg|–|0.144 kg
Blue|Nm 7|7|0.120 kg|0.536 kg|0.656 kg
White|Nm 20|6|0.036 kg|–|0.036 kg
All yarns||25|0.300 kg|0.536 kg|0.836 kg
Left selvedge
3 White
Repeat × 3
3 Red 2 Blue
Part repeat
3 Red 1 Blue
Right selvedge
3 White
Frame 1 5 of 5
Frame 2 5 of 5
Frame 3 5 of 5
Frame 4 4 of 4
Frame 5 selvedge 4 of 4
Frame 6 selvedge 2 of 2
All frames 25 ends
Threading: 1 2 3 4
Weave: 4 whole repeats of 4 ends, with 3 ends over at the right edge. It breaks after frame 3.
Stripes: 3 whole repeats of 5 ends, with 4 ends over at the right edge. It breaks after 1 of the 2 ends of stripe 2 (Blue).

Rigato "Città" № 7
Sample loom, issued Mar 1, 2027
No. 0007
Finished 33.3 cm × 7.7 m
On the loom 36 cm × 8.89 m
Warp 414 ends × 9.69 m
Per cm on the loom 11.5 ends, 9.5 picks
Shrinkage 7.5% in width, 13.3% in length
Weave Five-end satin
Yarn 1|Nm 10|243|0.236 kg|–|0.236 kg
White (yarn 2)|Nm 7|161|0.223 kg|–|0.223 kg
White (yarn 3)|Nm 20|10|0.005 kg|–|0.005 kg
Weft only|Nm 12.5|0|–|0.244 kg|0.244 kg
All yarns||414|0.464 kg|0.244 kg|0.708 kg
Left selvedge
5 White (yarn 3)
Repeat × 80
3 Yarn 1 2 White (yarn 2)
Part repeat
3 Yarn 1 1 White (yarn 2)
Right selvedge
5 White (yarn 3)
Frame 1 81 of 250
Frame 2 81 of 250
Frame 3 81 of 250
Frame 4 0 of 250
Frame 5 81 of 250
Frame 6 0 of 250
Frame 7 80 of 250
Frame 8 selvedge 6 of 250
Frame 9 selvedge 4 of 250
All frames 414 ends
Threading: 1 3 5 2 7
Weave: 80 whole repeats of 5 ends, with 4 ends over at the right edge. It breaks after frame 2.
Stripes: 80 whole repeats of 5 ends, with 4 ends over at the right edge. It breaks after 1 of the 2 ends of stripe 2 (White (yarn 2)).

Unnamed cloth
Unnamed loom, issued Mar 1, 2027
No. 0008
Finished 3.2 cm × 0.1 m
On the loom 4 cm × 0.17 m
Warp 8 ends × 0.17 m
Per cm on the loom 2 ends, 3 picks
Shrinkage 20% in width, 40% in length
Weave 2/1 twill
Red|Nm 10|6|0.001 kg|–|0.001 kg
Blue|Nm 7|0|–|0.001 kg|0.001 kg
White|Nm 20|2|0.001 kg|–|0.001 kg
All yarns||8|0.002 kg|0.001 kg|0.003 kg
Left selvedge
1 White
Part repeat
3 Red
Part repeat
3 Red
Right selvedge
1 White
Frame 1 2 of 700
Frame 2 2 of 700
Frame 3 2 of 600
Frame 4 selvedge 2 of 600
Frame 5 selvedge 0 of 300
All frames 8 ends
Threading: 1 2 3
Weave: 2 whole repeats of 3 ends.
Stripes: 0 whole repeats of 8 ends, with 3 ends over at each edge. It breaks just after stripe 1 (Red).
Symmetry: The colors read the same from both edges.

Tape
Shuttle loom, issued Mar 1, 2027
No. 0009
Finished 8 cm × 90 m
On the loom 10 cm × 100 m
Warp 20 ends × 101.5 m
Per cm on the loom 2 ends, 3 picks
Shrinkage 20% in width, 10% in length
Weave Plain weave
Red|Nm 10|12|0.122 kg|–|0.122 kg
Blue|Nm 7|8|0.116 kg|0.429 kg|0.545 kg
All yarns||20|0.238 kg|0.429 kg|0.667 kg
Repeat × 4
3 Red 2 Blue
Frame 1 5 of 700
Frame 2 5 of 700
Frame 3 5 of 600
Frame 4 5 of 600
All frames 20 ends
Threading: 1 2 3 4
Weave: 5 whole repeats of 4 ends.
Stripes: 4 whole repeats of 5 ends.

Balanced blazer
Rapier loom, issued Mar 1, 2027
No. 0010
Finished 150.42 cm × 120 m
On the loom 163.5 cm × 133.34 m
Warp 2,616 ends × 135.84 m
Per cm on the loom 16 ends, 15 picks
Shrinkage 8% in width, 10% in length
Weave 4/4 twill
Blu notte|Nm 14|1,512|14.671 kg|23.359 kg|38.030 kg
Ecru|Nm 14|312|3.028 kg|–|3.028 kg
Robbia|Nm 14|648|6.288 kg|–|6.288 kg
Ocra|Nm 14|144|1.398 kg|–|1.398 kg
All yarns||2,616|25.385 kg|23.359 kg|48.744 kg
Left selvedge
12 Ecru
Repeat × 18
36 Blu notte 4 Ecru 6 Blu notte 18 Robbia 4 Ocra 8 Ecru 4 Ocra 18 Robbia 6 Blu notte 4 Ecru 36 Blu notte
Right selvedge
12 Ecru
Frame 1 324 of 900
Frame 2 324 of 900
Frame 3 324 of 900
Frame 4 324 of 900
Frame 5 324 of 700
Frame 6 324 of 700
Frame 7 324 of 700
Frame 8 324 of 700
Frame 9 selvedge 12 of 300
Frame 10 selvedge 12 of 300
All frames 2,616 ends
Threading: 1 2 3 4 5 6 7 8
Weave: 324 whole repeats of 8 ends.
Stripes: 18 whole repeats of 144 ends.
Symmetry: The colors read the same from both edges.

Hopsack scarf
Sample loom, issued Mar 1, 2027
No. 0011
Finished 45 cm × 20 m
On the loom 45 cm × 20 m
Warp 450 ends × 20.8 m
Per cm on the loom 10 ends, 10 picks
Shrinkage 0% in width, 0% in length
Weave Hopsack
Barolo|Nm 8|162|0.422 kg|1.125 kg|1.547 kg
Rosa antico|Nm 8|90|0.234 kg|–|0.234 kg
Cammello|Nm 8|54|0.141 kg|–|0.141 kg
Salvia|Nm 8|108|0.281 kg|–|0.281 kg
Ecru|Nm 8|36|0.094 kg|–|0.094 kg
All yarns||450|1.172 kg|1.125 kg|2.297 kg
Left selvedge
4 Barolo
Repeat × 6
24 Barolo 3 Ecru 15 Rosa antico 9 Cammello 3 Ecru 18 Salvia
Part repeat
10 Barolo
Right selvedge
4 Barolo
Frame 1 111 of 250
Frame 2 111 of 250
Frame 3 110 of 250
Frame 4 110 of 250
Frame 5 selvedge 4 of 250
Frame 6 selvedge 4 of 250
All frames 450 ends
Threading: 1 2 3 4
Weave: 110 whole repeats of 4 ends, with 2 ends over at the right edge. It breaks after frame 2.
Stripes: 6 whole repeats of 72 ends, with 10 ends over at the right edge. It breaks after 10 of the 24 ends of stripe 1 (Barolo).
