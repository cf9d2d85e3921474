Biella blazer stripe
Rapier loom, issued Mar 1, 2027
No. 0001
Finished 149.96 cm × 120 m
On the loom 163 cm × 133.34 m
Warp 2 608 ends × 135.84 m
Per cm on the loom 16 ends, 15 picks
Shrinkage 8% in width, 10% in length
Weave Herringbone
Blu notte|Nm 14|1 564|15 kg 176 g|23 kg 287 g|38 kg 463 g
Ecru|Nm 14|290|2 kg 814 g|–|2 kg 814 g
Robbia|Nm 14|618|5 kg 997 g|–|5 kg 997 g
Ocra|Nm 14|136|1 kg 320 g|–|1 kg 320 g
All yarns||2 608|25 kg 307 g|23 kg 287 g|48 kg 594 g
Left selvedge
5 Ecru 3 Robbia 4 Ecru
Left border
68 Blu notte
Repeat × 17
36 Blu notte 4 Ecru 6 Blu notte 18 Robbia 4 Ocra 8 Ecru 4 Ocra 18 Robbia 6 Blu notte 4 Ecru 36 Blu notte
Right border
68 Blu notte
Right selvedge
4 Ecru 3 Robbia 5 Ecru
Frame 1 646 of 900
Frame 2 646 of 900
Frame 3 646 of 900
Frame 4 646 of 900
Frame 5 selvedge 12 of 700
Frame 6 selvedge 12 of 700
All frames 2 608 ends
Borders: Blu notte, 68 ends (3.91 cm) on the left and 68 ends (3.91 cm) on the right.
Threading: 1 2 3 4 1 2 3 4 2 1 4 3 2 1 4 3
Start: After the left selvedge, start at end 13 of the threading.
Weave: 161 whole repeats of 16 ends, with 4 ends over at each edge. It doesn't break.
Stripes: 17 whole repeats of 144 ends.
Symmetry: The colors read the same from both edges. One end is left out to keep it so.

Chalk stripe flannel
Rapier loom, issued Mar 1, 2027
No. 0002
Finished 152.02 cm × 240 m
On the loom 172.75 cm × 272.73 m
Warp 3 455 ends × 275.23 m
Per cm on the loom 20 ends, 19 picks
Shrinkage 12% in width, 12% in length
Weave 2/2 twill
Antracite|Nm 20|3 236|44 kg 533 g|44 kg 759 g|89 kg 292 g
Perla|Nm 20|96|1 kg 322 g|–|1 kg 322 g
Celeste|Nm 20|123|1 kg 693 g|–|1 kg 693 g
All yarns||3 455|47 kg 548 g|44 kg 759 g|92 kg 307 g
Left selvedge
7 Celeste 3 Antracite 6 Celeste
Repeat × 47
34 Antracite 2 Perla 34 Antracite 2 Celeste
Part repeat
34 Antracite 2 Perla 3 Antracite
Right selvedge
16 Celeste
Frame 1 856 of 900
Frame 2 856 of 900
Frame 3 856 of 900
Frame 4 855 of 900
Frame 5 selvedge 16 of 700
Frame 6 selvedge 16 of 700
All frames 3 455 ends
Threading: 1 2 3 4
Weave: 855 whole repeats of 4 ends, with 3 ends over at the right edge. It breaks after frame 3.
Stripes: 47 whole repeats of 72 ends, with 39 ends over at the right edge. It breaks after 3 of the 34 ends of stripe 3 (Antracite).

Chianti scarf
Sample loom, issued Mar 1, 2027
No. 0003
Finished 45 cm × 20 m
On the loom 50 cm × 22.23 m
Warp 500 ends × 23.03 m
Per cm on the loom 10 ends, 10 picks
Shrinkage 10% in width, 10% in length
Weave Chevron
Barolo|Nm 8|172|0 kg 496 g|1 kg 390 g|1 kg 886 g
Rosa antico|Nm 8|109|0 kg 314 g|–|0 kg 314 g
Cammello|Nm 8|63|0 kg 182 g|–|0 kg 182 g
Salvia|Nm 8|114|0 kg 329 g|–|0 kg 329 g
Ecru|Nm 8|42|0 kg 121 g|–|0 kg 121 g
All yarns||500|1 kg 442 g|1 kg 390 g|2 kg 832 g
Left selvedge
4 Rosa antico
Repeat × 6
24 Barolo 3 Ecru 15 Rosa antico 9 Cammello 3 Ecru 18 Salvia
Part repeat
24 Barolo 3 Ecru 15 Rosa antico 9 Cammello 3 Ecru 6 Salvia
Right selvedge
4 Barolo
Frame 1 123 of 250
Frame 2 164 of 250
Frame 3 123 of 250
Frame 4 82 of 250
Frame 5 selvedge 4 of 250
Frame 6 selvedge 4 of 250
All frames 500 ends
Threading: 1 2 3 4 1 2 3 2 1 4 3 2
Weave: 41 whole repeats of 12 ends.
Stripes: 6 whole repeats of 72 ends, with 60 ends over at the right edge. It breaks after 6 of the 18 ends of stripe 6 (Salvia).
