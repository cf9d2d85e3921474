Biella blazer stripe
Rapier loom, issued Mar 1, 2027
No. 0001
Finished 149.96 cm × 120 m
On the loom 163 cm × 133.34 m
Warp 2 608 ends × 135.84 m
Per cm on the loom 16 ends, 15 picks
Shrinkage 8% in width, 10% in length
Weave Herringbone
Blu notte|Nm 14|1 344|13 kg 041 g|23 kg 287 g|36 kg 328 g
Ecru|Nm 14|280|2 kg 717 g|–|2 kg 717 g
Robbia|Nm 14|856|8 kg 306 g|–|8 kg 306 g
Ocra|Nm 14|128|1 kg 242 g|–|1 kg 242 g
All yarns||2 608|25 kg 306 g|23 kg 287 g|48 kg 593 g
Left selvedge
12 Ecru
Left border
140 Robbia
Repeat × 16
36 Blu notte 4 Ecru 6 Blu notte 18 Robbia 4 Ocra 8 Ecru 4 Ocra 18 Robbia 6 Blu notte 4 Ecru 36 Blu notte
Right border
140 Robbia
Right selvedge
12 Ecru
Frame 1 646 of 900
Frame 2 646 of 900
Frame 3 646 of 900
Frame 4 646 of 900
Frame 5 selvedge 12 of 700
Frame 6 selvedge 12 of 700
All frames 2 608 ends
Borders: Robbia, 140 ends (8.05 cm) on the left and 140 ends (8.05 cm) on the right.
Threading: 1 2 3 4 1 2 3 4 2 1 4 3 2 1 4 3
Start: After the left selvedge, start at end 5 of the threading.
Weave: 160 whole repeats of 16 ends, with 12 ends over at each edge. It doesn't break.
Stripes: 16 whole repeats of 144 ends.
Symmetry: The colors read the same from both edges. One end is left out to keep it so.

Chalk stripe flannel
Rapier loom, issued Mar 1, 2027
No. 0002
Finished 152.02 cm × 240 m
On the loom 172.75 cm × 272.73 m
Warp 3 455 ends × 275.23 m
Per cm on the loom 20 ends, 19 picks
Shrinkage 12% in width, 12% in length
Weave 2/2 twill
Antracite|Nm 20|3 235|44 kg 519 g|44 kg 759 g|89 kg 278 g
Perla|Nm 20|94|1 kg 294 g|–|1 kg 294 g
Celeste|Nm 20|126|1 kg 734 g|–|1 kg 734 g
All yarns||3 455|47 kg 547 g|44 kg 759 g|92 kg 306 g
Left selvedge
16 Celeste
Left border
2 Antracite
Repeat × 47
34 Antracite 2 Perla 34 Antracite 2 Celeste
Right border
37 Antracite
Right selvedge
16 Celeste
Frame 1 856 of 900
Frame 2 855 of 900
Frame 3 856 of 900
Frame 4 856 of 900
Frame 5 selvedge 16 of 700
Frame 6 selvedge 16 of 700
All frames 3 455 ends
Borders: Antracite, 2 ends (0.09 cm) on the left and 37 ends (1.63 cm) on the right.
Threading: 1 2 3 4
Start: After the left selvedge, start at end 3 of the threading.
Weave: 855 whole repeats of 4 ends, with 2 ends over at the left edge and 1 end at the right. It doesn't break.
Stripes: 47 whole repeats of 72 ends.
