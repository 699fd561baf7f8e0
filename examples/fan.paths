// A fan of five feathers for a carnival collar, about 340 by 210 mm.

// Quills
thread gold #d4a017
running 2.5
move 28 -60
line 118 -27
move 17 -45
line 72 33
move 0 -40
line 0 56
move -17 -45
line -72 33
move -28 -60
line -118 -27

// Vanes
thread teal
satin 4 0.4
move 34 -58
curve 94 -8  139 32  169 -8
curve 171 -59  112 -57  34 -58
move 21 -41
curve 42 35  55 93  103 77
curve 134 38  84 5  21 -41
move 0 -34
curve -26 40  -48 95  0 110
curve 48 95  26 40  0 -34
move -21 -41
curve -84 5  -134 38  -103 77
curve -55 93  -42 35  -21 -41
move -34 -58
curve -112 -57  -171 -59  -169 -8
curve -139 32  -94 -8  -34 -58

// The clasp
thread fuchsia
satin 6 0.4
circle 0 -70 26

// Eyes
thread gold
sequins 6
circle 0 -70 16
circle 0 -70 8
circle 132 -22 12
sequin 132 -22
circle 80 45 12
sequin 80 45
circle 0 70 12
sequin 0 70
circle -80 45 12
sequin -80 45
circle -132 -22 12
sequin -132 -22
