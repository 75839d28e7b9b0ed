# A point is x,y in steps: x from the 50 (minus is side 1), and y back from the front sideline.
title Harvest Moon
tempo 144

section F 12 Flutes
section C 12 Clarinets
section A 8 Saxophones
section T 16 Trumpets
section M 8 Mellophones
section B 8 Trombones
section S 4 Sousaphones
section D 12 Drumline

marcher T1 Ada Okafor
marcher D1 Ben Sato

start Block
  line -30,20 to 30,20
  line -30,26 to 30,26
  line -30,32 to 30,32
  line -30,38 to 30,38
  line -30,44 to 30,44

move 24 to Concert arcs
  arc -32,12 through 0,24 to 32,12 for F C
  arc -40,16 through 0,32 to 40,16 for A T M
  arc -44,24 through 0,40 to 44,24 for B S D
  solo T1 at 0,10
hold 8

move 32 to Full moon
  circle 0,36 radius 28
  circle 0,36 radius 8 for D
hold 4

move 24 to Star
  line 0,72 to 9,48 to 35,48 to 14,32 to 22,8 to 0,22 to -22,8 to -14,32 to -35,48 to -9,48 to 0,72
  circle 0,38 radius 6 for D
  pin D1 at 0,32
hold 8

move 32 to Rolling hills
  arc -54,20 through -36,28 to -18,20 through 0,12 to 18,20 through 36,28 to 54,20
  arc -54,36 through -36,44 to -18,36 through 0,28 to 18,36 through 36,44 to 54,36
  line -16,50 to 16,50 for D
hold 4

move 32 to Company front
  line -67,12 to 67,12
  line -11,28 to 11,28 for D
hold 4
