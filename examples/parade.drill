# The three maneuvers: a move can say how it's marched, in place of where it ends.
title Parade
tempo 132

section T 12 Trumpets
section B 8 Trombones
section D 4 Drumline

start Company front
  line -19,32 to 19,32 for T B
  line -3,60 to 3,60 for D

move 8 to Forward
  slide 0,-8

# The front turns about its middle, and stays in order. The drums mark time.
move 32 to Gate
  rotate 90 about 0,24 for T B
  slide 0,0

# T1 is now at the front of a file, and the others fall in behind. The drums take a shape.
move 48 to Snake
  follow T1 through 6,2 to 12,8 to 12,24 through 20,32 to 28,24 for T B
  circle -16,36 radius 4
  pin T1 at 28,24

move 24 to Pinwheel
  rotate -360 about -16,36 every 2 for D
  slide 0,0
hold 4
