# Reviews

## 2027-01-09, at 71adb0f
Two bugs, both in where spots are put. Neither hides a collision or an overlong stride.

### Bug 1: the same arcs, drawn further upfield, get different spots

    section T 6 Trumpets
    start A
      arc 8,20 through 12,26 to 16,20 through 20,14 to 24,20
    move 8 to B
      arc 8,32 through 12,38 to 16,32 through 20,26 to 24,32

**Right:** B is A moved 12 steps back, so everyone marches 12 steps straight back, at 5.3 to 5, and it
exits with 0. That's what `slide 0,12` gives. Rule 8 in NOTES.md says that everyone keeps their place in
a picture that only slides. NOTES.md excuses spots that don't match after spacing and rounding, but a
move of whole steps, on one side of the 50, gives no reason for them to differ.

**Seen:** the left arc has one spot between its ends in A and two in B, and the right arc the reverse.
So T3 goes from 16,20 to 14.75,37, and T4 from 17.25,15 to 16,32. Both are listed as overlong, at 3.7
to 5, and it exits with 1. If A has `pin T2 at 12,26`, B's `pin T2 at 12,38` is refused, with "the
nearest is 9.25,37". Moved just 4 steps forward, the picture changes in the same way, with no warning.

This happened to 5 of 786 random S-curves that were moved by 4 or 8 steps, and to none of 2,050 other
pictures of lines or arcs.

### Bug 2: a spot that's halfway between quarter steps can be rounded toward 0

    section T 25 Trumpets
    start A
      line 0,10 to 33,10
      pin T14 at 18,10
    hold 4

**Right:** it's accepted. The 14th spot is at 13 × 33 / 24 = 17.875, and NOTES.md says that a tie goes
away from 0, which gives 18.

**Seen:** it exits with 2: "T14's shapes have no spot at 18,10; the nearest is 17.75,10". Written as
`line 33,10 to 0,10`, the same line does have its spot at 18,10. Of 268 lines with ties, 3 were wrong.
The others have 41 people, from 0 to 55 and from 8 to 63.

### For the owner to decide
These follow NOTES.md or README.md, but could hurt a director.

1. **A section's limit has no say in which spots it takes.** Here the drums are sent 12 steps to the far
   line, and both are listed as overlong. With `for D` on the near line and `for G` on the far one, the
   drill is clean. Should the limits help to choose?

       section D 2 Drums
       section G 2 Guard
       stride 7 to 5 for D
       stride 3 to 5 for G
       start A
         line 0,10 to 4,10 for D
         line 0,4 to 4,4 for G
       move 8 to B
         line 0,16 to 4,16
         line 0,22 to 4,22

2. **A redrawn picture that crosses the 50 may not count as a slide,** since ties round away from 0.
   Five sections of two stand in files at x = -8.5, -6.5, -4.25, -2.25 and 0, from y = 10 to 12. Drawn 12
   steps left in 8 beats, as `line -20.5,10 to -12,10` and the same at y = 12, they slide cleanly. Drawn
   12 steps right, as `line 3.5,10 to 12,10`, they're regrouped, with two overlong strides.
3. **Rounding a checkpoint can make a stride overlong.** With `stride 7 to 5 for D`, D1 at 0,10 and 16
   beats, `slide 18.25,0` is clean. `follow D1 to 18.25,10` has the same pace, but is listed at 6.4 to 5
   on beats 7-8.
4. **A large `every` drops a leader's path with no warning.** In 8 beats from 0,10,
   `follow T1 to 30,10 to 0,10 every 8` is reported as clean, though the path is 60 steps long. A
   rotation that's cut too short is refused.
5. **On sparse shapes, any gap counts as together.** With six people on three lines from x = -40 to 40,
   the two trumpets stand 80 steps apart, and no split is listed.
6. **Two people who start too close don't dodge each other.** From 0,10 and 0,10.75, to solos at 0,22 and
   0,16, one walks right through the other. The collision is listed.

### Tried, with no fault found
- 3,737 random shows with section limits, pins, soloists and maneuvers, marched from their cards. A
  separate model agreed on the pins, whose shapes people stand on, the sharing of spots in sections of
  up to twelve, the overlong strides and their notes, the colliding pairs and the exit code. Another
  2,263 were refused, and none panicked.
- The order of three sections on a line, in 877 shows. Its squared trips were within 3% of the least.
- `stride` lines at and beyond their limits, repeated, commented and malformed. Odd numbers, line
  endings, encodings and names. A show that's empty, cut short or given twice.
- Saving over the show, directly and through links; a folder in a file's place; a show from a pipe.
- One moment of the animation, with its orange rings, and the printed cards, in Chromium.
- Size: one section of 1,000 took 3 s, two blocks of 200 that pass through each other 7 s, a hold of
  65,535 beats for 300 took 7 s, and 80 moves for 400 took 50 s.

## 2027-01-09, second review, at 980a294
One small bug, which is a false warning. The code hasn't changed, so the two bugs above are still open.

### Bug 3: an even line that only rotates is listed as split

    section G 6 Guard
    start A
      line -27,42 to 27,42
    move 32 to B
      rotate 45 about 0,42

**Right:** no split. The guard stand evenly on one line, and turn as one piece. NOTES.md says that a
section in a maneuver keeps its shapes' hop, and that the hop's extra half step allows for rounding.
Drawn as `line -19,23 to 19,61`, with the same two ends, set 2 has no split.

**Seen:** "Split section: Guard, in 2 groups" under set 2. G3 and G4 end at -4,38 and 4,46, which is 11.31
steps apart, and the hop is 11.3. So the program keeps to NOTES.md's numbers, but nothing except rounding
has parted them. It exits with 0, and the cards are right.

This happened to 14 of 6,000 random lines and circles that were rotated one to four times. Nearly all of
those 6,000 had people eight or more steps apart, as a guard may be.

### For the owner to decide
These break no rule, but could hurt a director. The numbers go on from the list above.

7. **A long card's second page doesn't say whose it is.** Printed from Chromium on letter paper, a card of
   30 rows fits, and one of 36 doesn't. A show of 60 sets gives each marcher a second sheet with positions
   but no label or name, so loose sheets can go to the wrong person. The first sheet of all is blank.
8. **One pin can interleave two sections, with no split listed.** Here set 2 reads T T D T D F F from the
   left. F F D D T T T keeps the pin too, and is clean, but takes more walking. Of 2,650 random lines where
   unbroken sections could have kept the pin, 121 were interleaved. Should unbroken sections come first?

       section T 3 Trumpets
       section D 2 Drums
       section F 2 Flutes
       start A
         line 0,10 to 12,10
       move 16 to B
         line 0,22 to 12,22
         pin D1 at 4,22

9. **A pin within one section can regroup the others.** Four trumpets and four drums stand in files at
   x = 0 and 4, from y = 10 to 22. Redrawn as four ranks, 4 steps back in 4 beats, they slide cleanly. Add
   `pin T1 at 0,18`, which only asks two trumpets to trade places, and the files become ranks. Three drums
   get overlong strides, and one collides with a trumpet.
10. **A shape that's pasted twice may be spaced unevenly, with no warning.** With `line 0,10 to 24,10`
    written twice, seven people stand at x = 0, 6, 8, 12, 16, 18 and 24, and the drill is clean.
11. **An invisible direction mark in a name is printed as �.** A name that's pasted with U+200E, or between
    U+202A and U+202C, has that sign in its place in the saved files.

### Tried, with no new fault found
- The ticket's promise that old shows don't change. 3,960 random shows with no `for` on a `stride` line
  gave the same report, files and exit code as the program at ac44b1b.
- In those shows, the last formation was drawn again, and nobody moved. Pinning one to three people where
  they already went was never refused, though it moved others in 208 shows.
- 7,630 random arcs with up to four rotations and follows, against a model written from README.md. It
  agreed on which were refused, and on every checkpoint in all but four. Those four are bug 2, on an arc.
- The animation, played in Chromium for three loops, with the right scene and count on each beat. One for
  300 people and 61 sets opened in 2 s, and played at 38 frames a second.
- Markup, joiners, emoji and other scripts in titles and names. The SVG was always well formed.
- Odd paths for `-o`, six runs saving to one folder at once, runs killed at six moments, and the
  program's own files given to it as shows. No file was left cut short.
- 29 large moves, for 400 or 1,000 people in 1 to 400 sections, with clearances of up to 3 and up to 128
  beats. The slowest took 10 s.
