# Notes

## Rules that must always hold
1. Every spot of a formation has exactly one marcher, and every marcher has a spot.
2. Everyone sets off from their last spot, and arrives on the final beat of the move.
3. A pinned marcher stands on the spot that the pin names, and everyone but a soloist stands on their
   own section's shapes, or makes its maneuver.
4. Every collision and overlong stride that remains is listed, with the people and the beats, in
   maneuvers too. A stride is overlong by its marcher's own limit, here and below, and no other stride
   is listed.
5. A section stands together, and the director is told when it doesn't. A slide or a rotation leaves it
   in as many groups as before, unless a soloist leaves or rejoins it.
6. Dodging a collision never gives anyone an overlong stride, and never adds to the collisions.
7. A marcher who follows their card goes where the plan and the animation say, along the very path
   that was checked.
8. When a redrawn picture only slides or stays where it is, everyone keeps their place in it, unless a
   pin says otherwise or a section is brought together.
9. No unpinned marcher on shapes has an overlong stride if their section's unpinned members could have
   shared the same spots with none.
10. Everyone in a maneuver is on each of their checkpoints on its beat, whatever anyone else does. They
    are never bent, delayed or swapped.
11. Pins never mingle up to twelve sections that could stand in unbroken runs, unless the picture only
    slides, or every such order leaves them in more groups in all.
12. Every printed sheet with any of a card's rows shows that marcher's label, and their name if they have
    one. No sheet is blank.
13. The same shapes, moved by whole quarter steps on one side of the 50, get the same spots, moved alike.

## Other rules
These are the rules that neither SPEC.md nor README.md gives.

### Spots
- The field is the usual drill grid, though a real one is 85 1/3 steps deep. Positions are measured from
  the nearest sideline or hash, so the difference doesn't add up.
- Points, turns, checkpoints and a slide's distances are rounded as spots are, with a tie going away
  from 0.
- Shapes that share a section have to list the same sections, and are spaced as one.
- "Along the shapes" is the order that sections run in. A shape is taken from its far end if that's nearer
  the shape before it, or for the first shape, if that leaves it ending nearer the next. A tie between
  its own lines or arcs then goes to the one that's written last.

### Who stands where
- Shapes are spaced first, even if that splits a section. Then a pin wins over a section, and a section
  over a stride. So a stride limit has no say in which spots a section takes.
- The opening takes the sections and marchers in the order they're listed, unless a pin or a split
  calls for another. Each later formation is matched from the one before, with no look ahead.
- A run wraps only if its shapes, taken together, end where they begin, as one circle or a closed
  outline does.
- Up to twelve sections on the same shapes take the best of all their orders. More are ordered by a
  search, so a split that another order avoids may remain.
- Unbroken runs are all or nothing. If no order mends every section on the same shapes, nobody walks
  further to mend some.
- A redrawn picture slides only if its spots match exactly, after they're spaced and rounded.

### Splits
- A section is split if it stands in several groups, where a group is people who are linked by hops.
  Soloists don't count, and mingling with another section isn't a split. A hop is five yards, or if it's
  longer, half a step more than the interval, along the curve, of the shapes that any of the section last
  stood on. Groups are counted afresh on shapes, even if the picture only slides. A soloist who stays
  out of a slide or a rotation neither leaves nor rejoins. "Groups in all" adds up these counts for the
  new formation, in which a section that stands together counts as one.
- Splits are listed in the order that the shapes and maneuvers are written, and those with no `for` come
  last. A split isn't listed again for a hold, and doesn't change the exit code.

### Paths and collisions
- A path has at most one delay, of up to 16 beats, and one turn, up to 12 steps aside and on the field.
- Anyone outside a maneuver may be bent or delayed, even if they're pinned or their picture only slides,
  unless they stay on their spot or their straight path is already overlong.
- A pair count as one collision, however close they come and for however long. So dodging may trade
  one pair for another, and two people whose spots are too close collide, and don't dodge each other.
- Beats count from 1 in each move. A collision on the very count is listed for that beat and the next.

### Mistakes
- Numbers of beats, tempos and section sizes run from 1 to 65,535.
- A `for` may name a section twice, on any kind of line.
- A rotation's center has to be on the field, but the exact curve between checkpoints doesn't. A leader's
  path is refused if it begins with a line of no length or a straight arc, as a `line` would be.
- Two spots or ends of maneuvers at one place are refused with the line of the `start` or `move`. If a
  section has two maneuvers, or a maneuver and shapes, the later line is given. If several maneuvers
  leave the field, the line is that of the first such marcher in the band.

### Saved files
- Files are saved even if problems remain, and never replace the show.
- The animation loops, and rests for four beats on the first and last sets. Colors repeat after twelve
  sections.
- A long card repeats its heading, column names and key on each sheet, but not its chart. Chromium won't
  repeat a heading that's over a quarter of a sheet high, which takes a name of some 500 characters.
