# Notes

## Open questions
1. Should a run wrap around a circle that's only one of several shapes for the same sections? For now a
   run wraps only if those shapes, taken together, end where they begin, as one circle or a closed
   outline does.

## Rules that must always hold
1. Every spot of a formation has exactly one marcher, and every marcher has a spot.
2. Everyone sets off from their last spot, and arrives on the final beat of the move.
3. A pinned marcher stands on the spot that the pin names, and everyone but a soloist stands on their
   own section's shapes, or makes its maneuver.
4. Every collision and overlong stride that remains is listed, with the people and the beats, in
   maneuvers too. A stride is overlong by its marcher's own limit, here and below, and no other stride
   is listed.
5. A section stands together, and the director is told when it doesn't. A slide or a rotation leaves it
   in as many groups as before, unless a soloist leaves or rejoins it.
6. Dodging a collision never gives anyone an overlong stride, and never adds to the collisions.
7. A marcher who follows their card goes where the plan and the animation say, along the very path
   that was checked.
8. When a redrawn picture only slides or stays where it is, everyone keeps their place in it, unless a
   pin says otherwise or a section is brought together.
9. No unpinned marcher on shapes has an overlong stride if their section's unpinned members could have
   shared the same spots with none.
10. Everyone in a maneuver is on each of their checkpoints on its beat, whatever anyone else does. They
    are never bent, delayed or swapped.
11. Pins never mingle up to twelve sections that could stand in unbroken runs, unless the picture only
    slides, or every such order leaves them in more groups in all.
12. Every printed sheet with any of a card's rows shows that marcher's label, and their name if they have
    one. No sheet is blank.
13. The same shapes, moved by whole quarter steps on one side of the 50, get the same spots, moved alike.

## Other rules
- The field is the usual drill grid of 84 steps deep, though a real one is 85 1/3. Positions are
  measured from the nearest sideline or hash, so the difference doesn't add up.
- Points, spots, turns, checkpoints and a slide's distances are rounded to the nearest quarter step.
  A tie goes away from 0.
- "Along the shapes" is the order that sections run in. A shape is taken from its far end if that's nearer
  the shape before it, or for the first shape, if that leaves it ending nearer the next. A tie between
  its own lines or arcs then goes to the one that's written last.
- A `pin` has to name a spot exactly, and isn't moved to the nearest one.
- A pin wins over a section, and a section over a stride. So a stride limit has no say in which
  spots a section takes, and a stride that comes out overlong is listed.
- Shapes are spaced first, even if that splits a section, as it does the mellophones in the example's
  "Rolling hills".
- A formation with two spots at one place is refused, and so is a move whose maneuvers end anyone where
  someone else ends. Both give the line of the `start` or `move`. Spots that are only too close are a
  collision.
- Shapes that share a section have to list the same sections, and are spaced as one.
- Numbers of beats, tempos and section sizes run from 1 to 65,535.
- The opening takes the sections and marchers in the order they're listed, unless a pin or a split
  calls for another.
- Each formation is matched from the one before, with no look ahead.
- A redrawn picture slides only if its spots match exactly, after they're spaced and rounded.
- To choose between a slide and runs, a section's groups are counted as the report would count them
  in the new formation. People who slide may still be bent or delayed, to dodge someone else.
- Up to twelve sections on the same shapes take the best of all their orders. More are ordered by a
  search, so a split that another order avoids may remain, and is listed.
- Unbroken runs are all or nothing. If no order mends every section on the same shapes, nobody walks
  further to mend some. Mingled sections aren't listed, unless one is split.
- "Groups in all" adds up every section's groups, and a section that stands together counts as one.
- A section stands together if hops of five yards link all its members. If it's longer, a hop is its
  shapes' interval along the curve, however wide, plus half a step, which allows for rounding.
  Soloists don't count. A split section doesn't change the exit code, and isn't listed again for a hold.
- A section in a maneuver keeps the hop of the shapes that any of its members last stood on, or five
  yards if they've only been soloists. Splits are listed in the order that the shapes and maneuvers are
  written, and those with no `for` come last.
- Only the `slide` and `rotate` maneuvers keep a section's count of groups. On redrawn shapes it's counted
  afresh, even if the picture only slides. A soloist who stays out neither leaves nor rejoins.
- A rotation's center is a point, so it's on the field. A leader's path is refused if it begins with a
  line of no length or a straight arc, as a `line` would be.
- Only checkpoints have to be on the field, and not the exact curve between them. If several maneuvers
  leave it, the line given is that of the first such marcher in the band.
- If a section has two maneuvers, or a maneuver and shapes, the later line is given.
- Unless the show says otherwise, a collision is two people less than one step (22.5 inches) apart,
  and a stride is overlong if it's longer than 5 to 5 (36 inches).
- A section's own stride limit also decides how its members share out their spots, and which bends and
  delays they may take. So it can change paths and collisions, even those of other sections.
- A `stride` line may name a section twice after `for`, as a shape may.
- A pair count as one collision, however close they come and for however long. So dodging may trade
  one pair for another, and two people whose spots are too close don't dodge each other at all.
- A path has at most one delay, of up to 16 beats, and one turn, up to 12 steps aside and on the field.
- Pinned marchers' paths can be bent or delayed. Those of marchers who are in a maneuver, who stay on
  their spot, or whose straight path is already overlong, can't.
- Beats count from 1 in each move. A collision on the very count is listed for that beat and the next.
- A stride is rounded down to a tenth, so 4.99 to 5 reads as 4.9 to 5.
- The animation loops, and rests for four beats on the first and last sets. Colors repeat after twelve
  sections.
- A long card repeats its heading, column names and key on each sheet, but not its chart. Chromium won't
  repeat a heading that's over a quarter of a sheet high, which takes a name of some 500 characters.
- Files are saved even if problems remain. They replace those of an earlier run one at a time, and
  never replace the show.
