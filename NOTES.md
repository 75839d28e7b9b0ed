# Notes

## Open questions
- **Should a picture count as sliding if it's only nearly the same?** Today the spots have to match
  exactly, and shapes are spaced and rounded first. With nine people, `line -9,10 to 0,10` and
  `line 0,10 to 9,10` round some spots a quarter step differently. And where the people don't divide
  evenly among the lines, the order of the lines can decide which get the extra spots. Sections then
  take runs. The alternative is to allow a quarter step of difference, or to change the spacing, which
  would move spots that existing pins name.

## Rules that must always hold
1. Every spot of a formation has exactly one marcher, and every marcher has a spot.
2. Everyone sets off from their last spot, and arrives on the final beat of the move.
3. A pinned marcher stands on the spot that the pin names, and everyone but a soloist stands on their
   own section's shapes.
4. Every collision and overlong stride that remains is listed, with the people and the beats.
5. A section stands together, and the director is told when it doesn't.
6. Dodging a collision never gives anyone an overlong stride, and never adds to the collisions.
7. A marcher who follows their card goes where the plan and the animation say.
8. When a picture only slides or stays where it is, everyone keeps their place in it, unless a pin
   says otherwise or a section is brought together.
9. No unpinned marcher has an overlong stride if their section's unpinned members could have shared
   the same spots with none.

## Other rules
- The field is the usual drill grid of 84 steps deep, though a real one is 85 1/3. Positions are
  measured from the nearest sideline or hash, so the difference doesn't add up.
- Points, spots and turns are rounded to the nearest quarter step.
- A `pin` has to name a spot exactly, and isn't moved to the nearest one.
- A pin wins over a section, and a section over a stride. So the stride limit has no say in which
  spots a section takes, and a stride that comes out overlong is listed.
- Shapes are spaced first, even if that splits a section, as it does the mellophones in the example's
  "Rolling hills".
- A formation with two spots at one place is refused. Spots that are only too close are a collision.
- Shapes that share a section have to list the same sections, and are spaced as one.
- Numbers of beats, tempos and section sizes run from 1 to 65,535.
- The opening takes the sections and marchers in the order they're listed, unless a pin or a split
  calls for another.
- Each formation is matched from the one before, with no look ahead.
- To choose between a slide and runs, a section's groups are counted as the report would count them
  in the new formation. People who slide may still be bent or delayed, to dodge someone else.
- Up to twelve sections on the same shapes take the best of all their orders. More are ordered by a
  search, so a split that another order avoids may remain, and is listed.
- A section stands together if hops of five yards link all its members. If it's longer, a hop is its
  shapes' interval along the curve, however wide, plus half a step, which allows for rounding.
  Soloists don't count. A split section doesn't change the exit code, and isn't listed again for a hold.
- Unless the show says otherwise, a collision is two people less than one step (22.5 inches) apart,
  and a stride is overlong if it's longer than 5 to 5 (36 inches).
- A pair count as one collision, however close they come and for however long. So dodging may trade
  one pair for another, and two people whose spots are too close don't dodge each other at all.
- A path has at most one delay, of up to 16 beats, and one turn, up to 12 steps aside and on the field.
- Pinned marchers' paths can be bent or delayed. Those of marchers who stay on their spot, or whose
  straight path is already overlong, can't.
- Beats count from 1 in each move. A collision on the very count is listed for that beat and the next.
- A stride is rounded down to a tenth, so 4.99 to 5 reads as 4.9 to 5.
- The animation loops, and rests for four beats on the first and last sets. Colors repeat after twelve
  sections.
- Files are saved even if problems remain. They replace those of an earlier run one at a time, and
  never replace the show.
