# Notes

## Open questions
- **How close is a collision, and how long is overlong?** The spec doesn't say. Unless the show says
  otherwise, a collision is two people less than one step (22.5 inches) apart, and a stride is
  overlong if it's longer than 5 to 5 (36 inches).
- **Which wins when a pin, a section and a stride disagree?** The pin wins, then the section. A
  stride that comes out overlong is listed, for the director to settle.
- **How deep is the field?** It's the usual drill grid of 84 steps, though a real field is 85 1/3.
  Positions are measured from the nearest sideline or hash, so the difference doesn't add up.

## Rules that must always hold
1. Every spot of a formation has exactly one marcher, and every marcher has a spot.
2. Everyone sets off from their last spot, and arrives on the final beat of the move.
3. A pinned marcher stands on the spot that the pin names.
4. Every collision and overlong stride that remains is listed, with the people and the beats.
5. A section stands together, and the director is told when it doesn't.
6. Dodging a collision never gives anyone an overlong stride, and never adds to the collisions.
7. A marcher who follows their card goes where the plan and the animation say.
