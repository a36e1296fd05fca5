# Notes

## Open questions
- Should sticks and thread weigh something? The spec has area stand for weight, so here they weigh
  nothing. A real skewer weighs about as much as a creature, so the printed guide says to slide each
  knot until its stick is level.
- How much cardboard holds a thread? The spec gives no number. Here it's 4 mm all around a hole that
  is 2 mm across.

## Rules that must always hold
1. A creature's area and balance moments are exactly those that a pixel-by-pixel loop gives.
2. Every creature comes out of the cardboard as one piece, with one cut around it.
3. Every hole has enough cardboard around it to hold a thread.
4. Every creature hangs upright: once punched, its hole is above its balance point, to within a
   pixel. A creature with no such spot is regrown.
5. What I cut out is what was weighed: the printed outline and hole are the measured ones, and all
   creatures are printed whole, at one scale.
6. Every stick hangs level when it's tied where the guide says, and every creature is hung once.
7. Nothing bumps into anything else as the mobile turns.
