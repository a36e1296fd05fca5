# Balanced cardboard creature mobiles

Grows a dozen creatures that nobody has seen before, and saves a PDF to make a hanging mobile from.
Its first page shows how long to cut each stick and where to tie everything. The other two are
cutting templates, one for each side of a cereal box, with a hole marked above each balance point.
You also need thread, glue, a needle, a ruler and five 30 cm skewers.

    stet build
    tmp/main mobile.pdf                            # a new mobile each time
    tmp/main mobile.pdf --seed 2027                # the mobile with this number, again
    tmp/main mobile.pdf -n 5 --paper letter        # five creatures, on Letter paper and not A4

## How it works

| In src/ | Job |
|-|-|
| anatomy, parts | Put random fins, legs, tails and heads on one of seven kinds of body. |
| sketch, shapes | Fit that to the grid, and say which pixels its strokes cover. |
| route, brush | Draw those pixels quickly, by following only the lines and arcs that can show. |
| grid | Keep the 2,048 by 2,048 pixels as runs along each row. |
| cut, outline | Trace one cut around them. |
| moments | Sum the area and balance moments, with a run of pixels in each lane of a vector. |
| hole, creature | Find a spot for the hole, or grow the creature again. |
| mobile | Space the creatures out on sticks, and balance each stick. |
| guide, templates, pdf, numerals | Draw the pages, and stream them to the file. |

On a shared Xeon, a mobile of twelve takes 3.5 to 6 ms and 1.1 MB. About 60% of that time goes to
starting a program and to writing and syncing 850 KB. It uses one core, since starting threads takes
longer than they save. The largest mobile, of 100,000 creatures, takes 16 s and 1.3 GB.

## What's proved, and what isn't

Proved:
- Everything within 115 pixels (5 mm) of a hole's center is cardboard before it's punched.
- Going by the sums for the punched creature, its balance point is within a pixel of the hole's
  column, and at least 182 pixels (8 mm) below the hole. That those sums are right is only tested.
- Each stick is tied within half a millimeter of where its loads balance. That the loads have the
  right weights is only tested.

Checked for every creature as it's grown: one cut encloses all that was drawn.

Only tested:
- The vector sums equal those of a plain pixel-by-pixel loop, and punching takes the right amount
  from them.
- What's inside the cut is one connected piece.
- The fast drawing, cut and search for a hole give the same pixels, corners and spot as the plain
  methods in src/plain.tests.
- A mobile's number still grows the same PDF, byte for byte. test/same_mobiles.py tries 515 of them.
- Regrowing soon finds a creature that can be hung.
- Every creature is hung once, has room to turn, and needs no stick over 30 cm.
- The PDF shows what was worked out. test/printed.py measures the printed outlines on its own, and
  checks the holes and the ties against them.
