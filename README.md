# Balanced cardboard creature mobiles

Grows a dozen creatures that nobody has seen before, and saves a PDF to make a hanging mobile from.
It starts with a guide, which shows how many sticks you need and where to tie everything. Then comes a
full-size strip for each stick, to lay it on and copy the marks from. The last two pages are cutting
templates, one for each side of a cereal box, with a hole marked above each balance point. You also
need thread, glue, tape, scissors, a needle, a pen, a ruler, and sticks such as five 30 cm skewers.
Print at actual size, on one side only, and check the 100 mm bars. Each page's footer gives the
mobile's number and the page's, and the strips say which materials they're for.

    stet build
    tmp/main mobile.pdf                            # a new mobile each time
    tmp/main mobile.pdf --seed 2027                # the mobile with this number, again
    tmp/main mobile.pdf -n 5 --paper letter        # five creatures, on Letter paper and not A4
    tmp/main mobile.pdf --stick-length 200 --ten-sticks 11 --card-weight 520
    tmp/main mobile.pdf --eye-punch 5              # eyes to punch out, with a 5 mm hole punch

## Your materials

The marks allow for what the sticks and the cardboard weigh, so they're best if you weigh yours. These
options take whole numbers, and never change the creatures.

| Option | Meaning | Range | If not given |
|-|-|-|-|
| `--stick-length MM` | length of your uncut sticks | 190 to 600 | 300 |
| `--ten-sticks G` | grams that ten uncut sticks weigh | 0 to 300 | 5 g per meter of stick |
| `--card-weight G` | grams per square meter of cardboard, with the template glued on | 200 to 1500 | 450 |

To find both weights with a kitchen scale:
- **Sticks.** Weigh ten uncut sticks together. If you only have five, double what they weigh.
- **Cardboard.** Glue printer paper to a large piece, let it dry, trim it to a rectangle and weigh it.
  Multiply the grams by 10,000, and divide by the width and by the height in centimeters. A piece of
  20 by 25 cm that weighs 26 g gives 520. Weighing several pieces together is more exact.

A dozen creatures take five sticks of 300 mm or more, and may take more of shorter ones. The tests have
seen up to seven, but that's no promise, so go by the guide's count.

## Eyes that let the light through

`--eye-punch MM` gives the diameter of your hole punch, as a whole number from 3 to 6. Each eye is then
printed as a dashed circle of that size, in place of the drawn eye. The hole for the thread is the
small circle with a cross through it, so you can tell them apart without color.

Punch every eye, and use the guide and strips from the same PDF. The holes and the sticks' marks allow
for the cardboard that the eyes take away, so they differ from those of the mobile without a punch.

A mobile's number gives the same creatures, with the same outlines, names and numbers, except for any
that can't take the punch. Those are regrown, and keep their names. Usually that's because no spot is
left for the thread's hole, and now and then because an eye would be within 1 mm of the edge.

| Punch | Regrown, of 100,000 creatures | That's about one in |
|-|-|-|
| 3 mm | 407 | 250 |
| 4 mm | 833 | 120 |
| 5 mm | 1,534 | 65 |
| 6 mm | 2,779 | 36 |

## How it works

| In src/ | Job |
|-|-|
| anatomy, parts | Put random fins, legs, tails and heads on one of seven kinds of body. |
| sketch, shapes | Fit that to the grid, and say which pixels its strokes cover. |
| route, brush | Draw those pixels quickly, by following only the lines and arcs that can show. |
| grid | Keep the 2,048 by 2,048 pixels as runs along each row. |
| cut, outline | Trace one cut around them. |
| gaps | Look for a gap that's too narrow for scissors. |
| moments | Sum the area and balance moments, with a run of pixels in each lane of a vector. |
| eyes | Take the punched eyes out of the pixels. |
| hole, creature | Find a spot for the hole, or grow the creature again. |
| materials | Weigh cardboard and sticks, with no rounding. |
| mobile | Balance each stick, from the lowest up, trying layouts until its knots have room. |
| guide, strips, templates, pdf, numerals | Draw the pages, and stream them to the file. |

On a shared Xeon, a mobile of twelve takes 4.5 to 7 ms and 1.2 MB. About half of that time goes to
starting a program and to writing and syncing 850 KB, and a sixth to looking for narrow gaps. It uses
one core, since starting threads takes longer than they save. The largest mobile, of 100,000
creatures, takes 19 s and 1.4 GB. Punching the eyes takes about 7% longer.

## What's proved, and what isn't

The proofs are about the pixels on the grid, and the numbers that are worked out from them. The steps
before and after are only tested: passing on the materials and the punch that you gave, drawing the
pixels, tracing the outline and printing the pages. The claims are in the modules named here, and
their lemmas are in src/proofs/.

Proved:
- **The sums** (moments, grid). On every grid, the vector sums equal those of a plain pixel-by-pixel
  loop. Nothing overflows, and no pixel is counted twice.
- **The eyes** (eyes, creature). With a punch, as many eyes are punched as were drawn, all at that
  size, and none is left as a drawing. Each takes out just the pixels in its circle, and has 1 mm of
  cardboard around it. Without a punch, none is punched. The hole and the sticks go by the cardboard
  that's left. That the circles are where the eyes were is only tested.
- **The hole** (hole, creature). The hole for the thread has 4 mm of cardboard all around it, and a
  punched eye doesn't count as cardboard. Once the hole is made, it's directly above the balance
  point, to within a pixel, and at least 8 mm above it.
- **The search for a hole** (hole). It looks in the column of pixels that's nearest the balance point,
  and finds the highest spot that has such a rim and is 8 mm above that point. It only gives up if
  that column has none.
- **The sticks** (mobile, materials, main). Every creature is hung once, and so is every stick but the
  first. Each stick is tied within half a millimeter of where it balances, counting its own cut length
  and all the sticks and cardboard below it. No stick is longer than yours, every knot is at least
  10 mm from both ends, and the knots that things hang from are at least 5 mm apart. Thread and glue
  count as weightless, and sticks as even, so a real knot may still have to slide a little.
- **Room to turn** (mobile, creature). While the sticks are level, each creature stays 10 mm from its
  stick, from the other creatures on it, and from the next stick and its thread. That goes by a box
  around the creature. That the box holds all of it is only tested.
- **Any three fit** (mobile). Any three creatures, with the thread to the next stick, fit along a
  stick of 300 mm or more, with room to turn and 10 mm at each end. Such a layout is always tried for
  the creatures that are picked for a stick. How many are picked, and that the knot which the stick
  hangs by finds room too, are only tested.
- **The joins** (strips). A strip's pieces follow each other from one end of its stick to the other,
  none is over 186 mm, and every join is more than 3 mm from every knot.
- **The exit code** (main). Given good options, a run tries to save the mobile. It returns 1 if the
  save reports a failure, and otherwise 0. That a save which fails does report it is only tested, and
  so is that a summary which can't be printed leaves the code at 0.
- **The brush's rounding** (proofs/brush). For numbers in given ranges, the brush's quick formulas, in
  32-bit floats, stay within a known margin of the same ones in 64-bit floats. An edge that's clear of
  that margin lands on the same pixel. That the brush's numbers are in those ranges is only tested.

Checked for every creature as it's grown:
- **One piece** (cut, creature). A creature that's in pieces is regrown. It's proved that one which
  passes the check is one piece before it's punched, and that nothing drawn is lost. Parts that only
  meet at a corner count as apart, but the check doesn't ask how thick a joint is. If a creature
  failed the check after its enclosed gaps were filled, the program would panic.
- **Room for scissors** (gaps, creature). A creature is regrown if a line under 1.1 mm, between two
  pixel corners on its cut, shuts off over 10 mm² of waste. It's proved that every creature has passed
  this check, and that its quick search agrees with trying every pair of corners. That the corners
  follow the outline, and that the waste is measured correctly, are only tested. The 0.1 mm beyond the
  rule's 1 mm covers lines that end between corners, which is only argued in a comment. A line that
  clips a corner of cardboard may count it as waste, which errs toward regrowing.
- **Its reach** (creature). A creature that sticks out over 60 mm to a side of its hole is regrown.

Checked for every stick as it's laid out:
- **Room for the tie** (mobile). The tie is the knot that a stick hangs by. A layout is passed over if
  the tie is under 5 mm from another knot, and it's proved that no stick skips this check, with two
  exceptions: a mobile of one creature, and a stick with over twelve creatures on or below it. There,
  the tie may share its mark with another knot, so the guide also says how to level a stick with a
  scrap of cardboard.

Only tested:
- A layout with room for the tie is always found. A comment in `arrange` argues why, and the program
  would panic if it weren't.
- How many sticks a mobile takes. In 20,000 dozens, each with 40 sets of materials, it was always five
  of 300 mm or more, and never over seven of 190 mm.
- The fast drawing and cut give the same pixels and corners as the plain methods in src/plain.tests.
  So the outline encloses just the pixels that were weighed, and only enclosed gaps are filled.
- The cut accepts a drawing that's one piece, and regrowing soon finds a creature that can be hung.
- A creature stays one piece when its eyes are punched, and is only regrown if it can't take the punch.
- The PDF shows what was worked out. test/printed.py measures the printed outlines and eyes on its own,
  and checks the gaps, the holes, the ties and the thread lengths against them. It also measures the
  100 mm bars, and each strip's length and ticks, which have to be within 0.1 mm of the guide's numbers.
  Each eye has to have one dashed circle, of the punch's size, where it's drawn without a punch.
- Each balance point has a gray cross, unless it's inside a spot or an eye.
- Every page gives its mobile and its place, and every page of strips gives the materials. The
  guide says to print on one side, to number the creatures' backs and how to cure a tilt. The PDF asks
  for one side too, but no real printer has been tried, and some ignore that.
- A strip's pieces are all on one page, and so are a dozen's strips with the default materials.
- Drawings and text stay 10 mm from the paper's edges, and no text runs into anything. Each line is
  measured with the longest name and numbers that any mobile has.
- A kill, a power loss or a failing disk leaves the old file or the whole new one.
- Within one version, a mobile's number grows the same PDF, byte for byte. test/same_mobiles.py tries
  515 of them, all without a punch. It also checks that 216 mobiles, half with a punch, keep their
  creatures and sticks from one version to the next, and that 22 with no narrow gaps have the creatures
  that they had in the first version.
- The sums compile to vector instructions. test/vector_sums.py reads an optimized build's machine
  code, in each processor's copy of `measure`.

It isn't proved that the program never panics.
