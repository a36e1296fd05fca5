# Notes

## Open questions
None.

## Rules that must always hold
1. A creature's area and balance moments are exactly those that a pixel-by-pixel loop gives.
2. Every creature comes out of the cardboard as one piece, with one cut around it, and stays one
   piece when its eyes are punched.
3. Every hole for a thread has 4 mm of cardboard all around it. A punched eye isn't cardboard.
4. Every creature hangs upright: once its hole and any eyes are punched, the hole is above its balance
   point, to within a pixel. A creature with no such spot is regrown.
5. What I cut out is what was weighed: the printed outline, hole and eyes to punch are the measured
   ones, and all creatures are printed whole, at one scale.
6. Every stick hangs level where it's marked: it's tied within half a millimeter of where it
   balances, counting itself and every stick and creature below it. Every creature is hung once.
7. Nothing bumps into anything else as the mobile turns. Neighbors stay at least 10 mm apart, however
   they turn, measured on the print from the center of the hole.
8. Scissors can get into every gap. A gap is too narrow if a straight line under 1 mm long, drawn
   across the waste between two points of the cut, would shut off more than 10 mm² of waste. A creature
   that has one is regrown, and keeps its name. To be safe, that goes for a line of up to 1.1 mm.
9. Everything is printed at least 10 mm from the paper's edges, and no words run into anything,
   however long the numbers.
10. Every stick can be cut from one of mine, and has room for its knots. They're at least 10 mm from
    both ends and 5 mm from each other. The knot that it hangs by is excused from the 5 mm in a mobile
    of one creature, and on a stick with more than twelve creatures below it, its own included.
11. A strip's length and ticks, measured on the print, are within 0.1 mm of the guide's numbers.
12. With `--eye-punch MM`, each eye has one circle to punch, and its diameter on the print is within
    0.1 mm of MM.
13. Every page says which mobile it belongs to and which page it is, in a footer like "Mobile 189,
    page 2 of 4". Its numbers have no commas.
14. A template has a gray cross at its balance point, unless the cross's center would be inside a spot
    or an eye, drawn or punched. A smile doesn't count. No page says that each balance point is marked.
15. The same options give the same outlines, holes, eyes, markings, names, sticks and marks from one
    version to the next. The pages' words and layout may change, but within one version the PDF is the
    same, byte for byte.

## Other rules

### The command
- An existing FILE is replaced, and is left as it was if the run fails, unless a kill or a disk error
  comes at the very end. A killed run may leave a hidden, partly written file beside FILE, which the
  next save removes.
- A wrong option is named, and exits with 2. A wrong folder is only reported after the creatures have
  grown.
- If a saved mobile's summary can't be printed, its number goes to standard error.

### Creatures
- A creature is at most 88 by 74 mm, and is drawn with strokes at least 3 mm wide.
- The kinds of body take turns, so any seven creatures in a row are all different kinds.
- A gap that a creature's limbs enclose stays cardboard. One that's open is cut away.
- The hole is 2 mm across. It's in the column of pixels that's nearest the balance point, at the
  highest spot there that has a full rim and is 8 mm or more above that point.
- A creature is regrown if it sticks out more than 60 mm to one side of its hole.
- A creature can't take the punch if an eye would have less than 1 mm of cardboard around it (1.05 mm,
  to be safe), or if, with its eyes out, it has no spot for its hole or sticks out too far from it.

### Sticks
- Each stick carries its creatures and the thread to the next stick, which may be at one end. A lone
  creature gets one short stick.
- With sticks of 300 mm or more, every five creatures take two sticks. If the rules need another of
  the shorter ones, it's added, so no mobile is refused.
- Creatures go on the sticks in the order of their numbers, from the top, but in any order along a
  stick. If one is too light to hang that way even on a stick of its own, they all go by weight
  instead, with the heaviest on top.
- Marks on sticks are whole millimeters.

### Pages
- With the default materials, a dozen takes four pages on either paper.
- The guide and every page of strips give the sticks' length, the two weights and any punch.
- The guide says to print at actual size and on one side only, and the PDF asks the printer for both.
- The guide's step for cutting out says to write each creature's number on its back.
- The guide's cure for a tilt is to slide the red knot or, if another knot is in the way, to tape a
  scrap of cardboard to the stick's high end.
- The strips are in order. Each shows its stick's number, its left end, where to cut, and a tick for
  each knot, with what hangs there on how long a thread. The tick that it hangs by is red, and says so
  in words.
- A strip that's too long for the page comes in numbered pieces, all on one page.
- Every page of strips or templates has a labeled 100 mm bar.
- An eye to punch is black, and is centered on the pixel that has the drawn eye's center. The guide's
  small pictures show such eyes as plain holes, to scale.
