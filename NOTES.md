# Notes

## Open questions
None.

## Rules that must always hold
1. A creature's area and balance moments are exactly those that a pixel-by-pixel loop gives.
2. Every creature comes out of the cardboard as one piece, with one cut around it, and stays one
   piece when its eyes are punched.
3. Every hole for a thread has enough cardboard around it to hold one. A punched eye isn't cardboard.
4. Every creature hangs upright: once its hole and any eyes are punched, the hole is above its balance
   point, to within a pixel. A creature with no such spot is regrown.
5. What I cut out is what was weighed: the printed outline, hole and eyes to punch are the measured
   ones, and all creatures are printed whole, at one scale.
6. Every stick hangs level where it's marked: it's tied within half a millimeter of where it
   balances, counting itself and every stick and creature below it. Every creature is hung once.
7. Nothing bumps into anything else as the mobile turns. Neighbors stay at least 10 mm apart, however
   they turn, measured on the print from the center of the hole.
8. Scissors can get into every gap: no creature has one that's too narrow. A gap is too narrow if a
   straight line under 1 mm long, drawn across the waste between two points of the cut, would shut
   off more than 10 mm² of waste.
9. Everything is printed at least 10 mm from the paper's edges.
10. Every stick can be cut from one of mine, and has room for its knots. They're at least 10 mm from
    both ends and 5 mm from each other. The knot that it hangs by is excused from the 5 mm in a mobile
    of one creature, and on a stick with more than twelve creatures below it, its own included.
11. A strip's length and ticks, measured on the print, are within 0.1 mm of the guide's numbers.
12. With `--eye-punch MM`, each eye has one circle to punch, and its diameter on the print is within
    0.1 mm of MM.
13. Every page says which mobile it belongs to, and which page it is. However long the numbers, no
    words run into anything or come within 10 mm of the paper's edge.
14. No balance cross has its center inside a spot or an eye.
15. The same options give the same outlines, holes, eyes, markings, names, sticks and marks from one
    version to the next. The pages' words and layout may change.

## Other rules
- Within one version, the same options give the same PDF, byte for byte.
- A mobile has 1 to 100,000 creatures. Many more wouldn't fit in a PDF, which ends at 10 GB.
- The materials are whole numbers: `--stick-length` is 190 to 600 mm (300 if not given),
  `--ten-sticks` 0 to 300 g (5 g per meter of stick), and `--card-weight` 200 to 1,500 g/m² (450).
  They never change a creature, its name or its number.
- `--eye-punch` is a whole number from 3 to 6. Each eye is then a dashed black circle, centered on the
  pixel that has the drawn eye's center. The thread's hole is a smaller, unbroken circle with a cross.
  The guide's small pictures show the eyes as plain holes, to scale.
- With a punch, a creature keeps its outline, name and number. Its hole, its weight and the sticks'
  marks allow for the eyes, so they may differ from those of the same mobile without a punch.
- A creature can't take the punch if an eye would have less than 1 mm of cardboard around it (1.05 mm,
  to be safe), or if, with its eyes out, it has no spot for its hole or sticks out too far from it.
  It's then regrown, and keeps its name. No other creature changes.
- An eye stays where it's drawn, however far that is from the edge for a punch to reach.
- An existing FILE is replaced, and is left as it was if the run fails. But a kill or a disk error at
  the very end can leave the whole new file instead.
- A run that's killed may leave a hidden, partly written file beside FILE. The next save removes it.
- A wrong option is named and exits with 2, and a file that can't be saved exits with 1. A saved
  mobile exits with 0, even if its summary can't be printed. Its number then goes to standard error.
- A template has a gray cross at its balance point, unless that's inside a spot or an eye, drawn or
  punched. A smile doesn't count. No page says that each balance point is marked.
- A wrong folder is only reported after the creatures have grown.
- A hole is 2 mm across, and has 4 mm of cardboard all around it.
- A creature is at most 88 by 74 mm, and is drawn with strokes at least 3 mm wide.
- A gap that a creature's limbs enclose stays cardboard. One that's open is cut away.
- A creature with a gap that's too narrow is regrown, and keeps its name. To be safe, that goes for a
  mouth of up to 1.1 mm. About one creature in 27 is regrown for this.
- A creature is also regrown if it sticks out more than 60 mm to one side of its hole.
- The hole is in the column of pixels that's nearest the balance point, at the highest spot there
  that has a full rim and is 8 mm or more above that point. No other column is tried.
- The kinds of body take turns, so any seven creatures in a row are all different kinds.
- Each stick carries two or three creatures and the thread to the next stick, which may be at one
  end. A lone creature gets one short stick.
- Any three creatures, with the thread to the next stick, fit along a stick of 300 mm or more.
- With sticks of 300 mm or more, every five creatures take two sticks, and a dozen takes five. Shorter
  ones may carry fewer, and no number is promised but the guide's. If the rules need another stick,
  it's added. No mobile is refused.
- Creatures go on the sticks in the order of their numbers, from the top, but in any order along a
  stick. If one is too light to hang that way even on a stick of its own, they all go by weight
  instead, with the heaviest on top.
- A stick's weight is spread evenly along its cut length, and a creature weighs its punched area of
  cardboard. Thread and glue weigh nothing.
- Marks on sticks are whole millimeters.
- The guide gives the materials that it assumed, and how many sticks are needed.
- Between the guide and the templates, each stick has a full-size strip, in order. It shows the stick's
  number, its left end, where to cut, and a tick for each knot, with what hangs there on how long a
  thread. The tick that it hangs by is red, and says so in words.
- A strip that's too long for the page comes in numbered pieces, all on one page, and no tick is within
  3 mm of a join. With the default materials, a dozen takes four pages on either paper.
- Every page has a footer like "Mobile 189, page 2 of 4". Its numbers have no commas.
- Every page of strips gives the sticks' length, the two weights and any punch, as the guide does.
- Every page of strips or templates has a labeled 100 mm bar.
- The guide says to print at actual size and on one side only, and the PDF asks the printer for both.
- The guide's step for cutting out says to write each creature's number on its back.
- The guide's cure for a tilt is to slide the red knot or, if another knot is in the way, to tape a
  scrap of cardboard to the stick's high end.
