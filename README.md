# Balanced cardboard creature mobiles

This program helps a parent and a child make a hanging mobile that nobody has seen before. It invents
a dozen creatures, works out where to hang each one so that everything balances, and saves a PDF to
print and cut out.

## Making a mobile

Build the program once, and then give it the name of the PDF to save:

    stet build
    tmp/main mobile.pdf --seed 2027

It prints this line:

    Mobile 2027 has 12 creatures on 5 sticks.

The seed is the mobile's number. Leave it out to get a new mobile each time, and give it to get the
same one again. You can also ask for 1 to 100,000 creatures, as in `-n 5`, and for Letter paper in
place of A4, with `--paper letter`. `tmp/main --help` lists all the options.

You'll need a cereal box, thread, glue, tape, scissors, a needle, a pen, a ruler, and sticks such as
five 30 cm skewers. Print the PDF at actual size, on one side only, and check its 100 mm bars with the
ruler. It has three kinds of page:

1. **The guide** takes you through the steps, and shows how many sticks you need and where to tie
   everything.
2. **The strips** show each stick at full size. Lay the stick on its strip, and copy the marks.
3. **The templates** are the creatures to glue to cardboard and cut out. Each has a hole marked for its
   thread, and each page fits on one side of a cereal box.

## Your materials

The marks allow for what the sticks and the cardboard weigh, so they're best if you weigh yours. These
options take whole numbers, and never change the creatures, their names or their numbers.

| Option | Meaning | Range | If not given |
|-|-|-|-|
| `--stick-length MM` | length of your uncut sticks | 190 to 600 | 300 |
| `--ten-sticks G` | grams that ten uncut sticks weigh | 0 to 300 | 5 g per meter of stick |
| `--card-weight G` | grams per square meter of cardboard, with the template glued on | 200 to 1500 | 450 |

You can find both weights with a kitchen scale:
- **Sticks.** Weigh ten uncut sticks together. If you only have five, double what they weigh.
- **Cardboard.** Glue printer paper to a large piece, let it dry, trim it to a rectangle and weigh it.
  Multiply the grams by 10,000, and divide by the width and by the height in centimeters. A piece of
  20 by 25 cm that weighs 26 g gives 520. Weighing several pieces together is more exact.

A dozen creatures take five sticks of 300 mm or more, and may take more of shorter ones. The tests have
seen up to seven, but that's no promise, so go by the guide's count.

## Eyes that let the light through

If you have a hole punch, give its diameter in millimeters, as in `--eye-punch 5`. It has to be a whole
number from 3 to 6. Each eye is then printed as a dashed circle of that size, in place of the drawn
eye, however far that is from the edge for your punch to reach. The hole for the thread is the small
circle with a cross through it, so you can tell them apart without color.

Punch every eye, and use the guide and strips from the same PDF. The holes and the sticks' marks allow
for the cardboard that the eyes take away, so they differ from those of the mobile without a punch.

A mobile's number gives the same creatures, with the same outlines, names and numbers, except for any
that can't take the punch. Those are grown again, and keep their names. That happens to about one
creature in 250 with a 3 mm punch, one in 120 with 4 mm, one in 65 with 5 mm and one in 36 with 6 mm.

## What's proved, and what's only tested

The program draws each creature in tiny pixels, about 23 to a millimeter, and plans the mobile from
those. The proofs are about that plan. They take the cardboard and the sticks to be even, and thread
and glue to weigh nothing, so a real knot may still have to slide a little.

These things are **proved** for every mobile:
- A creature's area and balance point are just what counting its pixels one by one would give.
- Its hole is straight above its balance point, to within a pixel, and at least 8 mm above it. The hole
  has 4 mm of cardboard all around it, and each punched eye has 1 mm. Punched eyes count as gone.
- Every creature is hung once, and every stick is tied within half a millimeter of where it balances.
- No stick is longer than yours. Every knot is at least 10 mm from both ends, and the knots that things
  hang from are at least 5 mm apart.
- While the sticks are level, each creature has 10 mm to spare as it turns. That goes by a box around
  the creature, and it's only tested that the box holds all of it.
- A strip that's too long for the page is split more than 3 mm from any knot.
- With good options, the program tries to save the PDF. It returns 1 if that reports a failure, and
  otherwise 0.

These are **checked on every run**, and the program tries another creature or layout if one fails:
- A creature is one piece before its eyes are punched. The check doesn't ask how thick a joint is.
- Scissors can get into every gap. It's only tested that the check measures a gap correctly.
- The knot that a stick hangs by is 5 mm from the others, so that it can slide. This isn't checked for
  a lone creature, or for a stick with more than twelve creatures on or below it.

Everything else is **only tested**, including these:
- The program uses the options that you gave, and turns its sketches into the right pixels and outlines.
- The pages show what was planned. The tests measure the printed outlines, holes, eyes, strips and
  margins for themselves, but nobody has tried a real printer.
- A creature is still one piece once its eyes are punched.
- Sticks of 300 mm or more carry two or three creatures each. Any three are proved to fit along one,
  with the thread to the next stick, but not to leave room for the knot that it hangs by.
- A mobile's number grows the same mobile again, even in a later version.
- A save that fails says so, and a kill or a power loss leaves the old file or the whole new one.
- A run that has saved its PDF exits with 0 even if its line can't be printed.
- The program always finds creatures and a way to hang them, and doesn't crash.

## Working on the program

`stet prove` proves the claims, which are beside the code, with their lemmas in src/proofs/. Some are
only of use to a programmer, such as the bound on the brush's rounding, and `stet prove --list-claims`
lists them all. `stet test --scripts` runs the tests, and NOTES.md has the rules to keep.

| In src/ | Job |
|-|-|
| anatomy, parts | Put random fins, legs, tails and heads on one of seven kinds of body. |
| sketch, shapes | Fit that to the grid, and say which pixels its strokes cover. |
| route, brush | Draw those pixels quickly, by following only the lines and arcs that can show. |
| grid, runs | Keep the 2,048 by 2,048 pixels as runs along each row. |
| cut, outline | Trace one cut around them. |
| gaps | Look for a gap that's too narrow for scissors. |
| moments | Sum the area and balance moments, with a run of pixels in each lane of a vector. |
| eyes | Take the punched eyes out of the pixels. |
| hole, creature | Find a spot for the hole, or grow the creature again. |
| materials | Weigh cardboard and sticks, with no rounding. |
| mobile | Balance each stick, from the lowest up, trying layouts until its knots have room. |
| design | Keep a mobile's creatures and sticks together, ready to print. |
| guide, strips, templates, frame | Draw each kind of page, and the header and footer that they share. |
| printout, pdf, numerals | Put the pages in order, and stream them to the file. |

The unit tests compare the fast code with the slow methods in src/plain.tests. The scripts in test/ run
the built program, and those named printed_* measure its pages with test/measure/. test/vector_sums.py
checks that the sums compile to vector instructions, and slow/largest.sh grows the largest mobile.

On one core of a shared Xeon, a mobile of twelve takes 4.5 to 7 ms and 1.2 MB. The largest, of 100,000
creatures, takes 19 s and 1.4 GB. Punching the eyes takes about 7% longer.
