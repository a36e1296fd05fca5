# Reviews

## 2027-01-07, after `--eye-punch`

No bug found.

### For the owner to decide
1. **From 13 creatures up, the top stick's knot often has no room to slide.** NOTES.md excuses this,
   but the guide still says to slide that knot if the stick tilts, and the room to turn only holds
   for level sticks. With `--seed 13 -n 13`, stick 1 hangs by its 67 mm mark, and stick 2 hangs from
   the same mark. Of mobiles 1 to 200 with 13 creatures, 190 have such knots under 5 mm apart, and 35
   have them on one mark. With 30 creatures, 148 have them on one mark. No dozen has either.
2. **An eye may be hard to punch.** With `--seed 433 --eye-punch 6`, an eye of creature 3 is centered
   12.3 mm from the nearest edge, which a short punch may not reach. About one creature in 24 has an
   eye over 10 mm in. At the other extreme, `--seed 669 --eye-punch 6` leaves 1.02 mm of cardboard
   beside creature 11's eye, so a small slip would break through. With that punch, about one creature
   in 23 has under 1.5 mm. The rim is NOTES.md's open question.
3. **A spot can look like a second hole for the thread.** With a punch, the templates say "Pierce
   crossed circles". With `--seed 3592 --eye-punch 3`, creature 9's balance cross is near the middle
   of one of its spots, so it has two. The true one is smaller and darker, and the same line says that
   a gray cross is a balance point. But a creature that's hung by the wrong one won't stay upright.
   This happened to 9 of 60,000 creatures.
4. **A creature loses its number when it's cut out,** since the label is outside the outline. The
   sticks' marks go by number, and a dozen has five pairs of the same kind. Only the guide's small
   pictures then tell them apart.

### Tried, with nothing wrong
- **Creatures.** A checker of my own measured 60,000 printed ones, with no punch and with 3 and 6 mm. No
  hole was over 0.52 pixels off or had under 4 mm of rim, and no gap that shuts off 10 mm² had a mouth
  under 1.1 mm. The one-piece check allows a joint of any width, but apart from the eyes' rims, the
  thinnest was 2.9 mm.
- **Sticks.** 9.6 million creatures were grown, and hung in 24 million mobiles of 1 to 16, mostly with
  extreme materials. None panicked, left number order or took more sticks than NOTES.md says.
- **Pages.** test/printed.py's checks passed on 607 mobiles with random options, and so did the 23
  given cases. I looked at the drawings through a renderer of my own. No PDF viewer has opened them.
- **The punch.** Names never changed, and the shares regrown are near README.md's. Without it, 1,000
  mobiles with random options are byte for byte those of the version before.
- **The largest mobile,** with the largest seed and punch and the shortest sticks, took 22 s and
  1.4 GB. Every offset and stream length in its 7.4 GB is right.
- **Saving.** Links, folders, pipes, odd and long names, closed output, a file size limit, a kill
  while writing, and six runs saving one file at once.

## 2027-01-07, a second look

No bug found. The four points above still stand.

### For the owner to decide
1. **Nothing says to print on one side only.** A dozen has four pages, and the templates are pages 3
   and 4, as with `--seed 2027`. A printer that's set to use both sides puts them on one sheet, so six
   creatures would be glued face down. The guide and README.md only ask for actual size, and the PDF
   doesn't ask the printer for one side.
2. **Only the guide gives the mobile's number and materials,** so the strips of two prints are easy
   to mix up. `--seed 189` has the very same words on its strips with and without `--ten-sticks 30`,
   but its ticks are up to 3 mm apart. Of mobiles 1 to 200, 188 have the same words and other ticks.
3. **"A dozen takes seven sticks at most" isn't certain.** With `--stick-length 190 --ten-sticks 0`, a
   dozen that I put together from the creatures of different mobiles took eight. Its first four reach
   50, 51, 51 and 52 mm from their holes and weigh nearly the same, so each got a stick of its own. I
   searched 190 million numbers for such a dozen and found none, so I don't count it as a bug. The
   guide would still ask for the right number of sticks.

### Tried, with nothing wrong
- **Fast against plain.** 300,000 sketches got the same pixels and cut as by src/plain.tests. The
  198,000 that were kept also had the same outlines and holes. Each stayed inside its box, and no
  drawn eye, smile or spot crossed its outline.
- **Other processors.** The AVX-512, AVX2 and SSE copies of the code gave the same PDFs, byte for byte,
  for 100,000 creatures, with no punch and with each size. So did a release, for 60,000 of them.
- **A failing system.** In 1,076 runs, a call of the real system was made to fail, with ten kinds of
  error. Each left the old file or the whole new one, and none exited with 0 without saving. Read-only
  and write-only files and folders, and hard links, behaved too.
- **New mobiles.** No outline came twice in 3,000 mobiles with neighboring numbers, and 2,000 fresh
  numbers were all different. About one dozen in 12 uses a name twice, with different numbers.
- **Options.** Odd spellings, repeats, options before FILE and numbers that overflow.
- **Reading the pages.** I read the guide, strips and templates through a renderer of my own, this
  time with letters at Helvetica's widths. There's still no PDF viewer here to open them.
