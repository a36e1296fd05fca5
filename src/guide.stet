// The pages that say how to put a mobile together, with a picture of each stick and its marks.
import vectors { vec2 }
import ./creature { Creature }
import ./design { Design }
import ./eyes { Punch }
import ./frame { margin }
import ./mobile { Stick }
import ./pdf { Page }
import ./sketch { Point }
import ./templates

const sticks_per_page = 5
const max_scale = 0.28  // At this scale, five of the longest threads end above the footer.
const picture_top = 76.0
const line_height = 4.4

// The widest note is like "288 mm: 100000. Scrimbington, thread 135 mm". The picture has the rest
// of the width.
const notes_width = 70.0
const notes_left = margin + frame.width - notes_width
const picture_width = notes_left - margin - 4.0

// Returns the lines above the picture: what's needed, and then the numbered steps.
fn instructions(design: Design) -> List<Text> {
  Design { stock, punch, .. } = design
  sticks = design.sticks.size.with_noun("stick", "sticks")
  grams = stock.ten_sticks_grams()
  tools = if punch is none { "a needle" } else { "a hole punch, a needle" }
  var lines: List<Text> = [
    "You need {sticks} of {stock.stick_length} mm, cardboard, thread, glue, tape, scissors, {tools}, a pen and a ruler.",
    "It's planned for ten uncut sticks that weigh {grams} g, and cardboard of {stock.card_weight} g per square meter, template included.",
  ]

  for number, step in steps(punch) {
    for row, line in step.lines() {
      lines.push(if row == 0 { "{number + 1}. {line}" } else { "    {line}" })
    }
  }

  lines
}

fn steps(punch: Punch?) -> List<Text> {
  [
    """
      Print every page at actual size, on one side only. Glue the templates to flat cardboard without folds.
      Cut the creatures out, and write each creature's number on its back as you go. Don't color over it.
      """,
    "{how_to_punch(punch)} Color both sides however you like.",
    "Lay each stick on its strip, copy the marks and cut it. Every mark is measured from the left end of its stick.",
    "Tie things on, from the lowest stick up. A thread's length is from hole or stick to stick, so cut it longer.",
    """
      The marks allow for the sticks' weight. If a stick still tilts, slide its red knot.
      If another knot is in the way, tape a scrap of cardboard to the stick's high end. Then fix the knots with glue.
      """,
  ]
}

fn how_to_punch(punch: Punch?) -> Text {
  mm = punch else return "Punch each red circle."
  """
    Punch out every eye, which is a dashed circle, with a {mm} mm punch. The balance is worked out with the eyes gone.
    Pierce each small circle that has a cross through it, for the thread.
    """
}

pub fn page_count(design: Design) -> Size { design.sticks.size.ceil_div(sticks_per_page) }

pub fn draw_page(design: Design, number: Size) -> Page {
  var page = Page.new()

  // allow(slow-guard): checking that a few short lines are ASCII costs nothing.
  page.write(vec2(margin, 20.0), :title, "Creature mobile {design.seed}")
  for row, line in instructions(design) {
    page.write(vec2(margin, 27.0 + F64(row) * line_height), :plain, line)
  }

  first = number * sticks_per_page
  shown = design.sticks[first..].first_items(sticks_per_page)
  (left, right) = spread(design.creatures, shown)
  scale = min(max_scale, picture_width / F64(right - left))
  var tie = vec2(margin + (picture_width - F64(left + right) * scale) / 2.0, picture_top)
  page.pen(:gray, 0.2)
  page.line(tie - vec2(0.0, 7.0), tie)

  for slot, stick in shown {
    for row, note in notes(design, first + slot) {
      page.write(
        vec2(notes_left, tie.y + F64(row) * line_height),
        if row == 0 { :heading } else { :plain },
        note,
      )
    }

    if draw_stick(edit page, design.creatures, stick, tie, scale) is some(next_tie) {
      tie = next_tie
    }
  }

  page
}

// Returns the left and right limits of these sticks and their creatures, from the first stick's
// tie.
fn spread(creatures: [Creature], sticks: [Stick]) -> (Int, Int) {
  var left = 0, right = 0, tie = 0
  for stick in sticks {
    start = tie - stick.tie
    (left, right) = (min(left, start), max(right, start + stick.length))
    for load in stick.loads {
      knot = start + load.at
      match load.hanging {
        :creature(index) => {
          reach = creatures[index].reach
          (left, right) = (min(left, knot - reach), max(right, knot + reach))
        }
        :next_stick => tie = knot
      }
    }
  }

  (left, right)
}

fn notes(design: Design, level: Size) -> List<Text> {
  stick = design.sticks[level]
  var lines: List<Text> = [
    "Stick {level + 1}: {stick.length} mm long",
    "Hang it by the {stick.tie} mm mark",
  ]
  for load in stick.loads {
    lines.push("{load.at} mm: {design.load_label(load.hanging, level)}, thread {load.drop} mm")
  }

  lines
}

// Returns where the next stick is tied, if there is one.
fn draw_stick(
  edit page: Page,
  creatures: [Creature],
  stick: Stick,
  tie: Point,
  scale: F64,
) -> Point? {
  left_end = tie - vec2(F64(stick.tie) * scale, 0.0)
  page.pen(:wood, 0.9)
  page.line(left_end, left_end + vec2(F64(stick.length) * scale, 0.0))
  page.pen(:red, 0.8)
  page.circle(tie, 0.4)

  var next_tie: Point? = none
  for load in stick.loads {
    knot = left_end + vec2(F64(load.at) * scale, 0.0)
    var end = knot + vec2(0.0, F64(load.drop) * scale)
    match load.hanging {
      :creature(index) => page.within(
        end,
        scale,
        (edit small) => templates.draw_hanging(edit small, creatures[index]),
      )
      :next_stick => {
        end.y = max(end.y, tie.y + F64(stick.loads.size + 3) * line_height)  // The notes need room.
        next_tie = end
      }
    }

    page.pen(:gray, 0.2)
    page.line(knot, end)
  }

  next_tie
}
