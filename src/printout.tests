// What the pages tell the person who makes the mobile. These tests read the PDF that the real main
// saves, so they also see that each option reaches the pages.
import server/scenarios
import ./eyes
import ./main { pdf_for, with_tool }
import ./materials { Materials }

// Returns the lines of text on each page.
fn pages_of(file: Str) -> List<List<Text>> {
  var pages = List<List<Text>>()
  for line in file.lines() {
    if line == "stream" { pages.push([]) }
    if line.cut_text(" Tm (") is (_, some(words)) {
      pages[pages.size - 1].push(words.trim_suffix(") Tj ET"))
    }
  }

  pages
}

test "a dozen's two pages of templates don't come out back to back" with scenarios {
  with_tool(() => {
    file = pdf_for("--seed 2027 --paper letter")
    pages = pages_of(file)
    expect pages.size == 4
    expect pages[0].any(line => line.contains("on one side only"))
    expect file.contains("/Duplex /Simplex")
  })
}

// Any mobile that someone could ask for, with up to several pages of each kind.
data Order {
  seed: u64,
  creatures: Int where 1 <= it <= 20,
  paper: pdf.Paper,
  stock: Materials,
  punch: eyes.Punch?,
}

fn Order.options(self) -> Text {
  var options = "--seed {@seed} -n {@creatures} --paper {@paper.name}"
  options.add(" --stick-length {@stock.stick_length} --card-weight {@stock.card_weight}")
  if @stock.ten_sticks is some(grams) { options.add(" --ten-sticks {grams}") }
  if @punch is some(mm) { options.add(" --eye-punch {mm}") }
  options
}

// Returns the guide's step that has these words, from each of its pages.
fn steps_with(words: Str, file: Str) -> List<Text> {
  guides = pages_of(file).filter(page => page[0].starts_with("Creature mobile"))
  expect not guides.is_empty()
  guides.map(page => {
    var steps: List<Text> = [""]
    for line in page {
      if line.starts_with(" ") {
        steps[steps.size - 1].add(" {line.trim()}")
      } else {
        steps.push(line)
      }
    }

    steps.first_where(step => step.contains(words)) else panic("no step says '{words}'")
  })
}

test "the guide and the PDF both ask for all that a printer has to do" (order: Order)
    with scenarios {
  with_tool(() => {
    file = pdf_for(order.options())
    catalog = file.lines()[2]
    for (advice, preference, since) in [
      ("at actual size", "/PrintScaling /None", "%PDF-1.6"),
      ("on one side only", "/Duplex /Simplex", "%PDF-1.7"),
    ] {
      expect steps_with("Print every page", file).all(step => step.contains(advice))
      expect catalog.cut_text("/ViewerPreferences <<") is (_, some(rest))
        and rest.contains(preference)
      expect file.lines()[0] >= since
    }
  })
}

test "two creatures of one kind can be told apart once they're cut out" with scenarios {
  with_tool(() => {
    guide_page = pages_of(pdf_for("--seed 2027"))[0]
    expect guide_page.any(line => line.contains("write each creature's number on its back"))
  })
}

test "whenever the guide says to cut creatures out, that step has them numbered" (order: Order)
    with scenarios {
  with_tool(() => {
    for step in steps_with("the creatures out", pdf_for(order.options())) {
      expect step.contains("write each creature's number on its back")
    }
  })
}

test "the strips of two prints, with other ticks, have other words" with scenarios {
  with_tool(() => {
    usual = pages_of(pdf_for("--seed 189"))
    heavy = pages_of(pdf_for("--seed 189 --ten-sticks 30"))
    expect usual[1] != heavy[1]
    for pages in [usual, heavy] { expect pages[1].has("Mobile 189, page 2 of 4") }
  })
}

test "every page gives its mobile's number and its own place" (order: Order) with scenarios {
  with_tool(() => {
    pages = pages_of(pdf_for(order.options()))
    for at, page in pages {
      expect page.filter(line => line.starts_with("Mobile "))
        == ["Mobile {order.seed}, page {at + 1} of {pages.size}"]
    }
  })
}

test "every page with a stick on it gives the materials that its marks are for" (order: Order)
    with scenarios {
  Materials { stick_length, ten_sticks, card_weight } = order.stock
  grams = ten_sticks.map(given => F64(given)) else F64(stick_length) / 20.0
  with_tool(() => {
    pages = pages_of(pdf_for(order.options()))
    plans = pages.filter(page => page.any(line => line.starts_with("Stick ")))
    expect plans.size >= 2
    for page in plans {
      words = page.join("\n")
      expect words.contains(" of {stick_length} mm") and words.contains(" weigh {grams} g")
      expect words.contains(" {card_weight} g per square meter")
      expect words.count(" mm punch") == Int(order.punch is not none)
      if order.punch is some(mm) { expect words.contains(" {mm} mm punch") }
    }
  })
}

test "a stick whose red knot shares its mark can still be leveled" with scenarios {
  with_tool(() => {
    guide_page = pages_of(pdf_for("--seed 13 -n 13"))[0]
    expect guide_page.has("Hang it by the 67 mm mark")
    expect guide_page.any(line => line.starts_with("67 mm: stick 2,"))
    expect guide_page.any(line => line.contains("tape a scrap of cardboard"))
  })
}

// Even a knot with 5 mm of room may have to go further, so this holds for every mobile.
test "whenever the guide says to slide a knot, it has a cure that needs no room" (order: Order)
    with scenarios {
  with_tool(() => {
    for step in steps_with("slide", pdf_for(order.options())) {
      expect step.contains("another knot is in the way")
      expect step.contains("tape a scrap of cardboard to the stick's high end")
    }
  })
}
