// What the pages tell the person who makes the mobile. These tests read the PDF that the real main
// saves, so they also see that each option reaches the pages.
import server/scenarios
import ./eyes { Punch }
import ./main { pdf_for, with_tool }
import ./materials { Materials }

// Any mobile that someone could ask for, with up to several pages of each kind.
data Order {
  seed: u64,
  creatures: Int where 1 <= it <= 20 = 12,
  paper: Paper = :a4,
  stock: Materials = Materials {},
  punch: Punch? = none,
}

fn Order.options(self) -> Text {
  var options = "--seed {@seed} -n {@creatures} --paper {@paper.name}"
  options.add(" --stick-length {@stock.stick_length} --card-weight {@stock.card_weight}")
  if @stock.ten_sticks is some(grams) { options.add(" --ten-sticks {grams}") }
  if @punch is some(mm) { options.add(" --eye-punch {mm}") }
  options
}

// A page's lines of text.
type Lines = List<Text>

fn pages_of(file: Str) -> List<Lines> {
  var pages = List<Lines>()
  for line in file.lines() {
    if line == "stream" { pages.push([]) }
    if line.cut_text(" Tm (") is (_, some(words)) {
      pages[pages.size - 1].push(words.trim_suffix(") Tj ET"))
    }
  }

  pages
}

// Returns the guide's step that has these words, from each of its pages.
fn steps_with(words: Str, pages: [Lines]) -> List<Text> {
  guides = pages.filter(page => page[0].starts_with("Creature mobile"))
  expect not guides.is_empty()
  guides.map(page => {
    var steps: List<Text> = [""]
    for line in page {
      if line.starts_with(" ") {
        steps[steps.size - 1].add(" {line.trim()}")
      } else {
        steps.push(line)
      }
    }

    steps.first_where(step => step.contains(words)) else panic("no step says '{words}'")
  })
}

// The guide and the PDF both ask for all that a printer has to do.
fn expect_printer_settings(file: Str, pages: [Lines]) {
  catalog = file.lines()[2]
  for (advice, preference, since) in [
    ("at actual size", "/PrintScaling /None", "%PDF-1.6"),
    ("on one side only", "/Duplex /Simplex", "%PDF-1.7"),
  ] {
    expect steps_with("Print every page", pages).all(step => step.contains(advice))
    expect catalog.cut_text("/ViewerPreferences <<") is (_, some(rest))
      and rest.contains(preference)
    expect file.lines()[0] >= since
  }
}

// Whenever the guide says to cut creatures out, that step has them numbered.
fn expect_numbered_backs(pages: [Lines]) {
  for step in steps_with("the creatures out", pages) {
    expect step.contains("write each creature's number on its back")
  }
}

// Every page gives its mobile's number and its own place.
fn expect_footers(seed: u64, pages: [Lines]) {
  for at, page in pages {
    expect page.filter(line => line.starts_with("Mobile "))
      == ["Mobile {seed}, page {at + 1} of {pages.size}"]
  }
}

// Every page with a stick on it gives the materials that its marks are for.
fn expect_materials(order: Order, pages: [Lines]) {
  Materials { stick_length, ten_sticks, card_weight } = order.stock
  grams = ten_sticks.map(given => F64(given)) else F64(stick_length) / 20.0
  plans = pages.filter(page => page.any(line => line.starts_with("Stick ")))
  expect plans.size >= 2
  for page in plans {
    words = page.join("\n")
    expect words.contains(" of {stick_length} mm") and words.contains(" weigh {grams} g")
    expect words.contains(" {card_weight} g per square meter")
    expect words.count(" mm punch") == Int(order.punch is not none)
    if order.punch is some(mm) { expect words.contains(" {mm} mm punch") }
  }
}

// Whenever the guide says to slide a knot, it has a cure that needs no room. Even a knot with 5 mm
// of room may have to go further, so this holds for every mobile.
fn expect_cure_for_tilt(pages: [Lines]) {
  for step in steps_with("slide", pages) {
    expect step.contains("another knot is in the way")
    expect step.contains("tape a scrap of cardboard to the stick's high end")
  }
}

// Runs the command, checks all that every mobile's pages have to say, and returns them.
fn checked_pages(order: Order) -> List<Lines> {
  file = pdf_for(order.options())
  pages = pages_of(file)
  expect_printer_settings(file, pages)
  expect_numbered_backs(pages)
  expect_footers(order.seed, pages)
  expect_materials(order, pages)
  expect_cure_for_tilt(pages)
  pages
}

test "any mobile's pages say all that they have to" (order: Order) with scenarios {
  with_tool(() => { _ = checked_pages(order) })
}

// The pages of each mobile below once misled its maker.

test "a dozen's two pages of templates don't come out back to back" with scenarios {
  with_tool(() => expect checked_pages(Order { seed: 2027, paper: :letter }).size == 4)
}

test "two creatures of one kind can be told apart once they're cut out" with scenarios {
  with_tool(() => { _ = checked_pages(Order { seed: 2027 }) })
}

test "the strips of two prints, with other ticks, have other words" with scenarios {
  with_tool(() => {
    usual = checked_pages(Order { seed: 189 })
    heavy = checked_pages(Order { seed: 189, stock: Materials { ten_sticks: 30 } })
    expect usual.size == 4 and heavy.size == 4
    expect usual[1] != heavy[1]
  })
}

test "a stick whose red knot shares its mark can still be leveled" with scenarios {
  with_tool(() => {
    guide_page = checked_pages(Order { seed: 13, creatures: 13 })[0]
    expect guide_page.has("Hang it by the 67 mm mark")
    expect guide_page.any(line => line.starts_with("67 mm: stick 2,"))
  })
}
