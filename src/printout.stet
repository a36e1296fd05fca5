// Puts a mobile's pages in order: the guide, then the strips, and then the templates.
import ./design { Design }
import ./frame
import ./guide
import ./pdf { Paper }
import ./strips
import ./templates

// Passes the PDF to `add` in pieces.
pub fn write<E>(design: Design, paper: Paper, add: fn([u8]) fails E) {
  sheets = strips.sheets(design.sticks)
  first_sheet = guide.page_count(design)
  first_template = first_sheet + sheets.size
  page_count = first_template + templates.page_count(design)
  pdf.write(paper, page_count, number => {
    var page = if number < first_sheet {
      guide.draw_page(design, number)
    } else if number < first_template {
      strips.draw_page(design, sheets[number - first_sheet])
    } else {
      templates.draw_page(design, number - first_template)
    }

    // The footer is added here so that no kind of page can miss it.
    frame.draw_footer(edit page, design.seed, number, page_count)
    page
  }, add)
}
