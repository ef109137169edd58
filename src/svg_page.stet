// What the template and the trial page share. Each is an SVG picture at true size, whose unit is a
// millimeter.
import markup
import unicode
import ./grid { Rect, Shape }
import ./layout { Cut }
import ./outline

// `area` is the part of the picture that the page covers. The groups are drawn in order.
pub fn document(area: Rect, groups: [Html]) -> Text {
  lines: List<Html> = groups.map(group => "{group}\n")
  page: Html = """
    <svg xmlns="http://www.w3.org/2000/svg" width="{area.width()}mm" height="{area.height()}mm"
      viewBox="{area.left} {area.top} {area.width()} {area.height()}" font-family="sans-serif">
    {lines}</svg>

    """
  page.xml()
}

pub fn thin_spots(paths: [Html]) -> Html { "<g id=\"thin-spots\" fill=\"orange\">{paths}</g>" }

pub fn cuts(lines: Html) -> Html {
  "<g id=\"cuts\" fill=\"none\" stroke=\"red\" stroke-width=\"0.3\">{lines}</g>"
}

// `origin` is where the grid's corner at 0, 0 falls in the picture.
pub fn path(shape: Shape, square_mm: Int, origin: (F64, F64) = (0.0, 0.0)) -> Html {
  steps = outline.loops(shape).map(corners => {
    points = corners.map(corner => {
      "{origin.0 + F64(corner.x * square_mm)},{origin.1 + F64(corner.y * square_mm)}"
    })

    "M{points.join(" ")}Z"
  })

  "<path d=\"{steps.join("")}\"/>"
}

pub const caption_letters = 4
pub const line_height = 6

// Its first two lines are on every page, and any more follow them.
pub fn caption(first: Html, second: Html, more: [Html] = []) -> Html {
  "<g id=\"caption\" font-size=\"{caption_letters}\">\n{first}\n{second}{more}\n</g>"
}

// What follows a tool's name.
pub fn notch_warning(cut: Cut) -> Str {
  if cut.notch is none { " (no notch)" } else { "" }
}

// The viewer chooses the font, so the width of words is an estimate. There are three, because a
// wrong one does different harm in each place.

// The width in letters 1 mm tall, where a letter is about 0.6 times as wide as it's tall, and a
// wide one such as 工 is twice that. It's for a label, which may overhang its tool a little, and
// for the counts, which have only ordinary letters.
pub fn likely_width(words: Str) -> F64 { 0.6 * F64(unicode.display_width(words)) }

// The width in a caption if every letter is as wide as it's tall, as W and 工 are. It's for a page
// that grows to hold a name, and must never cut that short.
pub fn greatest_width(line: Str) -> Int { line.char_count() * caption_letters }

// How many columns of a caption fit in this width, with the same allowance for each. It's for a
// page that can't grow, where the name is shortened instead. That goes by a terminal's columns, so
// a wide letter counts twice, and gets more room than it needs.
pub fn columns_in(width: Int) -> Int { width / caption_letters }
