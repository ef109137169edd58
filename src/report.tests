import ./drawer { Drawer }
import ./fit { Pose }
import ./grid { Rect, Shape, Square }
import ./samples { Sample, drawer_of, drawn, erased, pair_of_hooks, punch_and_chisel, small }
import ./sizes { Sizes }

test "each mix-up has a picture of the fit" {
  tools = [drawn("## ##", 3, 4), drawn("####", 10, 8)]
  expect text(Layout.new(drawer_of(Sizes { ..small, clearance: 0 }, tools))) == """
    0 thin spots, 0 tools without a notch, 2 mix-ups.
    {legend}

    A fits in the pocket for B, as it lies, using the notch.
    Likeness 100%. The drawer can look full: B goes in the pocket for A.
          # #
          # #
        . . . .

    B fits in the pocket for A, turned right, using the notch.
    Likeness 100%. The drawer can look full: A goes in the pocket for B.
        # o
        # o
        # .
        # .

    """
}

// The squares that a picture of this area draws with one of these symbols.
fn squares_with(symbols: Str, rows: [Text], area: Rect) -> List<Square> {
  var found = List<Square>()
  for y, row in rows {
    for column, symbol in row.bytes {
      if symbols.bytes.has(symbol) {
        found.push(Square { x: area.left + (column - 4) / 2, y: area.top + y })
      }
    }
  }

  found
}

// Each sentence with the lines below it. A cut that's in pieces has blank lines inside its picture.
fn entries_in(written: Str) -> List<List<Text>> {
  var entries = List<List<Text>>()
  for line in written.lines() {
    is_below =
      [" ", "Likeness ", "Accepted: ", "Changed since "].any(start => line.starts_with(start))
    if not (line.is_empty() or is_below or line == legend) { entries.push([]) }
    entries[entries.size - 1].push(line)
  }

  entries
}

fn expect_to_read_back(laid_out: Layout) {
  (written, found) = (text(laid_out), problems.list(laid_out))
  entries = entries_in(written)
  expect entries.size == 1 + found.size and written.starts_with(problems.summary(found))
  for index, problem in found {
    lines = entries[1 + index]
    expect lines[0] == problem.describe(laid_out)
    :mix_up(mix_up) = problem else continue
    cut = laid_out.cuts[mix_up.host]
    expect lines[1] == problems.danger(mix_up, laid_out)
    decision = problems.decision(mix_up)
    expect decision is none or lines[2] == decision
    (rows, area) = (lines[if decision is none { 2 } else { 3 }..], cut.opening.bounds)
    fitted = laid_out.fitted_tool(mix_up)
    expect squares_with("#", rows, area) == fitted.squares()
    expect squares_with(".", rows, area)
      == cut.pocket.squares().filter(at => not fitted.has(at.x, at.y))
    expect squares_with("#.o", rows, area) == cut.opening.squares()
  }
}

test "the report has every problem, and each picture reads back as the fit" (sample: Sample) {
  expect_to_read_back(Layout.new(sample.drawer()))
}

test "the report shows a fit in each of the eight poses" {
  expect_to_read_back(Layout.new(pair_of_hooks(each(Pose.all))))
}

fn sentences(made: Drawer) -> List<Text> {
  entries_in(text(Layout.new(made))).map(lines => lines[0])
}

test "a stray square is reported, and once it's erased, so is the mix-up that it hid" {
  var made = punch_and_chisel()
  expect sentences(made) == [
    "0 thin spots, 0 tools without a notch, 0 mix-ups, 1 tool in pieces.",
    "Punch is drawn in 2 pieces, so a mix-up may be missed.",
  ]
  made.put(0, "Punch", erased(made.tools[0].silhouette, Rect.at(8, 18, 1, 1)))
  expect sentences(made) == [
    "0 thin spots, 0 tools without a notch, 1 mix-up.",
    "Punch fits in the pocket for Chisel, as it lies.",
  ]
}

test "a scriber whose squares touch only at their corners is in one piece" {
  scriber = Shape.select(Rect.at(10, 8, 12, 12), (x, y) => x - y == 2)
  expect sentences(drawer_of(Sizes { ..sizes.usual, width: 40, depth: 30 }, [scriber]))
    == ["0 thin spots, 0 tools without a notch, 0 mix-ups."]
}

test "an accepted mix-up keeps its picture, and has her reason, as does one that has changed" {
  var made = samples.three_accepted()
  made.put(0, "Punch", samples.bar(11, 8))
  laid_out = Layout.new(made)
  expect_to_read_back(laid_out)
  entries = entries_in(text(laid_out))
  expect entries[0][0] == "0 thin spots, 0 tools without a notch, 8 mix-ups (2 accepted)."
  expect entries[6][..3] == [
    "Punch fits in the pocket for File, as it lies.",
    "Likeness 68%. It leaves a pocket empty.",
    "Changed since it was accepted: File has a red handle",
  ]
  expect entries[7][..3] == [
    "Chisel fits in the pocket for File, as it lies.",
    "Likeness 84%. It leaves a pocket empty.",
    "Accepted: File has a red handle",
  ]
}
