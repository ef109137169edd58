// The screen that lists the problems, and shows each one in the drawer.
import extra/term_ui as ui
import extra/tui { Run }
import ./app { App }
import ./grid { Rect }
import ./layout { Layout }
import ./picture { Picture }
import ./problems { Problem }
import ./title_bar
import ./widgets

const list_rows = 4

pub fn show(edit state: App, chosen: Size) {
  // This comes first, so that the title agrees with the list.
  laid_out = state.wait_for_layout()
  title_bar.show(state)
  if ui.is_pressed(:escape) or ui.is_pressed(:char('p')) { state.mode = :arranging }
  found = problems.list(laid_out.value)
  problem = found[chosen]
  if widgets.pressed_move() is some((dx, dy)) {
    state.mode = :reviewing((chosen + dx + dy).floor_mod(found.size))
  }

  if ui.is_pressed(:enter) { state.go_to_tool(tool_at_fault(problem)) }
  if ui.is_pressed(:char('z')) { state.camera.next_zoom() }
  if ui.is_pressed(:char('a')) { state.accept_or_withdraw(chosen) }
  if ui.is_pressed(:char('A')) { state.accept_the_rest(chosen) }

  widgets.sheet_with_panel(
    edit state.camera,
    laid_out.drawer.sheet(),
    areas_to_show(problem, laid_out.value).map(area => area.grown(3)),
    (edit picture) => paint(edit picture, problem, laid_out),
    "Problem {chosen + 1} of {found.size}",
    () => explain(problem, laid_out.value),
  )
  _ = ui.list(
    "problems",
    found.size,
    chosen,
    takes_focus: false,
    height: :fixed(list_rows),
    row => {
      mark = if found[row].is_accepted() { "Accepted: " } else { "" }
      ui.label("{mark}{found[row].describe(laid_out.value)}")
    },
  )
  widgets.key_hints(
    "Up/Down choose, Enter go to the pocket, {decision_hints(problem)}z zoom, Esc back"
  )
}

// The paragraphs about a problem. Only a mix-up has more than the first.
type Paragraph = sentence | round | reason

fn explain(problem: Problem, laid_out: Layout) {
  var words = Map<Paragraph, Run>()
  words[:sentence] = Run { text: problem.describe(laid_out), style: widgets.heading }
  if problem is :mix_up(mix_up) {
    words[:round] = Run { text: problems.danger(mix_up, laid_out) }
    if problems.decision(mix_up) is some(text) { words[:reason] = Run { text } }
  }

  ui.with_size((columns, rows) => {
    heights = share_rows(words, columns, rows)
    for paragraph, run in words {
      ui.column(height: :at_most(heights[paragraph]), () => ui.styled_text([run]))
    }

    if heights.values().sum() < rows {
      ui.column(height: :fill, () => {
        ui.separator()
        ui.text(advice(problem))
      })
    }
  })
}

// This is enough to say that the drawer can look full, or that a mix-up has changed.
const least_rows = 3

// Gives each paragraph the rows that it wants, and then cuts them short in turn until they fit.
fn share_rows(words: Map<Paragraph, Run>, columns: Size, rows: Size) -> Map<Paragraph, Size> {
  var heights = Map<Paragraph, Size>()
  for paragraph, run in words { heights[paragraph] = tui.wrap([run], columns).size }
  for paragraph in [Paragraph.round, :reason, :sentence] {
    wanted = heights.get(paragraph) else continue
    room = rows - (heights.values().sum() - wanted)
    heights[paragraph] = min(wanted, max(room, least_rows))
  }

  heights
}

fn decision_hints(problem: Problem) -> Str {
  :mix_up(mix_up) = problem else return ""
  if mix_up.is_accepted() { return "a withdraw, " }
  if mix_up.can_look_full() { "a accept, " } else { "a accept, A the rest, " }
}

// The tool whose pocket has the problem.
fn tool_at_fault(problem: Problem) -> Size {
  match problem {
    :in_pieces(broken) => broken.tool
    :thin(spot) => spot.tool
    :no_notch(tool) => tool
    :mix_up(mix_up) => mix_up.host
  }
}

// The cut, the problem in it, and one square of that, since the first two may not fit on the
// screen.
fn areas_to_show(problem: Problem, laid_out: Layout) -> List<Rect> {
  opening = laid_out.cuts[tool_at_fault(problem)].opening
  subject = match problem {
    :in_pieces(broken) => broken.smallest
    :thin(spot) => spot.marked.squares()
    :no_notch(_) => opening.squares()
    :mix_up(mix_up) => laid_out.fitted_tool(mix_up).squares()
  }

  squares = subject.filter(at => laid_out.drawer.sheet().has(at.x, at.y))
  whole = Rect.around(squares) else return [opening.bounds]
  middle = squares[squares.size / 2]
  [opening.bounds, whole, Rect.at(middle.x, middle.y, 1, 1)]
}

// For a mix-up, the drawer is shown empty but for the tool that's in the wrong pocket.
fn paint(edit picture: Picture, problem: Problem, laid_out: Frozen<Layout>) {
  :mix_up(mix_up) = problem else return widgets.paint_drawer(
    edit picture,
    laid_out.drawer,
    laid_out,
    tool_at_fault(problem),
  )

  widgets.paint_cuts(edit picture, laid_out.value, mix_up.host)
  picture.paint(laid_out.fitted_tool(mix_up), :fitted_tool)
}

fn advice(problem: Problem) -> Str {
  match problem {
    :in_pieces(_) => "Its smallest piece is in view. Erase it, or join it to the rest."
    :thin(spot) if spot.cause is :sliver => "It's marked with !. Fill in that gap in the drawing."
    :thin(_) => "It's marked with !. Move or turn the tool."
    :no_notch(_) => "Leave more room beside this tool, or choose a smaller notch."
    :mix_up(_) =>
      "It's shown lying there. Try less clearance, or keep one of them in another drawer."
  }
}
