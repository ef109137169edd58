// The top of every screen, with the drawer's size and the counts of its problems.
import extra/term_ui as ui
import extra/tui { Style }
import ./app { App }
import ./layout { Layout }
import ./problems
import ./widgets

const gap = 2

pub fn show(state: App) {
  chosen = state.drawer.sizes
  (counts, style) = verdict(state.layout_if_ready)
  ui.with_size(height: :fit, (columns, _) => {
    // The size gives way if there's no room for all of the counts, and then they wrap.
    if counts.size + gap >= columns {
      return ui.text(wrapped_counts(counts, columns), style: style)
    }

    ui.row(gap: gap, () => {
      size = "Drawer {chosen.in_mm(:width)} x {chosen.in_mm(:depth)} mm"
      ui.label(size, style: widgets.heading, width: :fill)
      ui.label(counts, style: style)
    })
  })
}

fn verdict(layout_if_ready: Frozen<Layout>?) -> (Text, Style) {
  laid_out = layout_if_ready else return ("Checking...", Style { color: :yellow })
  found = problems.list(laid_out.value)
  is_clear = found.all(problem => problem.is_accepted())
  (problems.summary(found), if is_clear { widgets.good } else { widgets.bad })
}

// The last count goes to a second row in one piece.
fn wrapped_counts(counts: Str, columns: Int) -> Text {
  (others, some(last)) = counts.cut_last(',') else return counts
  if counts.size <= columns { counts } else { "{others},\n{last.trim()}" }
}
