// When the layout is worked out, and who waits for it.
//
// That can take a second, so a change to the drawer only drops the old layout. After each pass of
// the view, main calls `lay_out_between_keys`, which works out the new one unless a key comes
// first. Until then, the title says "Checking...", and the screens do without `layout_if_ready`.
//
// Only these call `wait_for_layout`, since they have nothing to show or write without it:
// - the problems screen, with `p` that opens it, and `a` and `A` that act on its list
// - `t` and `T`, in main
//
// Starting and quitting have no keys to give way to, so `App.new` and main's `finish` work it out
// directly.
part of app

// `had_layout` is whether there was one when this pass of the view began.
pub fn App.lay_out_between_keys(edit self, had_layout: Bool) {
  if @layout_if_ready is not none { return }

  // If this pass changed the drawer, start at once, so that a single key is shown with its
  // warnings. Otherwise the last try gave way to a key. The view only runs for an event, so it
  // takes a timer, the shortest there is, to try again once the keys have been handled and shown.
  if had_layout or (ui.every("check", 1ms) and Keys.is_paused()) {
    keyboard.until_next_key(() => @try_to_lay_out())
  }
}

pub fn App.wait_for_layout(edit self) -> Frozen<Layout> {
  @try_to_lay_out()

  // A signal cancels that try, but the key that's under way still needs its answer.
  laid_out = @layout_if_ready else Frozen.of(Layout.new(@drawer.value))
  @layout_if_ready = laid_out
  laid_out
}

// Works out the layout if there's none. Other tasks run meanwhile, and may cancel this.
fn App.try_to_lay_out(edit self) {
  if @layout_if_ready is not none { return }
  drawn = @drawer
  laid_out = cores.compute(() => Frozen.of(Layout.new(drawn.value))) else return

  // The prover can't follow the work to another core and back.
  if laid_out.drawer != @drawer.value { panic("a layout is for the drawer that it was given") }
  @layout_if_ready = laid_out
}
