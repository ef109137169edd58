// Compares ranking and accepting with a slow model, which is written from the rules in README.md
// and NOTES.md. It keeps whole drawings, and knows a tool by a number that's never used again.
import random
import ./drawer { Standing }
import ./drawer_file
import ./fit { Placement }
import ./grid { Rect, Shape }
import ./samples { bar, erased, four_bars }
import ./sizes { Sizes }

data Signed {
  ids: (Int, Int),
  reason: Text,
  tool: Shape,
  host: Shape,
  sizes: Sizes,
  was_full: Bool,
}

data Model { ids: List<Int>, signed: List<Signed> }

fn are_alike(a: Shape, b: Shape) -> Bool {
  Pose.all.any(pose => Placement { pose }.apply(a).picture() == b.picture())
}

fn looks_full(laid_out: Layout, mix_up: MixUp) -> Bool {
  var hosts = Set.of([mix_up.host])
  for _ in laid_out.cuts {
    for next in laid_out.mix_ups {
      if hosts.has(next.tool) { hosts.add(next.host) }
    }
  }

  hosts.has(mix_up.tool)
}

fn Model.ids_of(self, mix_up: MixUp) -> (Int, Int) { (@ids[mix_up.tool], @ids[mix_up.host]) }

fn Model.standing(self, laid_out: Layout, mix_up: MixUp) -> Standing {
  then = @signed.first_where(signed => signed.ids == @ids_of(mix_up)) else return :undecided
  now = laid_out.drawer
  is_open = not are_alike(then.tool, now.tools[mix_up.tool].silhouette)
    or not are_alike(then.host, now.tools[mix_up.host].silhouette)
    or then.sizes.square_mm != now.sizes.square_mm
    or then.sizes.clearance != now.sizes.clearance
    or (looks_full(laid_out, mix_up) and not then.was_full)
  if is_open { :changed(then.reason) } else { :accepted(then.reason) }
}

fn Model.withdraw(edit self, mix_up: MixUp) {
  ids = @ids_of(mix_up)
  @signed.retain(signed => signed.ids != ids)
}

fn Model.accept(edit self, laid_out: Layout, mix_up: MixUp, reason: Str) {
  @withdraw(mix_up)
  @signed.push(Signed {
    ids: @ids_of(mix_up),
    reason,
    tool: laid_out.drawer.tools[mix_up.tool].silhouette,
    host: laid_out.drawer.tools[mix_up.host].silhouette,
    sizes: laid_out.drawer.sizes,
    was_full: looks_full(laid_out, mix_up),
  })
}

fn Model.expect_to_match(self, laid_out: Layout) {
  for mix_up in laid_out.mix_ups {
    expect mix_up.standing == @standing(laid_out, mix_up)
    expect mix_up.can_look_full() == looks_full(laid_out, mix_up)
  }

  // Sorts are stable, so the last of these counts most.
  expect laid_out.mix_ups
    == laid_out.mix_ups
      .sorted_by(mix_up => (mix_up.tool, mix_up.host))
      .sorted_by(mix_up => 100 - mix_up.likeness)
      .sorted_by(mix_up => if looks_full(laid_out, mix_up) { 0 } else { 1 })
      .sorted_by(mix_up => if mix_up.standing is :accepted(_) { 1 } else { 0 })
}

// Presses a, or A, on this row, and gives a reason if she's asked for one.
fn sign_off(edit state: App, edit model: Model, row: Size, is_capital: Bool, reason: Str) {
  before = copy state.wait_for_layout().value
  if is_capital { state.accept_the_rest(row) } else { state.accept_or_withdraw(row) }
  if edit state.mode is :accepting(accepting) { accepting.typed = " {reason} " }
  state.finish_accepting()
  expect state.wait_for_layout().cuts == before.cuts
    and state.wait_for_layout().mix_ups.size == before.mix_ups.size

  found = problems.list(before)
  :mix_up(chosen) = found[row] else return
  if not is_capital {
    if chosen.is_accepted() { model.withdraw(chosen) } else { model.accept(before, chosen, reason) }
  } else if not chosen.is_accepted() and not looks_full(before, chosen) {
    for problem in found[row..] {
      if problem is :mix_up(next) and not next.is_accepted() { model.accept(before, next, reason) }
    }
  }
}

type Step =
  | accept
  | accept_rest
  | redraw
  | turn
  | slide
  | rename
  | duplicate
  | remove
  | resize
  | undo

test "after any work, the mix-ups stand and rank as the model says" (seed: u64) {
  var rng = random.new(seed), state = App.new(four_bars())
  var model = Model { ids: [-4, -3, -2, -1], signed: [] }, past = List<Model>()
  for count in 0..40 {
    state.select_next(rng.below(6))
    (before, earlier, index) = (copy state.wait_for_layout().value, copy model, state.selected)
    rows = problems.list(before).size
    step = if rng.below(4) == 0 { Step.accept } else { Step.all[rng.below(Step.all.size)] }
    match step {
      :accept | :accept_rest => if rows > 0 {
        sign_off(edit state, edit model, rng.below(rows), step is :accept_rest, "Reason {count}")
      }
      :redraw => {
        top = 8 + 12 * (index % 5)
        drawing = erased(bar(10 + 2 * rng.below(4), top), Rect.at(8, top, rng.below(2), 1))
        _ = state.change((edit drawn) => drawn.put(index, before.drawer.tools[index].name, drawing))
      }
      :turn => state.turn(Pose.all[rng.below(8)])
      :slide => state.slide(rng.below(9) - 4, rng.below(3) - 1)
      :rename | :duplicate => {
        purpose: Purpose = if step is :rename { :new_name } else { :copied_tool }
        state.mode = :naming(Naming { purpose, typed: ["Punch", "File", "Spare"][rng.below(3)] })
        state.finish_naming()
        if state.wait_for_layout().cuts.size > model.ids.size { model.ids.push(count) }
      }
      :remove => if model.ids.size > 3 {
        state.remove()
        _ = model.ids.remove(index)
      }
      :resize => state.adjust(Setting.all[rng.below(Setting.all.size)], 2 * rng.below(2) - 1)
      :undo => {
        state.undo()
        if past.pop() is some(last) { model = last }
      }
    }

    if step is not :undo and state.drawer.value != before.drawer { past.push(earlier) }
    model.expect_to_match(state.wait_for_layout().value)
    expect drawer_file.decode(drawer_file.encode(state.work())) == state.work()
  }
}
