import ./fit { Pose }
import ./grid { Shape }
import ./samples { Sample, four_bars, pair_of_hooks, slow_pieces }

// Does to a picture what a person would do to the tool, on reading these words.
fn follow(words: Str, tool: Shape) -> List<Text> {
  var rows = tool.picture().map(row => row.char_list().map(char => "{char}"))
  for step in words.split_text(" and ") {
    columns = List.filled_by(rows[0].size, x => rows.map(row => row[x]))
    rows = match step {
      "as it lies" => rows
      "flipped" => rows.map(row => row.reversed())
      "turned right" => columns.map(column => column.reversed())
      "turned left" => columns.reversed()
      "turned half round" => rows.reversed().map(row => row.reversed())
      else => panic("nobody could follow {step}")
    }
  }

  rows.map(row => row.join(""))
}

fn expect_true_words(mix_up: MixUp, laid_out: Layout) {
  (tool, host) = (laid_out.drawer.tools[mix_up.tool], laid_out.drawer.tools[mix_up.host])
  sentence = Problem.mix_up(mix_up).describe(laid_out)
  start = "{tool.name} fits in the pocket for {host.name}, "
  end = if mix_up.fit.needs_notch { ", using the notch." } else { "." }
  expect sentence.starts_with(start) and sentence.ends_with(end)
  words = sentence.trim_prefix(start).trim_suffix(end)
  expect follow(words, tool.silhouette) == laid_out.fitted_tool(mix_up).picture()
}

test "a fit in each of the eight poses is listed, counted and put into the right words" {
  pose = each(Pose.all)
  laid_out = Layout.new(pair_of_hooks(pose))
  found = list(laid_out)
  expect summary(found) == "0 thin spots, 0 tools without a notch, 2 mix-ups"
  expect found[0] is :mix_up(mix_up) and mix_up.fit.placement.pose == pose
  for listed in laid_out.mix_ups { expect_true_words(listed, laid_out) }
}

test "each problem is counted once" (sample: Sample) {
  laid_out = Layout.new(sample.drawer())
  walls = laid_out.thin_spots.count(spot => spot.cause is :neighbor(_)) / 2
  found = list(laid_out)
  var counts: List<Int> = [
    laid_out.thin_spots.size - walls,
    laid_out.cuts.count(cut => cut.notch is none),
    laid_out.mix_ups.size,
  ]
  if not laid_out.broken_drawings.is_empty() { counts.push(laid_out.broken_drawings.size) }
  expect summary(found).words().filter_map(word => word.to_int()) == counts
  expect Set.of(found.map(problem => problem.describe(laid_out))).size == found.size
}

test "each problem's words name its tools, and its thickness or its pose" (sample: Sample) {
  laid_out = Layout.new(sample.drawer())
  (tools, chosen) = (laid_out.drawer.tools, laid_out.drawer.sizes)
  for problem in list(laid_out) {
    sentence = problem.describe(laid_out)
    named = sentence.trim_suffix(".")
      .words()
      .filter_map(word => tools.find_where(tool => tool.name == word))
    match problem {
      :in_pieces(broken) => expect named == [broken.tool]
      :thin(spot) => {
        expect sentence.starts_with("Less than {chosen.wall * chosen.square_mm} mm")
        if spot.cause is :neighbor(other) {
          expect named == [spot.tool, other]
        } else {
          expect named == [spot.tool]
        }
      }
      :no_notch(tool) => expect named == [tool]
      :mix_up(mix_up) => expect_true_words(mix_up, laid_out)
    }
  }
}

test "just the drawings that are in pieces are listed, first and in order" (sample: Sample) {
  laid_out = Layout.new(sample.drawer())
  var expected = List<Text>()
  for tool in laid_out.drawer.tools {
    count = slow_pieces(tool.silhouette).size
    if count > 1 {
      expected.push("{tool.name} is drawn in {count} pieces, so a mix-up may be missed.")
    }
  }

  sentences = list(laid_out).map(problem => problem.describe(laid_out))
  expect sentences.first_items(expected.size) == expected
  expect sentences.count(sentence => sentence.contains("pieces")) == expected.size
  counts = summary(list(laid_out))
  match expected.size {
    0 => expect not counts.contains("pieces")
    1 => expect counts.ends_with(", 1 tool in pieces")
    else => expect counts.ends_with(", {expected.size} tools in pieces")
  }
}

fn danger_of(tool: Size, host: Size) -> Text? {
  laid_out = Layout.new(four_bars())
  found = try laid_out.mix_ups.first_where(mix_up => mix_up.tool == tool and mix_up.host == host)
  danger(found, laid_out)
}

test "a mix-up says how alike its pockets are, and how the drawer can look full" {
  expect danger_of(1, 2)
    == "Likeness 87%. The drawer can look full: Chisel goes in the pocket for Drift."
  expect danger_of(0, 2)
    == "Likeness 75%. The drawer can look full: "
      + "Chisel goes in the pocket for Drift, Drift goes in the pocket for Punch."
  expect danger_of(0, 3) == "Likeness 63%. It leaves a pocket empty."
}

test "mix-ups that can look full come first, and then the most alike" {
  laid_out = Layout.new(four_bars())
  (found, tools) = (list(laid_out), laid_out.drawer.tools)
  expect summary(found) == "0 thin spots, 0 tools without a notch, 8 mix-ups"
  ranked = found.map(problem => {
    :mix_up(mix_up) = problem else panic("there are only mix-ups")
    "{tools[mix_up.tool].name} in {tools[mix_up.host].name} {mix_up.likeness}"
  })

  expect ranked == [
    "Drift in Chisel 87", "Chisel in Drift 87", "Punch in Drift 85", "Drift in Punch 85",
    "Punch in Chisel 75", "Chisel in File 84", "Drift in File 73", "Punch in File 63",
  ]
  for row, mix_up in laid_out.mix_ups { expect mix_up.can_look_full() == (row < 5) }
}

test "thousands of accepted mix-ups are counted with commas, as the other problems are" {
  accepted = list(Layout.new(samples.three_accepted()))[7]
  expect summary(List.filled(1200, accepted)).ends_with(" 1,200 mix-ups (1,200 accepted)")
}
