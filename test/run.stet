// Types into the built program, PROGRAM, on a terminal of its own, and checks what it draws.
import ./drawers { Sizes, Tool, block, save_drawer }
import ./driver { Run, check_file }

// Runs the program once. Each step is some keys, and a text that the screen then has to show.
fn run_session(steps: [(Str, Str)]) {
  var run = Run.start()
  for (keys, expected) in steps {
    run.send(keys)
    run.wait_for(expected)
  }

  run.end()
}

fn check_two_sessions() {
  run_session([("nRule\rdLLL\r", "Rule"), ("nPunch\rdJ\r", "1 mix-up")])

  // The second run starts from what the first one saved.
  mix_up = "Punch fits in the pocket for Rule, turned right."
  run_session([("p", mix_up), ("pt", "Wrote template.svg")])
  check_file("top/mix-ups.txt", mix_up)
  check_file("top/template.svg", ">Punch<")
}

// Two rules, nearly a meter long, in the far corner of the largest drawer, on the finest grid.
fn check_largest_drawer() {
  save_drawer(Sizes { clearance: 2 }, [
    Tool { name: "Short", left: 40, top: 980, picture: block(900, 1) },
    Tool { name: "Long", left: 980, top: 30, picture: block(1, 950) },
  ])

  mix_up = "Short fits in the pocket for Long, turned right."
  run_session([("p", mix_up), ("pt", "Wrote template.svg")])
  check_file("top/mix-ups.txt", "0 thin spots, 0 tools without a notch, 1 mix-up.")
  check_file("top/template.svg", `<rect width="1000" height="1000"/>`)
  check_file("top/template.svg", "M480,960 500,960 500,978 942,978 942,983 38,983 38,978 480,978Z")
}

// No drawing can be in more pieces than this one.
fn check_most_pieces() {
  picture = List.filled_by(1000, row => "#.".repeat(if row % 2 == 0 { 500 } else { 0 }))
  save_drawer(Sizes { clearance: 1 }, [Tool { name: "Dots", left: 0, top: 0, picture }])
  run_session([
    ("l", "1 mm from the left, 0 mm from the top"),
    ("p", "Dots is drawn in 250000 pieces, so a mix-up may be missed."),
    ("pt", "Wrote template.svg"),
    ("T", "Can't write trial.svg: the cut is 1001 x 1001 mm"),
  ])
  check_file("top/mix-ups.txt", "0 mix-ups, 1 tool in pieces.")
}

// A comb with as many teeth as A4 has room for, on the finest grid. Each gap is a thin spot.
fn check_largest_trial() {
  picture = List.filled_by(277, row => "#".repeat(if row % 2 == 0 { 190 } else { 1 }))
  comb = Tool { name: "Comb", left: 0, top: 0, picture }
  save_drawer(Sizes { width: 190, depth: 277, clearance: 0, wall: 2 }, [comb])
  run_session([("T", "Wrote trial.svg for Comb.")])
  check_file("top/trial.svg", ">Comb (no notch)<")
  check_file("top/trial.svg", "The cut is 277 x 190 mm.")
  check_file("top/trial.svg", "M10,10 287,10 287,200 286,200 286,11 285,11 285,200 ")
}

// Each of forty bars fits in the pocket of every longer one, on the finest grid.
fn check_many_acceptances() {
  bars = List.filled_by(40, index => Tool {
    name: "Bar {index}",
    left: 30 + 320 * (index % 3),
    top: 40 + 68 * (index / 3),
    picture: block(60 + 5 * index, 20),
  })

  save_drawer(Sizes { clearance: 2 }, bars)
  run_session([("pAPainted\r", "780 mix-ups (780 accepted)"), ("p", "Tools")])
  run_session([("l", "31 mm from the left"), ("pa", "(779 accepted)"), ("p", "Tools")])
  check_file("top/mix-ups.txt", "It leaves a pocket empty.\nAccepted: Painted\n")
  check_file("top/template.svg", "780 mix-ups (779 accepted).")
}

fn main() {
  check_two_sessions()
  check_largest_drawer()
  check_most_pieces()
  check_largest_trial()
  check_many_acceptances()
}
