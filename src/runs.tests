// These tests start several runs of the real main on a simulated machine, or kill one.
import extra/tui
import server/scenarios { HostProcess, becomes_true, read_file, start_command }
import ./drawer { Drawer }
import ./drawer_file
import ./layout { Layout }
import ./main as program
import ./report
import ./template
import ./trial

fn shows(run: HostProcess, text: Str) -> Bool {
  becomes_true(2s, () => {
    var pane = tui.Pane.new(80, 24, 0)
    _ = pane.push(run.terminal_output().bytes)
    pane.frame(0).text().contains(text)
  })
}

fn start_run() -> HostProcess {
  run = start_command("top", has_terminal: true)
  expect shows(run, "Tools")
  run
}

fn saved_drawer() -> Drawer {
  drawer_file.decode(read_file("top/drawer.json") else panic("nothing was saved"))
}

test "a drawing is saved within a second, so a kill doesn't lose it" with scenarios {
  scenarios.run(program.main, autostart: false, () => {
    run = start_run()
    run.type_text("nAwl\rdll{each("", "\r", "\rn", "\rs")}")
    scenarios.wait(1s)
    run.signal(:kill)
    expect saved_drawer().tools.map(tool => tool.silhouette.picture()) == [["###"]]
  })
}

test "with three runs on one drawer, no drawing is lost and the outputs match what's saved"
    with scenarios {
  scenarios.run(program.main, autostart: false, () => {
    (first, second, idle) = (start_run(), start_run(), start_run())
    first.type_text("nAwl\rdll\rc too\rq")
    expect first.wait_for_exit(2s) == 0

    second.type_text("nFile\rdjj\rt")
    expect shows(second, "Can't write the template: someone else has changed drawer.json")
    second.type_text("q")
    expect second.wait_for_exit(2s) == 1 and second.terminal_output().contains(`"name": "File"`)

    idle.type_text("tq")
    expect idle.wait_for_exit(2s) == 0

    laid_out = Layout.new(saved_drawer())
    expect laid_out.drawer.tools.map(tool => tool.name) == ["Awl", "Awl too"]
    expect read_file("top/template.svg") == template.svg(laid_out)
    expect read_file("top/mix-ups.txt") == report.text(laid_out)
  })
}

test "a run whose drawer is out of date doesn't replace another's trial page" with scenarios {
  scenarios.run(program.main, autostart: false, () => {
    first = start_run()
    first.type_text("nAwl\rdll\rT")
    expect shows(first, "Wrote trial.svg for Awl.")

    second = start_run()
    second.type_text("N too\rT")
    expect shows(second, "Wrote trial.svg for Awl too.")
    first.type_text(each("T", "lT"))
    expect shows(first, "Can't write trial.svg: someone else has changed drawer.json")
    expect saved_drawer().tools[0].name == "Awl too"
    expect read_file("top/trial.svg") == trial.svg(Layout.new(saved_drawer()), 0)
  })
}
