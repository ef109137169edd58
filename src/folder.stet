// The files in a drawer's folder.
import io
import json
import system
import ./drawer { Drawer, Refusal }
import ./drawer_file
import ./layout { Layout }
import ./report
import ./sizes
import ./template
import ./trial

pub type Trouble = unreadable(LogLine) | changed_elsewhere

pub Trouble is Shown {
  fn text(self) -> LogLine {
    match self {
      :unreadable(reason) => "drawer.json doesn't hold a valid drawer: {reason}"
      :changed_elsewhere => "someone else has changed drawer.json"
    }
  }
}

// A folder that has no drawer yet gives an empty one.
pub fn load(folder: Path) -> Drawer {
  contents = io.read("{folder}/drawer.json") catch io.Error { reason: :missing, .. } {
    return parse(none)
  }

  parse(contents)
}

fn parse(contents: [u8]?) -> Drawer {
  bytes = contents else return Drawer.new(sizes.usual)
  drawer_file.decode(bytes) catch e {
    fail Trouble.unreadable(match e {
      json.Error(problem) => "{problem}"
      Refusal(refusal) => system.unquoted_line(refusal.message())
    })
  }
}

// Remembers what this run has put in drawer.json, so that it never writes over anyone else's work.
// A save that failed may still have reached the disk, so `unconfirmed` keeps those.
pub type Saver { saved: Drawer, unconfirmed: List<Drawer> = [] }

pub fn Saver.new(loaded: Drawer) -> Saver { Saver { saved: loaded } }

// Does nothing if the file is known to hold this drawer already.
pub fn Saver.save(edit self, folder: Path, drawn: Drawer) {
  if drawn == @saved and @unconfirmed.is_empty() { return }
  @unconfirmed.push_unique(drawn)
  io.make_folders(folder)
  io.update("{folder}/drawer.json", wait: 2s, contents => {
    found = parse(contents)
    if found != @saved and not @unconfirmed.has(found) { fail Trouble.changed_elsewhere }
    drawer_file.encode(drawn).into_bytes()
  })

  self = Saver.new(drawn)
}

pub fn has_drawer(folder: Path) -> Bool { io.exists("{folder}/drawer.json") }

// Writes the template and the list of mix-ups, for the drawer that drawer.json holds.
pub fn export(folder: Path, drawn: Drawer) {
  claim before io.save(_, _, _) { last load returned saved and saved == drawn }
  claim never uses files except [files.read, io.make_folders, io.save]

  if load(folder) != drawn { fail Trouble.changed_elsewhere }
  laid_out = Layout.new(drawn)
  io.make_folders(folder)
  io.save("{folder}/template.svg", template.svg(laid_out))
  io.save("{folder}/mix-ups.txt", report.text(laid_out))
}

// Writes the trial page for one tool, if drawer.json holds the drawer that it's in.
pub fn export_trial(folder: Path, laid_out: Layout, tool: Size) {
  claim before io.save(_, _, _) { last load returned saved and saved == laid_out.drawer }
  claim never uses files except [files.read, io.save]

  if load(folder) != laid_out.drawer { fail Trouble.changed_elsewhere }
  io.save("{folder}/trial.svg", trial.svg(laid_out, tool))
}
