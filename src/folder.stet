// The files in a drawer's folder.
import io
import json
import system
import ./drawer { Drawer, Refusal }
import ./drawer_file
import ./sizes

pub type Trouble = unreadable(LogLine)

pub Trouble is Shown {
  fn text(self) -> LogLine {
    match self {
      :unreadable(reason) => "drawer.json doesn't hold a valid drawer: {reason}"
    }
  }
}

// A folder that has no drawer yet gives an empty one.
pub fn load(folder: Path) -> Drawer {
  contents = io.read("{folder}/drawer.json") catch io.Error { reason: :missing, .. } {
    return parse(none)
  }

  parse(contents)
}

fn parse(contents: [u8]?) -> Drawer {
  bytes = contents else return Drawer.new(sizes.usual)
  drawer_file.decode(bytes) catch e {
    fail Trouble.unreadable(match e {
      json.Error(problem) => "{problem}"
      Refusal(refusal) => system.unquoted_line(refusal.message())
    })
  }
}
