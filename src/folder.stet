// The files in a drawer's folder.
import io
import json
import system
import ./drawer { Drawer, Refusal }
import ./drawer_file
import ./layout { Layout }
import ./report
import ./sizes
import ./template
import ./trial

pub type Trouble = unreadable(LogLine) | changed_elsewhere | deleted

pub Trouble is Shown {
  fn text(self) -> LogLine {
    match self {
      :unreadable(reason) => "drawer.json doesn't hold a valid drawer: {reason}"
      :changed_elsewhere => "someone else has changed drawer.json"
      :deleted => "someone else has deleted drawer.json"
    }
  }
}

// A folder that has no drawer yet gives an empty one.
pub fn load(folder: Path) -> Drawer { parse(read_file(folder)) }

fn read_file(folder: Path) -> List<u8>? {
  io.read("{folder}/drawer.json") catch io.Error { reason: :missing, .. } { none }
}

fn parse(contents: [u8]?) -> Drawer {
  bytes = contents else return Drawer.new(sizes.usual)
  drawer_file.decode(bytes) catch e {
    fail Trouble.unreadable(match e {
      json.Error(problem) => "{problem}"
      Refusal(refusal) => system.unquoted_line(refusal.message())
    })
  }
}

// Remembers what this run has put in drawer.json, so that it never writes over anyone else's work.
pub type Saver {
  // The drawer that it last opened or saved.
  pub readonly saved: Drawer,
  // The file that holds it, if there's one yet. Comparing bytes is much quicker than parsing them.
  contents: Frozen<List<u8>>?,
  // A save that failed may still have reached the file. This keeps it only until that's next read,
  // since after that the same drawer would be someone else's work.
  attempt: Drawer? = none,
  // It's true if `saved` got there by such a save, so that a power cut could still lose it.
  needs_sync: Bool = false,
}

pub fn Saver.open(folder: Path) -> Saver {
  contents = read_file(folder)
  Saver { saved: parse(contents), contents: contents.map(bytes => Frozen.of(bytes)) }
}

pub fn Saver.has_file(self) -> Bool { @contents is not none }

// Takes note of what's in drawer.json. Fails if that's someone else's doing, unless it's just the
// drawer that this run has now.
fn Saver.recognize(edit self, contents: [u8]?, drawn: Drawer) {
  attempt = @attempt.take()
  bytes = contents else {
    if @has_file() { fail Trouble.deleted }
    return
  }

  if @contents is some(known) and known.value == bytes { return }
  found = parse(bytes)
  if found != @saved and found != drawn and found != attempt { fail Trouble.changed_elsewhere }
  self = Saver { saved: found, contents: Frozen.of(copy bytes), needs_sync: found == attempt }
}

// Looks at drawer.json, and fails if someone else has changed, deleted or damaged it.
pub fn Saver.watch(edit self, folder: Path, drawn: Drawer) { @recognize(read_file(folder), drawn) }

// If this succeeds, drawer.json holds the drawer, or else it's a new one that needs no file yet.
pub fn Saver.watch_and_save(edit self, folder: Path, drawn: Drawer) {
  @watch(folder, drawn)
  if drawn == @saved and not @needs_sync { return }
  encoded = drawer_file.encode(drawn).into_bytes()
  io.make_folders(folder)
  io.update("{folder}/drawer.json", wait: 2s, contents => {
    @recognize(contents, drawn)
    @attempt = drawn
    encoded
  }) catch e {
    // Find out at once whether it got there. If this fails too, the next save finds out.
    @watch(folder, drawn) catch _ {}
    fail e
  }

  self = Saver { saved: drawn, contents: Frozen.of(encoded) }
}

// The list of mix-ups is always written with the template.
pub type Output = template | trial(tool: Size)

pub fn Output.title(self) -> Str {
  match self {
    :template => "the template"
    :trial(_) => "trial.svg"
  }
}

// Writes an output, if drawer.json holds the drawer that it's for.
pub fn write(folder: Path, output: Output, laid_out: Layout) {
  match output {
    :template => write_template(folder, laid_out)
    :trial(tool) => write_trial(folder, laid_out, tool)
  }
}

pub fn write_template(folder: Path, laid_out: Layout) {
  claim before io.save(_, _, _) { last load returned saved and saved == laid_out.drawer }
  claim never uses files except [files.read, io.make_folders, io.save]

  (picture, list) = (template.svg(laid_out), report.text(laid_out))
  if load(folder) != laid_out.drawer { fail Trouble.changed_elsewhere }
  io.make_folders(folder)
  io.save("{folder}/template.svg", picture)
  io.save("{folder}/mix-ups.txt", list)
}

pub fn write_trial(folder: Path, laid_out: Layout, tool: Size) {
  claim before io.save(_, _, _) { last load returned saved and saved == laid_out.drawer }
  claim never uses files except [files.read, io.save]

  if load(folder) != laid_out.drawer { fail Trouble.changed_elsewhere }
  io.save("{folder}/trial.svg", trial.svg(laid_out, tool))
}
