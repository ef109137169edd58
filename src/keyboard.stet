// Reads the keys as they come, even while the view is busy, and hands them to it one at a time. So
// slow work can give way to the next key, and an Esc that has to wait isn't run together with a
// later key and read as Alt.
import colors
import queue { Queue, Request, Response }
import screen_io { ScreenIo }
import tasks
import extra/tui

// These limit nothing that she can type: more keys wait in the terminal, and a long paste is split.
const max_waiting = 4096
const piece_bytes = 1024

pub type Backlog { waiting: Queue<List<u8>>, is_paused: Bool = true }

pub fn Backlog.new() -> Backlog { Backlog { waiting: Queue<List<u8>>.new(max_waiting) } }

fn Backlog.handle(edit self, take request: Request<List<u8>>) -> Response<List<u8>> {
  @waiting.handle(request)
}

fn Backlog.set_paused(edit self, is_paused: Bool) { @is_paused = is_paused }

// Whether the view's last read found no key. If it found one, that may not have been handled yet.
fn Backlog.is_paused(self) -> Bool { @is_paused }

pub shared port Keys = Backlog { handle, set_paused, is_paused }

fn keys(take request: Request<List<u8>>) -> Response<List<u8>> { Keys.handle(request) }

// Runs `view` while the keys are read. It has to get its ScreenIo from a `ReadAhead`.
pub fn reading_ahead<R>(view: fn() -> R) -> R {
  tasks.cancel_when(view, () => {
    listen()

    // The view still gets the keys that came before the input ended.
    queue.close(keys)
    _ = tasks.sleep(forever)
  })
}

// Runs `work`, and cancels it as soon as a key is waiting.
pub fn until_next_key(work: fn()) {
  tasks.cancel_when(work, () => { _ = queue.wait_for_item(keys) })
}

fn listen() {
  var parser = tui.InputParser.new(piece_bytes)
  loop {
    match tasks.limit_waits(parser.next_timeout() else forever, () => ScreenIo.read(piece_bytes)) {
      :bytes(typed) => parser.push(typed)
      :timed_out => parser.flush()
      else => return
    }

    while parser.next() is some(event) {
      for piece in spelling(event, parser.last_bytes()).chunks(piece_bytes) {
        if not queue.put(keys, copy piece) { return }
      }
    }
  }
}

// Bytes that mean just this event, however soon others follow them. Esc and Alt are spelled as in
// kitty's protocol, since their usual bytes also begin longer keys.
fn spelling(event: tui.Event, typed: [u8]) -> List<u8> {
  match event {
    :key(:escape, :plain) => concat(["\x1b[27u"])
    :key(:char(letter), :alt) => concat(["\x1b[{Int(letter)};3u"])
    :paste(text) => concat(["\x1b[200~{text}\x1b[201~"])
    else => copy typed
  }
}

// The terminal, with its input taken from the keys that have been read.
pub data ReadAhead {}

pub ReadAhead is ScreenIo {
  fn read(self, _max_bytes: Size) -> ScreenIo.read {
    next = queue.pop(keys)
    Keys.set_paused(next is not :ok(_))
    match next {
      :ok(key) => :bytes(key)
      :done => :closed
      :not_yet => :canceled
    }
  }

  fn size(self) -> (Int, Int) { ScreenIo.size() }
  fn palette(self) -> colors.ColorSupport { ScreenIo.palette() }
  fn is_full_screen(self) -> Bool { ScreenIo.is_full_screen() }
  fn hold(self) { ScreenIo.hold() }
  fn release(self) { ScreenIo.release() }
  fn draw(self, text: Str) -> ScreenIo.draw { ScreenIo.draw(text) }
  fn write(self, text: Str) { ScreenIo.write(text) }
  fn wait_for_resize(self) -> ScreenIo.wait_for_resize { ScreenIo.wait_for_resize() }
  fn suspend(self) -> ScreenIo.suspend { ScreenIo.suspend() }
}
