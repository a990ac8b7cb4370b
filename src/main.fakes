// Runs the real main on a fake terminal and disk, for the tests that say `with main`. Time is
// simulated, so waiting takes no time.
import sockets { FakeSignals }
import system { FakeDisk, FakeEnv, FakeLog, FakeStdin, FakeStdout }
import unix { FakeTerminal }
import extra/tui
import ./disk { write }

with Env = FakeEnv { vars: Map(), arguments: ["draft.md"] },
  Fs, Disk, FileInfo, FileControl = FakeDisk.new(),
  Log = FakeLog.new(),
  Signals = FakeSignals.new(),
  Stdin = FakeStdin { input: [], stays_open: true },
  Stdout, Console = FakeStdout.new(),
  Terminal = FakeTerminal.new()

// How soon the screen has to follow a change to the draft's file or to a source.
pub const time_to_follow = 2s

// No key can be pressed after this. If the terminal doesn't stay open, it's lost then.
pub const session_length = 20s

// Runs the editor beside `steps`, which have to end it. Any text is first written to draft.md.
pub fn run_on(text: Str?, exit_code: u8 = 0, steps: concurrent fn() fails io.Error) {
  if text is some(contents) { write("draft.md", contents) }
  run_as_written()  // If a key were lost, the program would rightly keep running.

  // A read that's waiting only wakes for what was scheduled before it began.
  for tick in 0..session_length.ms() / 50 { Stdin.after(50ms * tick, "") }
  (code, _) = tasks.all(
    () => main(),
    () => {
      wait(250ms)
      steps()
      expect Terminal.mode is :normal
    },
  )

  expect code == exit_code
}

pub fn wait(time: Duration) { _ = tasks.sleep(time) }

// The editor mustn't have ended yet.
pub fn press(keys: Str) {
  expect Terminal.mode is not :normal
  Stdin.after(0s, keys)
  wait(200ms)
}

// Leaves a second after each, which gives the watchers a turn.
pub fn press_each(presses: [Str]) {
  for keys in presses {
    press(keys)
    wait(800ms)
  }
}

// Changes a file, and waits as long as the screen may take to follow it.
pub fn change(name: Str, contents: Str) {
  write(name, contents)
  wait(time_to_follow)
}

fn frame() -> tui.Frame {
  var pane = tui.Pane.new(80, 24, 0)
  _ = pane.push(Stdout.out)
  pane.frame(0)
}

pub fn screen() -> Text { frame().text() }

pub fn cursor() -> (Int, Int)? { frame().cursor }

// Returns the words of the top line, with one space between each two.
pub fn top() -> Text { screen().lines()[0].words().list().join(" ") }

pub fn bottom() -> Text { screen().lines()[23] }

pub fn shows_keys() -> Bool {
  ["help", "save", "export", "quit"].all(word => bottom().contains(word))
}
