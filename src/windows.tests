// Reads and types into the terminal of the real main, for the tests that run it as a process.
import extra/tui
import server/scenarios { HostProcess, becomes_true, wait }

pub fn screen(window: HostProcess) -> Text {
  var pane = tui.Pane.new(80, 24, 0)
  _ = pane.push(window.terminal_output().bytes)
  pane.frame(0).text()
}

// True if the text is on the screen, or comes within two seconds.
pub fn shows(window: HostProcess, expected: Str) -> Bool {
  becomes_true(2s, () => screen(window).contains(expected))
}

// Returns the screen once there has been time to save.
pub fn press(window: HostProcess, keys: Str) -> Text {
  window.type_text(keys)
  wait(300ms)
  screen(window)
}

// Returns the exit code.
pub fn quit(window: HostProcess) -> Int? {
  window.type_text("q")
  window.wait_for_exit(1s)
}
