// Helpers for the tests that type at a simulated terminal.
import extra/tui
import server/scenarios { HostProcess, becomes_true }

pub fn screen(app: HostProcess) -> Text {
  var pane = tui.Pane.new(80, 24, 0)
  _ = pane.push(app.terminal_output().bytes)
  pane.frame(0).text().trim_end()
}

// Types the keys, and waits for the screen to end with the text.
pub fn press(app: HostProcess, keys: Str, expected: Str) {
  app.type_text(keys)
  _ = becomes_true(1s, () => screen(app).ends_with(expected))
  expect screen(app).last_bytes(expected.size) == expected
}

pub const up = "\u{1b}[A"
pub const ctrl_c = "\u{3}"
pub const ctrl_d = "\u{4}"
