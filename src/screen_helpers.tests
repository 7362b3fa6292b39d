// How the tests type at the tuner, and read its screen.
import extra/term_ui as ui
import ./app { App }
import ./view

pub const up = "\x1b[A"
pub const down = "\x1b[B"
pub const right = "\x1b[C"
pub const left = "\x1b[D"
pub const escape = "\x1b"

// The tuner with no terminal. It saves to rule.json.
pub data Tuner { app: App, session: ui.Session }

pub fn Tuner.new(take app: App, size: (Int, Int) = (80, 24)) -> Tuner {
  Tuner { app, session: ui.Session.new(size) }
}

// Handles whatever has been sent to the session, and returns the text on the screen.
pub fn Tuner.screen(edit self) -> Text {
  edit app = @app
  frame = @session.render((edit provider) => with ui.View = edit provider {
    view.show(edit app, "rule.json")
  })

  frame.text()
}

// Types the keys, waits for any search to finish, and returns the screen.
pub fn Tuner.press(edit self, keys: Str) -> Text {
  @session.send_keys(keys)
  loop {
    screen = @screen()
    if @app.finder is not :searching(_) { return screen }
    @session.advance(1ms)
  }
}

pub fn squeezed(text: Str) -> Text { text.words().list().join(" ") }

// Looks for a phrase, however widely its words are spaced, and even if it's wrapped.
pub fn shows(screen: Str, phrase: Str) -> Bool { squeezed(screen).contains(phrase) }

// Returns the columns that are marked in the lane of gaps.
pub fn gaps_shown(screen: Str) -> List<Int> {
  (_, rest) = screen.cut_text("gaps ░ ")
  var marked = List<Int>()
  for column, cell in (rest else panic("there's no lane of gaps")).cut('\n').0.char_list() {
    if cell == '░' { marked.push(column) }
  }

  marked
}
