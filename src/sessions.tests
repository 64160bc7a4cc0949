// Runs the screens with no terminal, for tests.
import extra/term_ui as ui
import extra/tui { Frame }
import ./screens/app { App }
import ./screens/view

// Handles the keys and the time that the session has been given, and returns what's then shown.
pub fn render(edit session: ui.Session, edit app: App) -> Frame {
  session.render((edit provider) => with ui.View = edit provider { view.show(edit app) })
}

pub fn press(edit app: App, keys: Str, size: (Int, Int)) -> Frame {
  var session = ui.Session.new(size)
  session.send_keys(keys)
  render(edit session, edit app)
}
