// Types at the screens with no terminal, for their tests.
import extra/term_ui as ui
import ./app { App }
import ./drawer { Drawer }
import ./grid { Shape }
import ./view

pub type User { pub readonly state: App, pub readonly screen: Text = "", pub session: ui.Session }

pub fn User.new(drawn: Drawer) -> User {
  var user = User { state: App.new(drawn), session: ui.Session.new((80, 24)) }
  user.press("")
  user
}

pub fn User.press(edit self, keys: Str) {
  @session.send_keys(keys, uses_alt: false)
  frame =
    @session.render((edit provider) => with ui.View = edit provider { view.show(edit @state) })
  @screen = frame.text()
}

pub fn User.silhouettes(self) -> List<Shape> {
  @state.layout.drawer.tools.map(tool => tool.silhouette)
}
