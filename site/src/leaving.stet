// Works out when the player has left a field. A press elsewhere takes the focus at once, but only
// counts once it has landed. Any sooner, and a refusal or a clash would move the page under the
// pointer, so that the press missed.
import browser

const right_button = 2

// `on.leave` also runs as each later press lands, until the field has the focus again.
pub helper field_watcher(on.leave) {
  pub var has_focus = false

  // Whether a press has begun, and the browser has yet to settle what it lands on.
  var is_pressing = false

  // These are on the window, since a press can begin or end outside the page's own elements, and
  // they capture, so that the field is left before the press acts.
  task follow_presses {
    window.on_pointerdown(_ => begin_press(), capture: true)
    window.on_pointerup(event => let_go(event.button), capture: true)
    window.on_pointercancel(_ => end_press(), capture: true)
    window.on_contextmenu(_ => end_press(), capture: true)

    // A tap only moves the focus once the finger is up, when it's replayed as a mouse's press.
    window.on_mousedown(_ => begin_press(), capture: true)
    window.on_mouseup(event => let_go(event.button), capture: true)

    // A release can go unheard, but the player has moved on by either of these.
    window.on_blur(_ => end_press())
    window.on_keydown(_ => if @has_focus { end_press() }, capture: true)
  }

  pub fn hear_focus() { @has_focus = true }

  pub fn hear_blur() {
    @has_focus = false
    if not @is_pressing { on.leave() }
  }

  fn begin_press() {
    let_go.stop()
    @is_pressing = true
  }

  // On Windows, a right click only lands just after its button is up.
  action let_go(button: Int) {
    restart if running

    if button == right_button { await sleep(0ms) }
    end_press()
  }

  fn end_press() {
    @is_pressing = false
    if not @has_focus { on.leave() }
  }
}
