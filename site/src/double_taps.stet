// Keeps a double tap's second tap off whatever the first has put under the finger. Stet does that
// for half a second after the first tap, but a slow phone can spend all of that drawing.
import browser
import ./play
import ./street { HouseNumber }

const settling_time = 500ms
const fingertip_pixels = 44.0

// It has the house too, since one lit house's Next house is the same element as the next one's.
data Tap { x: F64, y: F64, control: Element, house: HouseNumber }

var is_touch = false

// It's forgotten when a finger comes down on a page that has settled.
var last_tap: Tap? = none

// It listens on the window, ahead of every control, so that it covers dialogs and notices too.
pub fn watch() {
  window.on_pointerdown(event => begin_press(event), capture: true)

  // This is the event that moves the focus.
  window.on_mousedown(event => if is_stray(event) { drop(event) }, capture: true)
  window.on_click(event => if is_stray(event) { drop(event) } else { note(event) }, capture: true)
}

// Whether it's too soon is decided here, since a slow phone's click can come much later.
fn begin_press(event: browser.PointerEvent) {
  @is_touch = event.pointer_type != "mouse"
  if not settle.running { @last_tap = none }
}

fn drop(event: MouseEvent) {
  event.prevent_default()
  event.stop_immediate_propagation()
}

fn note(event: MouseEvent) {
  @last_tap = tap_of(event)
  if @last_tap is not none { settle() }
}

action settle() {
  restart if running

  // A frame begins before it's drawn, so it takes the next one to know that the drawing is over.
  for _ in 0..2 { _ = await Window.next_frame() }
  await sleep(settling_time)
}

// A click that's made by a key has a `detail` of 0.
fn tap_of(event: MouseEvent) -> Tap? {
  if not @is_touch or event.detail == 0 { return none }
  target = try event.target_element
  control: Element = target.closest("button") else target
  Tap { x: event.client_x, y: event.client_y, control, house: play.number }
}

fn is_stray(event: MouseEvent) -> Bool {
  first = @last_tap else return false
  second = tap_of(event) else return false
  if (second.x - first.x).hypot(second.y - first.y) > fingertip_pixels { return false }
  if second.house != first.house { return true }
  if first.control.is_same_node(second.control) { return false }

  // While the first control is still under the finger, a quick tap on its neighbor is meant.
  not first.control.contains(document.element_from_point(first.x, first.y))
}
