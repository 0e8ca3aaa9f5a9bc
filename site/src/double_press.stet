// Lets a button drop the second half of a double click or tap. By then the page may have scrolled
// or shifted, so it's known by its time and its place in the window, and not by what it lands on.
import browser

// About as far as a finger strays between two taps, in pixels.
const reach = 48.0

var first_half: PointerEvent? = none
var is_dropping = false

fn is_second_half(first: PointerEvent, press: PointerEvent) -> Bool {
  // A click that a key made has no count.
  if first.click_count == 0 or press.button != 0 { return false }
  elapsed_ms = press.time_stamp - first.time_stamp

  // The browser knows if the player has chosen a slower double click, but may not count taps.
  if press.click_count > 1 { return elapsed_ms < 900.0 }
  elapsed_ms < 600.0
    and (press.client_x - first.client_x).hypot(press.client_y - first.client_y) <= reach
}

// A button on which a double click or tap counts once. It's for one that moves a hint on, or that
// moves the page and so could bring anything under the second half.
pub view OnceButton(children: view(), ...button) {
  <button ... on.click={drop_second_half(event)}>children()</button>
}

// For a control that only sometimes moves the page, and so can't be a OnceButton.
pub fn drop_second_half(click: PointerEvent) { @first_half = click }

// The page passes on each mousedown, which a tap also sends.
pub fn hear(press: PointerEvent) {
  @is_dropping = @first_half is some(first) and is_second_half(first, press)

  // Left alone, it would move the focus or select text.
  if @is_dropping { press.prevent_default() } else { @first_half = none }
}

// The click is stopped at the window, before what's under the pointer can hear of it.
task intercept {
  window.on_pointerdown(_ => @is_dropping = false, capture: true)
  window.on_click(event => {
    if @is_dropping and event.detail > 0 {
      event.prevent_default()
      event.stop_propagation()
    }
  }, capture: true)
}
