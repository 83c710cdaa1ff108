// The first half of a double click or tap can begin or resume a shift, which puts the dial and the
// brake under its second half. Stet drops some such presses on a button, but none on a slider.
import browser
import ./game

const most_ms_apart = 500.0

// The end of the latest press that was made while no shift was under way.
var first_half: PointerEvent? = none
var is_second_half = false

pub fn begin(event: PointerEvent) {
  first = @first_half else return
  pixels_apart = (event.client_x - first.client_x).hypot(event.client_y - first.client_y)

  // A finger comes down less exactly than a mouse stays put.
  @is_second_half = event.time_stamp - first.time_stamp <= most_ms_apart
    and pixels_apart <= if event.touch or event.pen { 100.0 } else { 10.0 }
}

pub fn end(event: PointerEvent) {
  if game.phase != :working { @first_half = event }
}

// A press that's canceled as it begins moves no slider and takes no focus, however long it's held.
// A mouse's still ends in a click, which unlike a key's has a count.
pub fn drop_second_halves(element: HTMLElement) {
  element.on_touchstart(event => if @is_second_half { event.prevent_default() })
  element.on_mousedown(event => if @is_second_half { event.prevent_default() })
  element.on_click(
    event => if @is_second_half and event.detail > 0 { event.stop_propagation() },
    capture: true,
  )
}
