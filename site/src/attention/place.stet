// Leaves a player where they are, if they have gone elsewhere by the time that a show ends.
//
// The panels mark their parts for this. `data-show` is on what counts as the show, and
// `data-landmark` is on whatever else the player may be looking at, as well as on the pool.
import browser
import ../game

// While this is true, neither the result nor the rank takes the focus.
pub var is_elsewhere = false

task forget_last_show {
  run while not game.season.is_settled()

  @is_elsewhere = false
}

// Call this when a show ends without being skipped, before the page is drawn again.
pub fn keep_if_elsewhere() {
  focused = focus_outside_show()
  is_show_in_sight = document.query_selector_all("[data-show]").any(is_in_sight)
  @is_elsewhere = focused is not none or not is_show_in_sight
  if @is_elsewhere { hold_still(landmarks(focused)) }
}

// The body has the focus when nothing else does, as after a tap on the pool.
fn focus_outside_show() -> Element? {
  focused = try document.active_element
  if focused.matches("body, [data-show] *") { none } else { focused }
}

fn is_in_sight(element: Element) -> Bool {
  box = element.get_bounding_client_rect()
  box.bottom > 0.0 and box.top < window.inner_height
}

// What the player is likeliest to be looking at. That's their control, or else whatever is nearest
// the middle of the window.
fn landmarks(focused: Element?) -> List<Element> {
  if focused is some(control) and is_in_sight(control) and not control.matches("[role=tabpanel]") {
    return [control]
  }

  parts = document.query_selector_all("[data-landmark]")
  nearest = parts.map(distance_from_middle).min()
  parts.filter(part => distance_from_middle(part) == nearest)
}

fn distance_from_middle(element: Element) -> F64 {
  (box, middle) = (element.get_bounding_client_rect(), window.inner_height / 2.0)
  max(max(box.top - middle, middle - box.bottom), 0.0)
}

// The result and the rank push the page down, and the album takes a new order. This scrolls the
// least that puts one of the elements back where it was in the window.
action hold_still(elements: List<Element>) {
  restart if running

  tops = elements.map(element => (element, element.get_bounding_client_rect().top))
  await next_draw()
  shifts = tops.map(((element, top)) => element.get_bounding_client_rect().top - top)
  if shifts.min_by(shift => shift.abs()) is some(shift) { window.scroll_by(0, shift) }
}
