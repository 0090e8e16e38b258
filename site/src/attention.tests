// Where the end of a show leaves the player.
import test_tabs { BrowserTab, css, wait }
import ./helpers { open_at, start_show, text, watch_show }
import ./rules/samples { first_finds, third_plan }

with test_tabs

const ask = "Ask the tide for it: Indigo Bubble"

// Asking for a box moves a test to Chromium. The simulated browser never scrolls.
fn is_in_view(tab: BrowserTab, target: Str, window_height: Int) -> Bool {
  box = tab.bounding_box(target)
  -1.0 < box.y < F64(window_height) - box.height + 1.0
}

// Turns the wheel until the target is in the middle of the window, or the page ends.
fn scroll_to(tab: BrowserTab, target: Str, window_height: Int) {
  box = tab.bounding_box(target)
  tab.scroll_by(css("html"), 0.0, box.y + (box.height - F64(window_height)) / 2.0)
  wait(500ms)
}

test "Enter asks for the shell whose button was reached during the show" {
  tab = open_at(third_plan())
  start_show(tab)
  for _ in 0..40 {
    if not tab.is_focused(ask) { tab.press("tab") }
  }

  watch_show(tab)
  tab.press("enter")
  expect text(tab, "#visit, #heirloom-9 .asked") == "Visit 3 of 12 | Asked for"
  tab.click("Let the tide turn")
  expect text(tab, ".find strong")
    == "Indigo Miter | Rose Star Shell | Amber Moon Snail | Indigo Bubble"
}

test "on a phone, a card that was scrolled to or clicked during the show stays in view" {
  set_time_limit(120s)
  tab = open_at(third_plan())
  tab.resize(390, 664)
  start_show(tab)
  scroll_to(tab, css("#heirloom-9"), 664)
  if each(false, true) { tab.click(ask) }
  watch_show(tab)
  wait(1s)
  expect is_in_view(tab, css("#heirloom-9"), 664)
}

test "the rank doesn't take the focus from the logbook's tab, or the tab out of view" {
  set_time_limit(120s)
  (width, height) = each((390, 664), (1280, 800))
  tab = open_at(first_finds(12))
  tab.resize(width, height)
  start_show(tab)
  tab.click("Logbook")
  watch_show(tab)
  wait(1s)
  expect text(tab, "#rank") == "Beachcomber"
  expect tab.is_focused("Logbook") and is_in_view(tab, "Logbook", height)
}
