// A click or a tap that comes too late for the button that it was meant for.
import test_tabs { BrowserTab, css, open_tab, wait }
import ../helpers { start_show, text, watch_show }
import ../rules/samples

with test_tabs

// Taps a point of the window, whatever is there by now.
fn tap_at(tab: BrowserTab, x: F64, y: F64) {
  page = tab.bounding_box(css("html"))
  tab.finger_down(css("html"), x - page.x, y - page.y)
  tab.finger_up()
}

fn click_at(tab: BrowserTab, x: F64, y: F64) {
  page = tab.bounding_box(css("html"))
  tab.point_at(css("html"), x - page.x, y - page.y)
  tab.pointer_down()
  tab.pointer_up()
}

test "a tap that's too late for Skip leaves the tide and the ledge alone" {
  set_time_limit(120s)
  tab = helpers.open_on_phone(samples.third_morning())
  tab.tap("Rose Wentletrap")
  start_show(tab)
  skip = tab.bounding_box("Skip")
  watch_show(tab)
  wait(150ms)
  tap_at(tab, skip.x + skip.width / 2.0, skip.y + skip.height / 2.0)
  expect text(tab, "#visit, .kept strong") == "Visit 3 of 12 | Amber Bubble | Sky Moon Snail"
  wait(2s)
  tab.tap("Let the tide turn")
  expect text(tab, "#visit") == "Visit 4 of 12"
}

test "for the result's first second, no part of the button that has just gone does anything" {
  set_time_limit(5m)
  tab = helpers.open_on_phone(samples.keeping_all(each(2, 3, 7, 12)), width: each(360, 1280))
  button = each("Skip", "Bring it home")
  tab.set_reduced_motion(button != "Skip")
  if button == "Skip" { start_show(tab) }
  tab.focus(button)
  box = tab.bounding_box(button)
  tab.press("enter")
  (opened, focused) = (tab.screen(), tab.name_of(css(":focus")))

  // The first press comes after the half second in which Stet drops a double click by itself.
  wait(600ms)
  for (across, down) in [(0.5, 0.5), (0.05, 0.05), (0.95, 0.05), (0.05, 0.95), (0.95, 0.95)] {
    (x, y) = (box.x + across * box.width, box.y + down * box.height)
    tap_at(tab, x, y)
    click_at(tab, x, y)
    expect tab.screen() == opened and tab.name_of(css(":focus")) == focused
  }
}

test "only that spot is dead, and only for that second" {
  set_time_limit(120s)
  tab = helpers.open_on_phone(samples.third_morning())
  tab.tap("Rose Wentletrap")
  start_show(tab)
  skip = tab.bounding_box("Skip")
  tab.press_in("Skip", "enter")
  tab.scroll_by(css("html"), 0.0, tab.bounding_box("Let the tide turn").y - skip.y)
  expect tab.bounding_box("Let the tide turn").overlaps(skip)
  (delay, x, visit) = each(
    (950ms, skip.x + 5.0, "Visit 3 of 12"),
    (1050ms, skip.x + 5.0, "Visit 4 of 12"),
    (0ms, skip.x - 30.0, "Visit 4 of 12"),
  )
  wait(delay)
  tap_at(tab, x, skip.y + 10.0)
  expect text(tab, "#visit") == visit
}

test "a double click on Bring it home neither skips the show nor pays twice" {
  tab = open_tab("/")
  tab.click("Sky Miter")
  tab.double_click("Bring it home")
  tab.click("Skip")
  expect text(tab, "#visit, #pearls") == "Visit 1 of 12 | 13 pearls"
}

test "nor does it keep a shell or turn the tide, for someone who gets no show" {
  set_time_limit(120s)
  tab = open_tab("/")
  tab.resize(1366, 768)
  tab.set_reduced_motion(true)
  tab.click("Indigo Bubble")
  pressed = tab.bounding_box("Bring it home")
  tab.click("Bring it home")
  for button in ["Let the tide turn", "Keep the Amber Bubble"] {
    expect not tab.bounding_box(button).overlaps(pressed)
  }
}
