import test_tabs { BrowserTab, css, open_tab, wait }
import ../helpers { open_at, start_show, text, watch_show }
import ../rules/samples

with test_tabs

// Taps a point of the window, whatever is there by now.
fn tap_at(tab: BrowserTab, x: F64, y: F64) {
  page = tab.bounding_box(css("html"))
  tab.finger_down(css("html"), x - page.x, y - page.y)
  tab.finger_up()
}

test "a tap that's too late for Skip leaves the tide and the ledge alone" {
  set_time_limit(120s)
  tab = helpers.open_on_phone(samples.third_morning())
  tab.tap("Rose Wentletrap")
  start_show(tab)
  skip = tab.bounding_box("Skip")
  watch_show(tab)
  wait(150ms)
  tap_at(tab, skip.x + skip.width / 2.0, skip.y + skip.height / 2.0)
  expect text(tab, "#visit, .kept strong") == "Visit 3 of 12 | Amber Bubble | Sky Moon Snail"
  wait(2s)
  tab.tap("Let the tide turn")
  expect text(tab, "#visit") == "Visit 4 of 12"
}

test "an Enter too late or too many stays at the result, and Tab goes on from there" {
  set_time_limit(120s)
  tab = open_tab("/")
  tab.click("Indigo Bubble")
  match each("late", "twice on Skip", "twice with no show") {
    "late" => {
      start_show(tab)
      watch_show(tab)
      wait(100ms)
    }
    "twice on Skip" => {
      start_show(tab)
      tab.press_in("Skip", "enter")
    }
    else => {
      tab.set_reduced_motion(true)
      tab.press_in("Bring it home", "enter")
    }
  }

  tab.press("enter")
  expect text(tab, "#visit, #pearls") == "Visit 1 of 12 | 17 pearls"
  for button in ["Keep the Amber Bubble", "Let the tide turn"] {
    tab.press("tab")
    expect tab.is_focused(button)
  }

  tab.press("enter")
  expect text(tab, "#visit") == "Visit 2 of 12"
}
