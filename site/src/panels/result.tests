import json
import test_tabs { BrowserTab, css, open_tab, wait }
import ../helpers { open_at, start_show, text, watch_show }
import ../rules/samples

with test_tabs

// Taps a point of the window, whatever is there by now.
fn tap_at(tab: BrowserTab, x: F64, y: F64) {
  page = tab.bounding_box(css("html"))
  tab.finger_down(css("html"), x - page.x, y - page.y)
  tab.finger_up()
}

fn click_at(tab: BrowserTab, x: F64, y: F64) {
  page = tab.bounding_box(css("html"))
  tab.point_at(css("html"), x - page.x, y - page.y)
  tab.pointer_down()
  tab.pointer_up()
}

test "a tap that's too late for Skip leaves the tide and the ledge alone" {
  set_time_limit(120s)
  tab = helpers.open_on_phone(samples.third_morning())
  tab.tap("Rose Wentletrap")
  start_show(tab)
  skip = tab.bounding_box("Skip")
  watch_show(tab)
  wait(150ms)
  tap_at(tab, skip.x + skip.width / 2.0, skip.y + skip.height / 2.0)
  expect text(tab, "#visit, .kept strong") == "Visit 3 of 12 | Amber Bubble | Sky Moon Snail"
  wait(2s)
  tab.tap("Let the tide turn")
  expect text(tab, "#visit") == "Visit 4 of 12"
}

test "an Enter too late or too many stays at the result, and Tab goes on from there" {
  set_time_limit(120s)
  tab = open_tab("/")
  tab.click("Indigo Bubble")
  match each("late", "twice on Skip", "twice with no show") {
    "late" => {
      start_show(tab)
      watch_show(tab)
      wait(100ms)
    }
    "twice on Skip" => {
      start_show(tab)
      tab.press_in("Skip", "enter")
    }
    else => {
      tab.set_reduced_motion(true)
      tab.press_in("Bring it home", "enter")
    }
  }

  tab.press("enter")
  expect text(tab, "#visit, #pearls") == "Visit 1 of 12 | 17 pearls"
  for button in ["Keep the Amber Bubble", "Let the tide turn"] {
    tab.press("tab")
    expect tab.is_focused(button)
  }

  tab.press("enter")
  expect text(tab, "#visit") == "Visit 2 of 12"
}

test "however the result opens, the focus is on its words, and Tab passes the ledge before the tide" {
  set_time_limit(5m)
  var season = samples.keeping_all(each(1, 4, 12))
  tab = open_at(season)
  expect season.bring_home()
  match each("skipped", "no show", "reloaded", "from another tab", "cut short by one") {
    "skipped" => {
      for step in ["Bring it home", "Skip"] { tab.click(step) }
    }
    "no show" => {
      tab.set_reduced_motion(true)
      tab.click("Bring it home")
    }
    "reloaded" => {
      tab.click("Bring it home")
      tab.reload()
    }
    "from another tab" => tab.store(:local, "summer", json.encode(season))
    else => {
      tab.click("Bring it home")
      tab.store(:local, "summer", "{json.encode(season)} ")
    }
  }

  opened = tab.screen()
  for key in ["enter", "space"] { tab.press(key) }
  expect tab.screen() == opened
  if season.is_over() {
    expect tab.is_focused(css("#rank"))
    return
  }

  expect tab.name_of(css(".result:focus")) == text(tab, "#result-title")
  expect tab.attribute(css(":focus"), "aria-describedby") == "earned aftermath"
  for nth in 1..=season.keepable().size {
    tab.press("tab")
    expect tab.is_focused(css(".keeping li:nth-child({nth}) button"))
  }

  tab.press("tab")
  expect tab.is_focused("Let the tide turn")
}

test "for the result's first second, no part of the button that has just gone does anything" {
  set_time_limit(5m)
  tab = helpers.open_on_phone(samples.keeping_all(each(2, 3, 7, 12)), width: each(360, 1280))
  button = each("Skip", "Bring it home")
  tab.set_reduced_motion(button != "Skip")
  if button == "Skip" { start_show(tab) }
  tab.focus(button)
  box = tab.bounding_box(button)
  tab.press("enter")
  (opened, focused) = (tab.screen(), tab.name_of(css(":focus")))

  // The first press comes after the half second in which Stet drops a double click by itself.
  wait(600ms)
  for (across, down) in [(0.5, 0.5), (0.05, 0.05), (0.95, 0.05), (0.05, 0.95), (0.95, 0.95)] {
    (x, y) = (box.x + across * box.width, box.y + down * box.height)
    tap_at(tab, x, y)
    click_at(tab, x, y)
    expect tab.screen() == opened and tab.name_of(css(":focus")) == focused
  }
}

test "only that spot is dead, and only for that second" {
  set_time_limit(120s)
  tab = helpers.open_on_phone(samples.third_morning())
  tab.tap("Rose Wentletrap")
  start_show(tab)
  skip = tab.bounding_box("Skip")
  tab.press_in("Skip", "enter")
  tab.scroll_by(css("html"), 0.0, tab.bounding_box("Let the tide turn").y - skip.y)
  expect tab.bounding_box("Let the tide turn").overlaps(skip)
  (delay, x, visit) = each(
    (950ms, skip.x + 5.0, "Visit 3 of 12"),
    (1050ms, skip.x + 5.0, "Visit 4 of 12"),
    (0ms, skip.x - 30.0, "Visit 4 of 12"),
  )
  wait(delay)
  tap_at(tab, x, skip.y + 10.0)
  expect text(tab, "#visit") == visit
}

test "the last result says what's left over, and so does its card" {
  set_time_limit(120s)
  tab = open_at(samples.first_finds(12))
  expect tab.is_checked("Amber Murex")
  start_show(tab)
  watch_show(tab)
  expect text(tab, "#aftermath") == "Juno and Pip are still cramped. The Coral Miter is left over."
  expect helpers.card_text(tab, "Coral Miter", ".whereabouts") == "Left over"
  expect text(tab, "#pearls, #rank:focus") == "122 pearls | Beachcomber"
}

test "a result speaks of the tide if one is to come, and otherwise names what's left over" {
  set_time_limit(5m)

  // Visit 11's leftover is kept and set out, which leaves two shells over with seeds 1 and 5.
  var days = [samples.plain_day; 12]
  days[11].keeps = [true; 4]
  var season = samples.planned_summer(each(0..6), days, each(1, 11, 12))
  expect season.bring_home()
  tab = open_at(season)
  titles = season.unkept().map(id => season.pool().shells[id].title())
  ending = match (season.is_tide_to_come(), titles.size) {
    (true, _) => "The tide takes the {titles.join(" and ")}."
    (false, 1) => "The {titles[0]} is left over."
    else => "The {titles[0]} and {titles[1]} are left over."
  }

  expect text(tab, "#aftermath").ends_with(". {ending}")
  expect text(tab, ".result, .farewell, .family").contains("tide") == season.is_tide_to_come()
}
