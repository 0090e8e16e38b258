import json
import test_tabs { css, open_tab, wait }
import ../helpers { open_at, start_show, text, watch_show }
import ../rules/samples

with test_tabs

test "an Enter too late or too many stays at the result, and Tab goes on from there" {
  set_time_limit(120s)
  tab = open_tab("/")
  tab.click("Indigo Bubble")
  match each("late", "twice on Skip", "twice with no show") {
    "late" => {
      start_show(tab)
      watch_show(tab)
      wait(100ms)
    }
    "twice on Skip" => {
      start_show(tab)
      tab.press_in("Skip", "enter")
    }
    else => {
      tab.set_reduced_motion(true)
      tab.press_in("Bring it home", "enter")
    }
  }

  tab.press("enter")
  expect text(tab, "#visit, #pearls") == "Visit 1 of 12 | 17 pearls"
  for button in ["Keep the Amber Bubble", "Let the tide turn"] {
    tab.press("tab")
    expect tab.is_focused(button)
  }

  tab.press("enter")
  expect text(tab, "#visit") == "Visit 2 of 12"
}

test "however the result opens, the focus is on its words, and Tab passes the ledge before the tide" {
  set_time_limit(5m)
  var season = samples.keeping_all(each(1, 4, 12))
  tab = open_at(season)
  expect season.bring_home()
  match each("skipped", "no show", "reloaded", "from another tab", "cut short by one") {
    "skipped" => {
      for step in ["Bring it home", "Skip"] { tab.click(step) }
    }
    "no show" => {
      tab.set_reduced_motion(true)
      tab.click("Bring it home")
    }
    "reloaded" => {
      tab.click("Bring it home")
      tab.reload()
    }
    "from another tab" => tab.store(:local, "summer", json.encode(season))
    else => {
      tab.click("Bring it home")
      tab.store(:local, "summer", "{json.encode(season)} ")
    }
  }

  opened = tab.screen()
  for key in ["enter", "space"] { tab.press(key) }
  expect tab.screen() == opened
  if season.is_over() {
    expect tab.is_focused(css("#rank"))
    return
  }

  expect tab.name_of(css(".result:focus")) == text(tab, "#result-title")
  expect tab.attribute(css(":focus"), "aria-describedby") == "earned aftermath"
  for nth in 1..=season.keepable().size {
    tab.press("tab")
    expect tab.is_focused(css(".keeping li:nth-child({nth}) button"))
  }

  tab.press("tab")
  expect tab.is_focused("Let the tide turn")
}

test "the last result says what's left over, and so does its card" {
  set_time_limit(120s)
  tab = open_at(samples.first_finds(12))
  expect tab.is_checked("Amber Murex")
  start_show(tab)
  watch_show(tab)
  expect text(tab, "#aftermath") == "Juno and Pip are still cramped. The Coral Miter is left over."
  expect helpers.card_text(tab, "Coral Miter", ".whereabouts") == "Left over"
  expect text(tab, "#pearls, #rank:focus") == "122 pearls | Beachcomber"
}

test "a result speaks of the tide if one is to come, and otherwise names what's left over" {
  set_time_limit(5m)

  // Visit 11's leftover is kept and set out, which leaves two shells over with seeds 1 and 5.
  var days = [samples.plain_day; 12]
  days[11].keeps = [true; 4]
  var season = samples.planned_summer(each(0..6), days, each(1, 11, 12))
  expect season.bring_home()
  tab = open_at(season)
  titles = season.unkept().map(id => season.pool().shells[id].title())
  ending = match (season.is_tide_to_come(), titles.size) {
    (true, _) => "The tide takes the {titles.join(" and ")}."
    (false, 1) => "The {titles[0]} is left over."
    else => "The {titles[0]} and {titles[1]} are left over."
  }

  expect text(tab, "#aftermath").ends_with(". {ending}")
  expect text(tab, ".result, .farewell, .family").contains("tide") == season.is_tide_to_come()
}
