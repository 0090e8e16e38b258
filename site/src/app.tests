import test_tabs { css, open_tab, wait }
import ./helpers { bring_home, text }
import ./rules/samples

with test_tabs

test "the pool shows nine crabs in nine shells, and the six cramped ones sweat" {
  tab = open_tab("/")
  expect tab.count(css("[data-crab]")) == 9 and tab.count(css("[data-shell]")) == 9
  expect tab.texts(css("[data-crab]:has(.sweat) .name"))
    == ["Duchess", "Barnaby", "Marge", "Juno", "Wren", "Pip"]
}

test "the first visit goes as README.md tells it" {
  tab = open_tab("/")
  tab.click("Indigo Bubble")
  expect text(tab, "#sum") == "8 would move + 9 with room = 17 pearls"
  expect text(tab, ".family li:has(.staying) .who strong") == "Fitz"
  tab.click(each("Feed Fitz", css("[data-crab=Fitz] .name")))
  expect text(tab, "#sum") == "9 would move + 9 with room = 18 pearls"
  for step in ["Bring it home", "Skip"] { tab.click(step) }
  expect text(tab, "#result-title") == "All nine moved house!"
  tab.click("Let the tide turn")
  expect text(tab, "#visit") == "Visit 2 of 12"
}

test "nothing can come home until a find is chosen" {
  tab = open_tab("/")
  expect text(tab, ".find strong") == "Indigo Bubble | Indigo Conch | Sky Miter"
  expect text(tab, ".find span span") == "40 mm | 34 mm | 34 mm"
  expect text(tab, ".find small")
    == "light · narrow · dome | heavy · narrow · spiky | heavy · narrow · spire"
  expect tab.is_disabled("Bring it home")
  tab.click("Sky Miter")
  expect tab.is_enabled("Bring it home")
}

test "the forecast follows the choice, and comes true" {
  tab = open_tab("/")

  // The miter is too small for Duchess and Barnaby, and Fitz already has a dream home.
  tab.click("Sky Miter")
  expect text(tab, "#sum") == "6 would move + 7 with room = 13 pearls"
  tab.click("Indigo Bubble")
  expect text(tab, "#sum, #par") == "8 would move + 9 with room = 17 pearls | 18 possible"
  expect text(tab, "#pearls") == "0 pearls"

  tab.click("Bring it home")
  tab.click("Skip")
  expect text(tab, "#pearls, #result-title, #earned")
    == "17 pearls | A chain of 8! | 17 of 18 possible pearls"
  expect text(tab, "#aftermath") == "Everyone has room. The tide takes the Amber Bubble."
  expect not tab.is_visible("Bring it home")
}

test "the tide brings the next visit, with nothing chosen" {
  tab = open_tab("/")
  bring_home(tab, "Sky Miter")
  expect text(tab, "#aftermath").starts_with("Duchess and Barnaby are still cramped.")
  tab.press_in("Let the tide turn", "enter")
  expect text(tab, "#visit, #pearls") == "Visit 2 of 12 | 13 pearls"
  expect tab.is_disabled("Bring it home") and tab.is_focused(css("#beach"))
}

test "on a phone the page fits, the forecast shows while feeding, and the show is in view" {
  set_time_limit(120s)
  tab = open_tab("/")
  tab.resize(360, 700)
  tab.click("Indigo Bubble")
  expect text(tab, "#tally") == "Forecast: 17 of 18 possible pearls"
  tab.click("Feed Fitz")
  expect text(tab, "#tally") == "Forecast: 18 of 18 possible pearls"
  expect 0.0 < tab.bounding_box(css("#tally")).y < 680.0
  expect not tab.overflows_horizontally(css("html"))
  tab.click("Bring it home")
  wait(500ms)
  expect -1.0 <= tab.bounding_box(css("#scene")).y < 500.0
}

test "on a phone the forecast has a bar at the window's foot, which covers nothing that Tab reaches" {
  set_time_limit(5m)
  tab = helpers.open_at(samples.fourth_morning())
  tab.resize(390, 600)
  tab.set_frame_rate(10)
  for step in ["Rose Star Shell", "Indigo Bubble"] { tab.click(step) }
  expect text(tab, "#tally") == "Forecast: 17 of 18 possible pearls"
  for _ in 0..28 {
    tab.press("tab")
    bar = tab.bounding_box(css("#tally"))
    expect bar.x == 0.0 and bar.width == tab.bounding_box(css("html")).width
    expect bar.y + bar.height == 600.0
    expect not tab.bounding_box(css(":focus")).overlaps(bar)
  }

  // The end of the page can be scrolled clear of it too.
  tab.scroll_by(css("html"), 0.0, 9000.0)
  wait(500ms)
  notebook = tab.bounding_box(css("#notebook"))
  expect notebook.y + notebook.height <= tab.bounding_box(css("#tally")).y
}

test "the ledge's controls fit a phone" {
  set_time_limit(120s)
  tab = helpers.open_at(samples.fourth_morning())
  tab.resize(390, 800)
  for step in [
    "Rose Star Shell",
    "Indigo Bubble",
    "Bring it home",
    "Skip",
    "Keep the Rose Conch",
    "Logbook",
  ] {
    tab.click(step)
    expect not tab.overflows_horizontally(css("html"))
  }
}

test "on a laptop, feeding moves no row, and the first result keeps the pool in view" {
  set_time_limit(120s)
  tab = helpers.open_at(samples.fourth_morning())
  tab.resize(1366, 768)
  rows = tab.bounding_box(css(".family ol")).height
  for step in ["Rose Star Shell", "Indigo Bubble", "Feed Otis"] { tab.click(step) }
  expect tab.bounding_box(css(".family ol")).height == rows

  for step in ["Replay the first summer", "Start over"] { tab.click(step) }
  bring_home(tab, "Indigo Bubble")
  expect tab.is_focused(css(".result")) and tab.bounding_box(css("#scene")).y >= 0.0
}

test "random clicking never breaks the page" {
  set_time_limit(120s)
  tab = open_tab("/")
  tab.set_frame_rate(4)
  tab.run_random_steps(120)
  expect tab.count(css("[data-crab]")) == 9
}
