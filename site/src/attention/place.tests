// Where the end of a show leaves the player.
import json
import random
import test_tabs { BrowserTab, css, wait }
import ../helpers { Screen, card, card_text, open_show, text, watch_show }
import ../rules/crabs { Crab }
import ../rules/samples { first_finds, third_plan }
import ../rules/summer { Visit }

with test_tabs

const ask = "Ask the tide for it: Indigo Bubble"

// Asking for a box moves a test to Chromium. The simulated browser never scrolls.
fn is_in_view(tab: BrowserTab, target: Str, window_height: Int) -> Bool {
  box = tab.bounding_box(target)
  -1.0 < box.y < F64(window_height) - box.height + 1.0
}

// Turns the wheel until the target is in the middle of the window, or the page ends.
fn scroll_to(tab: BrowserTab, target: Str, window_height: Int) {
  box = tab.bounding_box(target)
  tab.scroll_by(css("html"), 0.0, box.y + (box.height - F64(window_height)) / 2.0)
  wait(500ms)
}

test "Enter asks for the shell whose button was reached during the show" {
  set_time_limit(120s)
  tab = open_show(third_plan())
  for _ in 0..40 {
    if not tab.is_focused(ask) { tab.press("tab") }
  }

  watch_show(tab)
  tab.press("enter")
  expect text(tab, "#visit") == "Visit 3 of 12"
  expect card_text(tab, "Indigo Bubble", ".asked") == "Asked for"
  tab.click("Let the tide turn")
  expect text(tab, ".find strong")
    == "Indigo Miter | Rose Star Shell | Amber Moon Snail | Indigo Bubble"
}

test "on a phone, a card that was scrolled to or clicked during the show stays in view" {
  set_time_limit(120s)
  tab = open_show(third_plan(), screen: :phone)
  bubble = css(card(tab, "Indigo Bubble"))
  scroll_to(tab, bubble, Screen.phone.height)
  if each(false, true) { tab.click(ask) }
  watch_show(tab)
  wait(1s)
  expect is_in_view(tab, bubble, Screen.phone.height)
}

test "the rank doesn't take the focus from the logbook's tab, or the tab out of view" {
  set_time_limit(120s)
  screen = each(Screen.phone, Screen.laptop)
  tab = open_show(first_finds(12), screen: screen)
  tab.click("Logbook")
  watch_show(tab)
  wait(1s)
  expect text(tab, "#rank") == "Beachcomber"
  expect tab.is_focused("Logbook") and is_in_view(tab, "Logbook", screen.height)
}

// Any write by another tab ends the show, and this one changes nothing else.
fn interrupt_show(tab: BrowserTab) {
  saved = tab.stored(:local, "summer") else panic("nothing was saved")
  tab.store(:local, "summer", "{saved} ")
  expect not tab.is_visible("Skip")
}

// Every control that's there both during a show and after it, apart from the masthead's last few.
fn controls(tab: BrowserTab) -> List<Text> {
  var targets: List<Text> = ["How to play", "Heirlooms"]
  for crab in Crab.all { targets.push(css("#member-{crab.name} .home:first-child")) }
  if tab.count(css(".album button")) > 0 {
    for title in tab.texts(css(".album h3")) { targets.push("Ask the tide for it: {title}") }
  }

  targets
}

fn expect_left_at(tab: BrowserTab, control: Str, screen: Screen, is_interrupted: Bool) {
  tab.focus(control)

  // A caption that wraps moves the page by a line, so it's the end of the show that's compared.
  var top = 0.0
  while tab.is_visible("Skip") {
    top = tab.bounding_box(control).y
    if is_interrupted { interrupt_show(tab) } else { wait(500ms) }
  }

  wait(500ms)
  expect tab.is_focused(control) and is_in_view(tab, control, screen.height)

  // The page can follow a card that has moved down the album only as far as it can scroll.
  page = tab.bounding_box(css("main"))
  is_at_foot = page.y + page.height < F64(screen.height) + 1.0
  shift = tab.bounding_box(control).y - top
  expect shift.abs() < 2.0 or (shift > 0.0 and is_at_foot)
}

// A show takes seconds in Chromium, so this draws its own few cases.
test "however a show ends, whichever control has the focus keeps it, and stays where it is" {
  set_time_limit(5m)
  draw = each(0..18)
  var rng = random.new(draw)
  screen = Screen.all[draw % 3]
  tab = open_show(first_finds(Visit(1 + rng.below(12)), seed: draw), screen: screen)
  targets = controls(tab)
  expect_left_at(tab, targets[rng.below(targets.size)], screen, draw >= 6)
}

test "a card that moves to the album's last row keeps the focus, and stays in view" {
  set_time_limit(120s)
  tab = open_show(first_finds(7, seed: 1), screen: :tall)
  expect_left_at(tab, "Ask the tide for it: Rose Conch", :tall, true)
}

// The first show puts the album in a new order, and the last puts the rank above everything.
test "someone who has scrolled to a row of the album still has one of its cards in that place" {
  set_time_limit(5m)
  tab = open_show(first_finds(each(1, 6, 12)), screen: :phone)
  row = each(1, 2, 3)
  cards = tab.texts(css(".album h3"))[2 * row..2 * row + 2].map(shell => css(card(tab, shell)))
  scroll_to(tab, cards[0], Screen.phone.height)
  top = tab.bounding_box(cards[0]).y
  interrupt_show(tab)
  wait(500ms)
  expect cards.any(target => (tab.bounding_box(target).y - top).abs() < 2.0)
}

test "someone who stays with the show, or skips it from anywhere, is taken to the result or the rank" {
  set_time_limit(5m)
  (visit, landing) = each((1, ".result:focus"), (12, "#rank:focus"))
  tab = open_show(first_finds(Visit(visit)), screen: :phone)
  match each("watch", "touch the pool", "look away and back", "skip from afar") {
    "touch the pool" => tab.click(css("#scene"))
    "look away and back" => {
      for place in [".album article:first-child", "#caption"] {
        scroll_to(tab, css(place), Screen.phone.height)
      }
    }
    "skip from afar" => {
      scroll_to(tab, css(".album article:first-child"), Screen.phone.height)
      tab.press("enter")
    }
    else => {}
  }

  if tab.is_visible("Skip") { watch_show(tab) }
  wait(500ms)
  expect is_in_view(tab, css(landing), Screen.phone.height)
}

test "in a wide window, the foot of the show's panel doesn't count as the show" {
  set_time_limit(120s)
  tab = open_show(first_finds(1), screen: :laptop)
  panel = tab.bounding_box(css(".commentary"))
  tab.scroll_by(css("html"), 0.0, panel.y + panel.height - 60.0)
  wait(500ms)
  top = tab.bounding_box(css("#chapters")).y
  interrupt_show(tab)
  wait(500ms)
  expect (tab.bounding_box(css("#chapters")).y - top).abs() < 2.0
  expect not tab.is_focused(css(".result"))
}

test "being left alone after one show doesn't carry over to the next" {
  set_time_limit(120s)
  tab = open_show(first_finds(1), screen: :laptop)
  tab.focus("Logbook")
  if each(false, true) {
    interrupt_show(tab)
    tab.press_in("Let the tide turn", "enter")
  } else {
    tab.store(:local, "summer", json.encode(first_finds(2)))
  }

  helpers.bring_home(tab, "Rose Turban")
  expect tab.is_focused(css(".result"))
}
