// A new summer, a replay, and the question that comes before either.
import json
import test_tabs { css, open_tab }
import ./helpers { bring_home, first_find, open_at, text }
import ./rules/samples { first_finds }
import ./rules/summer { Summer }

with test_tabs

const replay = "Replay the first summer"

test "a summer that's under way is only given up after a question" {
  tab = open_tab("/")
  bring_home(tab, "Sky Miter")
  tab.click("New summer")
  tab.click("Keep this one")
  expect text(tab, "#pearls") == "13 pearls"
  tab.click("New summer")
  tab.click("Start over")
  expect text(tab, "#pearls") == "0 pearls" and tab.count(css(".album li")) == 9
  expect tab.count(css(".find")) == 3
  expect text(tab, ".find strong") != "Indigo Bubble | Indigo Conch | Sky Miter"
}

test "a summer is only given up after a question, even during its last show or once it's over" {
  tab = open_at(first_finds(12))
  tab.click("Bring it home")
  played = tab.stored(:local, "summer")
  (is_skipped, button) = each(
    (false, "New summer"),
    (true, "New summer"),
    (true, "Play another summer"),
    (false, replay),
    (true, css(".tools button", text: replay)),
    (true, css(".farewell button", text: replay)),
  )
  if is_skipped { tab.click("Skip") }
  tab.click(button)
  expect text(tab, "#visit") == "Visit 12 of 12"
  tab.click("Keep this one")
  expect tab.stored(:local, "summer") == played
}

test "a tab that hasn't heard of another's summer still asks before erasing it" {
  tab = open_tab("/")
  unheard = json.encode(first_finds(12))
  tab.store(:local, "summer", unheard, is_heard: false)
  (button, question) =
    each(("New summer", "Start a new summer?"), (replay, "Replay the first summer?"))
  tab.click(button)
  expect tab.stored(:local, "summer") == unheard
  expect tab.is_visible(question)
}

test "visits that a full browser couldn't save are asked about too, and kept after a no" {
  tab = open_tab("/")
  if each(false, true) { tab.click("Feed Fitz") }
  tab.set_storage_full(true)
  bring_home(tab, "Sky Miter")
  pearls = text(tab, "#pearls")
  tab.click(each("New summer", replay))
  tab.click("Keep this one")
  expect text(tab, "#pearls") == pearls and pearls != "0 pearls"
}

test "a new summer forgets a show that's playing, and a hint" {
  tab = open_tab("/")
  tab.click("Sky Miter")
  tab.click("Bring it home")
  tab.click("New summer")
  tab.click("Start over")
  tab.click(first_find)
  expect tab.count(css("[data-shell]")) == 9
  tab.click("Hint")
  tab.click("New summer")
  expect text(tab, "#hint") == ""
}

test "a new summer leaves the logbook open, and a replay goes back to the heirlooms" {
  tab = open_tab("/")
  bring_home(tab, "Indigo Bubble")
  for step in ["Logbook", "New summer", "Start over"] { tab.click(step) }
  expect text(tab, "[role=tab][aria-selected=true]") == "Logbook"
  expect tab.is_visible("Bring a shell home, and the visit will be written up here.")
  tab.click(replay)
  expect text(tab, "[role=tab][aria-selected=true]") == "Heirlooms"
}

test "the first summer is replayed only after a yes, and then goes as it did before" {
  tab = open_tab("/")
  bring_home(tab, "Sky Miter")
  played = tab.stored(:local, "summer")
  tab.click(replay)
  if each(false, true) { tab.click("Keep this one") } else { tab.press("escape") }
  expect text(tab, "#pearls") == "13 pearls"
  tab.reload()
  expect text(tab, "#pearls") == "13 pearls" and tab.stored(:local, "summer") == played

  tab.click(replay)
  tab.click("Start over")
  expect text(tab, "#visit, #pearls") == "Visit 1 of 12 | 0 pearls"
  expect text(tab, ".find strong") == "Indigo Bubble | Indigo Conch | Sky Miter"
  bring_home(tab, "Sky Miter")
  expect tab.stored(:local, "summer") == played
  tab.click("Let the tide turn")
  tab.click("Rose Turban")
  expect text(tab, "#member-fitz .staying small") == "must grow 2 mm"
  tab.click("Feed Fitz")
  tab.click("Feed Fitz")
  expect text(tab, "#sum").ends_with("= 11 pearls")
}

test "with no find home, a replay starts at once, and looks just as it does to a newcomer" {
  tab = open_tab("/")
  newcomer = tab.screen()
  if each(false, true) { tab.click("New summer") }
  for step in [first_find, "Feed Pip", "Hint", "Another hint", "Logbook"] { tab.click(step) }

  tab.click(replay)
  expect tab.screen() == newcomer and tab.is_enabled("Hint") and tab.is_focused(css("#beach"))
  expect tab.stored(:local, "summer") == json.encode(Summer(7))
}

test "the summing-up offers a replay too" {
  tab = open_tab("/")
  newcomer = tab.screen()
  tab.store(:local, "summer", json.encode(first_finds(12)))
  bring_home(tab, first_find)
  tab.click(css(".farewell button", text: replay))
  tab.click("Start over")
  expect tab.screen() == newcomer
}
