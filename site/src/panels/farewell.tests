import json
import test_tabs { BrowserTab, css, open_tab }
import ../helpers { bring_home, first_find, open_at, play, text }
import ../rules/samples { first_finds }
import ../rules/summer { Summer }

with test_tabs

const replay = "Replay the first summer"

fn column(tab: BrowserTab, number: Int) -> List<Int> {
  tab.texts(css("tbody tr > :nth-child({number})")).filter_map(cell => cell.to_int())
}

test "the logbook has a row for each visit" {
  tab = open_tab("/")
  tab.click("Logbook")
  expect tab.is_visible("Bring a shell home, and the visit will be written up here.")
  bring_home(tab, "Sky Miter")
  expect text(tab, "tbody tr > *") == "1 | 34 mm Sky Miter | None | 6 | 7 | 13 | 18"
}

test "the summer ends after twelve visits, with totals that agree with the notebook" {
  set_time_limit(120s)
  tab = open_tab("/")
  tab.click("Feed Fitz")
  play(tab, [first_find[..]; 12])
  expect text(tab, "#visit") == "Visit 12 of 12" and not tab.is_visible("Let the tide turn")

  tenants = tab.texts(css("article:first-child li")).map(line => "{line.cut(' ').0}")
  treasure = text(tab, "article:first-child h3")
  expect text(tab, "#treasure")
    == "The family heirloom is the {treasure}, which has housed {Set.of(tenants).size} crabs."

  tab.click("Logbook")
  (pearls, possible) = (column(tab, 6), column(tab, 7))
  perfect = List.filled_by(12, i => pearls[i] == possible[i]).count(is_equal => is_equal)
  expect text(tab, ".farewell dt") == "Pearls | Most crabs moved | Perfect visits"
  expect text(tab, ".farewell dd") == "{pearls.sum()} | 9 | {perfect}"
  expect tab.count(css(".days .perfect")) == perfect
  expect pearls.sum() < 130 and text(tab, "#rank") == "Beachcomber"

  tab.click("Play another summer")
  tab.click("Start over")
  expect text(tab, "#visit, #pearls, #rank") == "Visit 1 of 12 | 0 pearls"
}

test "a summer that's under way is only given up after a question" {
  tab = open_tab("/")
  bring_home(tab, "Sky Miter")
  tab.click("New summer")
  tab.click("Keep this one")
  expect text(tab, "#pearls") == "13 pearls"
  tab.click("New summer")
  tab.click("Start over")
  expect text(tab, "#pearls") == "0 pearls" and tab.count(css(".album li")) == 9
  expect tab.count(css(".find")) == 3
  expect text(tab, ".find strong") != "Indigo Bubble | Indigo Conch | Sky Miter"
}

test "a summer is only given up after a question, even during its last show or once it's over" {
  tab = open_at(first_finds(12))
  tab.click("Bring it home")
  played = tab.stored(:local, "summer")
  (is_skipped, button) = each(
    (false, "New summer"),
    (true, "New summer"),
    (true, "Play another summer"),
    (false, replay),
    (true, css(".tools button", text: replay)),
    (true, css(".farewell button", text: replay)),
  )
  if is_skipped { tab.click("Skip") }
  tab.click(button)
  expect text(tab, "#visit") == "Visit 12 of 12"
  tab.click("Keep this one")
  expect tab.stored(:local, "summer") == played
}

test "a tab that hasn't heard of another's summer still asks before erasing it" {
  tab = open_tab("/")
  unheard = json.encode(first_finds(12))
  tab.store(:local, "summer", unheard, is_heard: false)
  (button, question) =
    each(("New summer", "Start a new summer?"), (replay, "Replay the first summer?"))
  tab.click(button)
  expect tab.stored(:local, "summer") == unheard
  expect tab.is_visible(question)
}

test "visits that a full browser couldn't save are asked about too, and kept after a no" {
  tab = open_tab("/")
  if each(false, true) { tab.click("Feed Fitz") }
  tab.set_storage_full(true)
  bring_home(tab, "Sky Miter")
  pearls = text(tab, "#pearls")
  tab.click(each("New summer", replay))
  tab.click("Keep this one")
  expect text(tab, "#pearls") == pearls and pearls != "0 pearls"
}

test "a new summer forgets a show that's playing, and a hint" {
  tab = open_tab("/")
  tab.click("Sky Miter")
  tab.click("Bring it home")
  tab.click("New summer")
  tab.click("Start over")
  tab.click(first_find)
  expect tab.count(css("[data-shell]")) == 9
  tab.click("Hint")
  tab.click("New summer")
  expect text(tab, "#hint") == ""
}

test "a new summer leaves the logbook open, and a replay goes back to the heirlooms" {
  tab = open_tab("/")
  bring_home(tab, "Indigo Bubble")
  for step in ["Logbook", "New summer", "Start over"] { tab.click(step) }
  expect text(tab, "[role=tab][aria-selected=true]") == "Logbook"
  expect tab.is_visible("Bring a shell home, and the visit will be written up here.")
  tab.click(replay)
  expect text(tab, "[role=tab][aria-selected=true]") == "Heirlooms"
}

test "the first summer is replayed only after a yes, and then goes as it did before" {
  tab = open_tab("/")
  bring_home(tab, "Sky Miter")
  played = tab.stored(:local, "summer")
  tab.click(replay)
  if each(false, true) { tab.click("Keep this one") } else { tab.press("escape") }
  expect text(tab, "#pearls") == "13 pearls"
  tab.reload()
  expect text(tab, "#pearls") == "13 pearls" and tab.stored(:local, "summer") == played

  tab.click(replay)
  tab.click("Start over")
  expect text(tab, "#visit, #pearls") == "Visit 1 of 12 | 0 pearls"
  expect text(tab, ".find strong") == "Indigo Bubble | Indigo Conch | Sky Miter"
  bring_home(tab, "Sky Miter")
  expect tab.stored(:local, "summer") == played
  tab.click("Let the tide turn")
  tab.click("Rose Turban")
  expect text(tab, "#member-fitz .staying small") == "must grow 2 mm"
  tab.click("Feed Fitz")
  tab.click("Feed Fitz")
  expect text(tab, "#sum").ends_with("= 11 pearls")
}

test "with no find home, a replay starts at once, and looks just as it does to a newcomer" {
  tab = open_tab("/")
  newcomer = tab.screen()
  if each(false, true) { tab.click("New summer") }
  for step in [first_find, "Feed Pip", "Hint", "Another hint", "Logbook"] { tab.click(step) }

  tab.click(replay)
  expect tab.screen() == newcomer and tab.is_enabled("Hint") and tab.is_focused(css("#beach"))
  expect tab.stored(:local, "summer") == json.encode(Summer(7))
}

test "the summing-up offers a replay too" {
  tab = open_tab("/")
  newcomer = tab.screen()
  tab.store(:local, "summer", json.encode(first_finds(12)))
  bring_home(tab, first_find)
  tab.click(css(".farewell button", text: replay))
  tab.click("Start over")
  expect tab.screen() == newcomer
}

// A finished summer, whose earlier scores have been edited to come to this many pearls.
fn summer_worth(pearls: Int) -> Text {
  season = samples.brought_home(first_finds(12))
  var entries = List<Text>(), owed = pearls - season.log[11].score.pearls()
  for entry in season.log[..11] {
    share = min(owed, 18)
    score = "\{\"moved\":{share / 2},\"comfy\":{share - share / 2}}"
    entries.push("\{\"find\":{entry.find},\"score\":{score},\"best\":18}")
    owed -= share
  }

  saved = json.encode(season)
  last_entry = saved.split_text(`{"find":`).list()[12]
  saved.cut_text(`"log":[`).0 + `"log":[` + entries.join(",") + `,{"find":` + last_entry
}

test "the summing-up says how far off the next rank was, if there is one" {
  (pearls, verdict) = each(
    (129, "Beachcomber | You were 1 pearl short of Friend of the Family."),
    (155, "Friend of the Family | You were 5 pearls short of Shell Broker."),
    (160, "Shell Broker | You were 20 pearls short of Keeper of the Tides."),
    (180, "Keeper of the Tides"),
  )
  tab = open_tab("/")
  tab.store(:local, "summer", summer_worth(pearls))
  expect text(tab, "#pearls, #rank, #next-rank") == "{pearls} pearls | {verdict}"
}
