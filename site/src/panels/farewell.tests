import json
import test_tabs { BrowserTab, css, open_tab }
import ../helpers { first_find, play, text }
import ../rules/samples { first_finds }

with test_tabs

fn column(tab: BrowserTab, number: Int) -> List<Int> {
  tab.texts(css("tbody tr > :nth-child({number})")).filter_map(cell => cell.to_int())
}

test "the summer ends after twelve visits, with totals that agree with the notebook" {
  set_time_limit(120s)
  tab = open_tab("/")
  tab.click("Feed Fitz")
  play(tab, [first_find[..]; 12])
  expect text(tab, "#visit") == "Visit 12 of 12" and not tab.is_visible("Let the tide turn")

  tenants = tab.texts(css("article:first-child li")).map(line => "{line.cut(' ').0}")
  treasure = text(tab, "article:first-child h3")
  expect text(tab, "#treasure")
    == "The family heirloom is the {treasure}, which has housed {Set.of(tenants).size} crabs."

  tab.click("Logbook")
  (pearls, possible) = (column(tab, 6), column(tab, 7))
  perfect = List.filled_by(12, i => pearls[i] == possible[i]).count(is_equal => is_equal)
  expect text(tab, ".farewell dt") == "Pearls | Most crabs moved | Perfect visits"
  expect text(tab, ".farewell dd") == "{pearls.sum()} | 9 | {perfect}"
  expect tab.count(css(".days .perfect")) == perfect
  expect pearls.sum() < 130 and text(tab, "#rank") == "Beachcomber"

  tab.click("Play another summer")
  tab.click("Start over")
  expect text(tab, "#visit, #pearls, #rank") == "Visit 1 of 12 | 0 pearls"
}

// A finished summer, whose earlier scores have been edited to come to this many pearls.
fn summer_worth(pearls: Int) -> Text {
  season = samples.brought_home(first_finds(12))
  var entries = List<Text>(), owed = pearls - season.log[11].score.pearls()
  for entry in season.log[..11] {
    share = min(owed, 18)
    score = "\{\"moved\":{share / 2},\"comfy\":{share - share / 2}}"
    entries.push("\{\"find\":{entry.find},\"score\":{score},\"best\":18}")
    owed -= share
  }

  saved = json.encode(season)
  last_entry = saved.split_text(`{"find":`).list()[12]
  saved.cut_text(`"log":[`).0 + `"log":[` + entries.join(",") + `,{"find":` + last_entry
}

test "the summing-up says how far off the next rank was, if there is one" {
  (pearls, verdict) = each(
    (129, "Beachcomber | You were 1 pearl short of Friend of the Family."),
    (155, "Friend of the Family | You were 5 pearls short of Shell Broker."),
    (160, "Shell Broker | You were 20 pearls short of Keeper of the Tides."),
    (180, "Keeper of the Tides"),
  )
  tab = open_tab("/")
  tab.store(:local, "summer", summer_worth(pearls))
  expect text(tab, "#pearls, #rank, #next-rank") == "{pearls} pearls | {verdict}"
}
