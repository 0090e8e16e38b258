import json
import test_tabs { BrowserTab, css, open_tab }
import ../helpers { bring_home, open_at, text }
import ../rules/samples { fourth_morning, third_morning }

with test_tabs

const full = "The ledge is full. It holds two shells, so let one go first."

fn kept(tab: BrowserTab) -> Text { text(tab, ".kept strong") }

test "a leftover is kept only on request, which can be undone, and the result and album follow" {
  tab = open_tab("/")
  bring_home(tab, "Indigo Bubble")
  untouched = tab.screen()
  expect text(tab, ".spare :is(strong, small, em)")
    == "Amber Bubble | 11 mm · light · narrow · dome | too small for anyone | For the tide"
  tab.click("Keep the Amber Bubble")
  expect text(tab, "#pearls, #aftermath, .fate small, #heirloom-8 .whereabouts")
    == "17 pearls | Everyone has room. The tide takes nothing. | On the ledge | On the ledge"
  tab.click("Let go of the Amber Bubble")
  expect tab.screen() == untouched
}

test "a third shell is refused until a spare is let go, and the choices survive a reload" {
  tab = open_at(third_morning())
  bring_home(tab, "Rose Wentletrap")
  expect text(tab, "#pearls") == "32 pearls" and not tab.is_visible(full)
  expect text(tab, ".spare:has(em) strong") == "Amber Bubble"
  tab.click("Keep the Indigo Bubble")
  expect tab.is_visible(full) and kept(tab) == "Amber Bubble | Sky Moon Snail"
  tab.click("Let go of the Amber Bubble")
  expect text(tab, "#aftermath").ends_with("The tide takes the Indigo Bubble and Amber Bubble.")
  tab.click("Keep the Indigo Bubble")
  tab.reload()
  expect kept(tab) == "Indigo Bubble | Sky Moon Snail"
  expect text(tab, "#aftermath").ends_with("The tide takes the Amber Bubble.")
  expect text(tab, "#pearls, #earned") == "32 pearls | 4 of 17 possible pearls"
  expect text(tab, "#heirloom-8 .whereabouts") == "Out with the tide"
  tab.click("Let the tide turn")
  expect text(tab, ".find strong") == "Indigo Miter | Rose Star Shell | Amber Moon Snail"
  expect tab.stored(:local, "summer") == json.encode(fourth_morning())
}

test "the keyboard can keep a shell and let it go, without losing its place" {
  tab = open_tab("/")
  bring_home(tab, "Indigo Bubble")
  tab.press("shift+tab")
  tab.press("enter")
  expect kept(tab) == "Amber Bubble" and tab.is_focused("Let go of the Amber Bubble")
  tab.press("space")
  expect kept(tab) == "" and tab.is_focused("Keep the Amber Bubble")
}

test "two tabs can't both fill the ledge's last place" {
  var season = fourth_morning()
  season.set_out(9)
  season.choose(samples.named(season, "Rose Star Shell"))
  expect season.bring_home()
  tab = open_at(season)
  expect season.keep(samples.named(season, "Rose Conch"))
  tab.store(:local, "summer", json.encode(season), is_heard: false)
  tab.click("Keep the Indigo Whelk")
  expect tab.is_visible(full) and kept(tab) == "Rose Conch | Sky Moon Snail"
}

test "there's nothing to keep after visit 12" {
  tab = open_at(
    samples.planned_summer(
      7,
      [samples.Day { snacks: [none; 3], pick: 0, keeps: [true; 4] }; 12],
      12,
    )
  )
  bring_home(tab, css(".find:first-child input"))
  expect tab.is_visible(css(".result")) and tab.count(css(".keeping")) == 0
}

// The page wrote this before there was a ledge, just after the Indigo Bubble came home.
const old_save: [u8] = embed "../rules/golden/before_the_ledge.json"

test "an older save loads with a bare ledge, and a replay leaves it bare again" {
  tab = open_tab("/")
  tab.store(:local, "summer", old_save.utf8_lossy())
  tab.reload()
  expect text(tab, "#pearls") == "17 pearls" and kept(tab) == ""
  tab.click("Keep the Amber Bubble")
  expect kept(tab) == "Amber Bubble"
  tab.click("Replay the first summer")
  tab.click("Start over")
  bring_home(tab, "Indigo Bubble")
  expect kept(tab) == "" and text(tab, "#places").starts_with("has 0 of 2 places filled.")
}

test "a save with a third spare, the same one twice, a home or a find is refused as damaged" {
  warning = "Your saved summer couldn't be read, so this is a fresh one."
  tab = open_at(fourth_morning())
  expect text(tab, "#visit") == "Visit 4 of 12" and not tab.is_visible(warning)
  damage = each("[2,9,8]", "[2,2]", "[2,0]", "[2,18]")
  tab.store(:local, "summer", json.encode(fourth_morning()).replace("[2,9]", damage))
  tab.reload()
  expect text(tab, "#visit") == "Visit 1 of 12" and tab.is_visible(warning)
}
