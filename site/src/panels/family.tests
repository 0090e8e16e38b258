import json
import test_tabs { BrowserTab, css, open_tab }
import ../helpers { bring_home, open_at, text }
import ../rules/samples { after_finds, choosing }
import ../rules/summer { Summer }

with test_tabs

test "each crab is listed with its size, its likes and its opinion of its home" {
  tab = open_tab("/")
  expect text(tab, ".who strong")
    == "Duchess | Barnaby | Marge | Otis | Clem | Fitz | Juno | Wren | Pip"
  expect text(tab, ".home .hearts") == "♥4 | ♥4 | ♥2 | ♥9 | ♥8 | ♥10 | ♥3 | ♥4 | ♥1"
  expect text(tab, "#member-pip :is(.size, .likes, .likes b, .home)")
    == "14 mm | likes heavy · narrow · spiky | heavy | ♥1 bursting 11 mm Bubble"
  expect text(tab, ".family li:not(:has(.face .sweat)) .who strong") == "Otis | Clem | Fitz"
}

test "a snack for Fitz brings Fitz into the chain, and undoing it takes Fitz out" {
  tab = open_tab("/")
  tab.click("Indigo Bubble")
  tab.click("Feed Fitz")
  expect text(tab, "#member-fitz .home") == "♥6 tight 23 mm Crown | ♥9 snug 26 mm Star Shell"
  expect text(tab, "#sum, #par, #snacks")
    == "9 would move + 9 with room = 18 pearls | ★ Today's best | 2 snacks left"
  tab.click("Undo a snack for Fitz")
  expect text(tab, "#member-fitz .home, #snacks") == "3 snacks left | ♥10 snug 23 mm Crown"
}

test "a crab can be fed in the picture, by its body or its shell, until the snacks run out" {
  tab = open_tab("/")
  tab.click(css("[data-crab=Pip] .name"))
  tab.click(css("[data-shell='Amber Bubble'] .shell"))
  tab.click("Feed Pip")
  expect tab.is_disabled("Feed Otis")
  tab.click(css("[data-crab=Pip] .name"))
  expect text(tab, "#member-pip .size") == "17 mm"
  expect tab.is_visible("That's all three snacks. Undo one to feed someone else.")
}

test "on a phone, the message that the snacks have run out is wholly above the forecast's bar" {
  set_time_limit(120s)
  tab = open_tab("/")
  tab.resize(390, 664)
  for step in ["Indigo Bubble", "Feed Pip", "Feed Pip", "Feed Pip"] { tab.click(step) }
  tab.click(css("[data-crab=Pip] .name"))
  test_tabs.wait(1s)
  expect tab.is_visible("That's all three snacks. Undo one to feed someone else.")
  expect text(tab, "#tally") == "Forecast: 15 of 18 possible pearls"
  message = tab.bounding_box(css(".toast"))
  expect 0.0 <= message.y and message.y + message.height <= tab.bounding_box(css("#tally")).y
}

test "feeding ends when the find comes home, and starts afresh after the tide" {
  tab = open_tab("/")
  tab.click("Feed Pip")
  bring_home(tab, "Sky Miter")
  tab.click(css("[data-crab=Pip] .name"))
  expect text(tab, "#member-pip .size") == "15 mm" and not tab.is_visible("Feed Pip")
  tab.click("Let the tide turn")
  expect text(tab, "#snacks") == "3 snacks left"
  expect text(tab, "[data-crab=Pip] .gain, #member-pip .size") is "+2 mm | 17 mm" | "+3 mm | 18 mm"
}

test "the family is listed by its sizes this morning, and a snack doesn't move a row" {
  tab = open_tab("/")
  tab.store(:local, "summer", json.encode(Summer(7)).replace("20,17,14]", "20,17,18]"))
  tab.click("Feed Wren")
  tab.click("Feed Wren")
  expect text(tab, ".who strong, .who .size").ends_with("Pip | 18 mm | Wren | 19 mm")
}

fn excuse(tab: BrowserTab, crab: Crab) -> Text { text(tab, "#member-{crab.name} .staying small") }

test "a crab that no snacks would move isn't told to grow" {
  tab = open_at(choosing(after_finds(["Indigo Bubble"]), "Amber Auger"))
  expect text(tab, "#sum").ends_with("= 13 pearls")
  expect excuse(tab, :pip) == "nothing fits"
  expect excuse(tab, :wren) == "Fitz picks first" and excuse(tab, :clem) == "best offer is ♥8"
}

test "the advice counts down as the crab is fed, and then it moves" {
  tab = open_at(choosing(after_finds(["Sky Miter"]), "Rose Turban"))
  expect excuse(tab, :fitz) == "must grow 2 mm" and excuse(tab, :duchess) == "nothing big enough"
  for crab in [Crab.juno, :wren, :pip] { expect excuse(tab, crab) == "nothing fits" }
  tab.click("Feed Fitz")
  expect excuse(tab, :fitz) == "must grow 1 mm"
  tab.click("Feed Fitz")
  expect tab.count(css("#member-fitz .arrow")) == 1 and text(tab, "#sum").ends_with("= 11 pearls")
}

test "the advice asks for no more snacks than are left, and stays once the find is home" {
  tab = open_at(choosing(after_finds(["Sky Miter"]), "Rose Turban"))
  tab.click("Feed Pip")
  tab.click("Feed Pip")
  expect excuse(tab, :fitz) == "nothing fits"
  tab.click("Undo a snack for Pip")
  expect excuse(tab, :fitz) == "must grow 2 mm"
  forecast = text(tab, ".staying small")
  tab.click("Bring it home")
  expect text(tab, ".staying small") == forecast
  tab.click("Skip")
  expect text(tab, ".staying small") == forecast
}

test "the advice is what it takes to move, which can be more than it takes to carry a shell" {
  tab = open_at(
    choosing(after_finds(["Sky Miter", "Amber Auger", "Lemon Murex"]), "Violet Moon Snail")
  )
  expect excuse(tab, :otis) == "must grow 3 mm"
  for _ in 0..3 { tab.click("Feed Otis") }
  expect tab.count(css("#member-otis .arrow")) == 1 and text(tab, "#sum").ends_with("= 15 pearls")
}
