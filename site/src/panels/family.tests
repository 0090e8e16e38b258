import json
import test_tabs { css, open_tab }
import ../helpers { bring_home, text }
import ../rules/summer { Summer }

with test_tabs

test "each crab is listed with its size, its likes and its opinion of its home" {
  tab = open_tab("/")
  expect text(tab, ".who strong")
    == "Duchess | Barnaby | Marge | Otis | Clem | Fitz | Juno | Wren | Pip"
  expect text(tab, ".home .hearts") == "♥4 | ♥4 | ♥2 | ♥9 | ♥8 | ♥10 | ♥3 | ♥4 | ♥1"
  expect text(tab, "#member-pip :is(.size, .likes, .likes b, .home)")
    == "14 mm | likes heavy · narrow · spiky | heavy | ♥1 bursting 11 mm Bubble"
  expect text(tab, ".family li:not(:has(.face .sweat)) .who strong") == "Otis | Clem | Fitz"
}

test "a snack for Fitz brings Fitz into the chain, and undoing it takes Fitz out" {
  tab = open_tab("/")
  tab.click("Indigo Bubble")
  tab.click("Feed Fitz")
  expect text(tab, "#member-fitz .home") == "♥6 tight 23 mm Crown | ♥9 snug 26 mm Star Shell"
  expect text(tab, "#sum, #par, #snacks")
    == "9 would move + 9 with room = 18 pearls | ★ Today's best | 2 snacks left"
  tab.click("Undo a snack for Fitz")
  expect text(tab, "#member-fitz .home, #snacks") == "3 snacks left | ♥10 snug 23 mm Crown"
}

test "a crab can be fed in the picture, by its body or its shell, until the snacks run out" {
  tab = open_tab("/")
  tab.click(css("[data-crab=Pip] .name"))
  tab.click(css("[data-shell='Amber Bubble'] .shell"))
  tab.click("Feed Pip")
  expect tab.is_disabled("Feed Otis")
  tab.click(css("[data-crab=Pip] .name"))
  expect text(tab, "#member-pip .size") == "17 mm"
  expect tab.is_visible("That's all three snacks. Undo one to feed someone else.")
}

test "feeding ends when the find comes home, and starts afresh after the tide" {
  tab = open_tab("/")
  tab.click("Feed Pip")
  bring_home(tab, "Sky Miter")
  tab.click(css("[data-crab=Pip] .name"))
  expect text(tab, "#member-pip .size") == "15 mm" and not tab.is_visible("Feed Pip")
  tab.click("Let the tide turn")
  expect text(tab, "#snacks") == "3 snacks left"
  expect text(tab, "[data-crab=Pip] .gain, #member-pip .size") is "+2 mm | 17 mm" | "+3 mm | 18 mm"
}

test "a tooltip adds up a crab's hearts" {
  tab = open_tab("/")
  tab.hover(css("#member-otis .home"))
  test_tabs.wait(1s)
  expect tab.is_visible("Lemon Wentletrap: snug 6 + light 1 + round 2")
}

test "the keyboard reaches that tooltip too" {
  tab = open_tab("/")
  tab.focus("Feed Marge")
  tab.press("tab")
  test_tabs.wait(1s)
  expect tab.is_visible("Lemon Wentletrap: snug 6 + light 1 + round 2")
}

test "the family is listed by its sizes this morning, and a snack doesn't move a row" {
  tab = open_tab("/")
  tab.store(:local, "summer", json.encode(Summer(7)).replace("20,17,14]", "20,17,18]"))
  tab.click("Feed Wren")
  tab.click("Feed Wren")
  expect text(tab, ".who strong, .who .size").ends_with("Pip | 18 mm | Wren | 19 mm")
}
