import test_tabs { css, open_tab }
import ../helpers { text }

test "the guide gives the hearts for each fit, and Escape closes it" with test_tabs {
  tab = open_tab("/")
  tab.click("How to play")
  expect text(tab, ".fits .comfy") == "♥6 snug 0 to 3 mm to spare | ♥4 roomy 4 to 6 mm to spare"
  tab.press("escape")
  expect text(tab, ".fits .comfy") == ""
}

test "the guide lists the five fits, from the tightest up" with test_tabs {
  tab = open_tab("/")
  tab.click("How to play")
  expect tab.texts(css(".fits li")) == [
    "♥0 bursting 3 mm or more too small",
    "♥2 tight 1 or 2 mm too small",
    "♥6 snug 0 to 3 mm to spare",
    "♥4 roomy 4 to 6 mm to spare",
    "♥0 too big 7 mm or more to spare",
  ]
}

test "the guide lists the pearls that each rank takes" with test_tabs {
  tab = open_tab("/")
  tab.click("How to play")
  expect text(tab, ".ranks b")
    == "Beachcomber | Friend of the Family | Shell Broker | Keeper of the Tides"
  expect text(tab, ".ranks small")
    == "0 pearls or more | 130 pearls or more | 160 pearls or more | 180 pearls or more"
}

test "the guide explains the ledge" with test_tabs {
  tab = open_tab("/")
  tab.click("How to play")
  expect text(tab, "#ledge-rules strong") == "Keep a leftover. | Set out a spare."
}

test "the guide explains asking the tide" with test_tabs {
  tab = open_tab("/")
  tab.click("How to play")
  expect text(tab, "#asking-rules strong") == "Ask for a shell. | Let the tide turn."
}
