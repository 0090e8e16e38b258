import json
import test_tabs { css, open_tab }
import ../helpers { bring_home, text }
import ../rules/summer { Summer }

with test_tabs

test "the forecast shows the chain, and why each of the others stays" {
  tab = open_tab("/")
  tab.click("Sky Miter")
  expect text(tab, ".chain li") == "Marge | Otis | Clem | Juno | Wren | Pip"
  expect tab.name_of(css(".chain li:nth-child(2) svg")) == "Sky Moon Snail"
  expect tab.attribute(css(".chain li:nth-child(2)"), "data-tip") == "Otis gets the Sky Moon Snail"
  expect tab.count(css(".chain .crab")) == 6 and tab.count(css(".chain .sweat")) == 0
  expect text(tab, ".staying small") == "nothing big enough | nothing big enough | best offer is ♥9"
  expect text(tab, "#leftover") == "The 11 mm Amber Bubble would be left over."
}

// A high-contrast theme takes away the page's backgrounds, and gives every border one color.
test "whichever find is chosen, it alone has a mark that isn't just a color" {
  tab = open_tab("/")
  expect tab.count(css(".tick")) == 0
  for find in ["Indigo Conch", "Sky Miter", "Indigo Bubble"] {
    tab.click(find)
    expect text(tab, ".find:has(.tick svg) strong") == find and tab.is_visible(css(".tick"))
  }
}

test "a hint names the find and then the snacks, and following it earns the best" {
  tab = open_tab("/")
  tab.click("Hint")
  expect text(tab, "#hint") == "Try the Indigo Bubble."
  tab.click("Another hint")
  expect text(tab, "#hint") == "Try the Indigo Bubble, and feed only Fitz."
  tab.click("Feed Fitz")
  bring_home(tab, "Indigo Bubble")
  expect text(tab, "#result-title, #earned") == "All nine moved house! | ★ 18 of 18 possible pearls"
  tab.click("Let the tide turn")
  expect text(tab, "#hint") == ""
}

test "a shell's drawing shows its weight, its opening and its shape" {
  tab = open_tab("/")

  // The finds are a light dome, a heavy spiky shell and a heavy spire, and all have narrow
  // openings.
  expect text(tab, ".find:has(.heavy) strong") == "Indigo Conch | Sky Miter"
  expect text(tab, ".find:has(.spines) strong") == "Indigo Conch"
  expect tab.attribute(css(".find:first-child .hollow"), "rx") == "6.5"
  expect tab.attribute(css("[data-shell='Jade Turban'] .hollow"), "rx") == "16"
}

test "a find that nobody wants moves nobody, and goes out with the tide" {
  tab = open_tab("/")
  tab.store(:local, "summer", json.encode(Summer(7)).replace(`"size":40`, `"size":90`))
  bring_home(tab, "Indigo Bubble")
  expect text(tab, "#pearls, #result-title, #heritage") == "3 pearls | Nobody moved"
  expect text(tab, "#aftermath").ends_with("The tide takes the Indigo Bubble.")
}
