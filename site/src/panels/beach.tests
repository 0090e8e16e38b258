import test_tabs { open_tab }
import ../helpers { bring_home, text }

with test_tabs

test "the forecast shows the chain, and why each of the others stays" {
  tab = open_tab("/")
  tab.click("Sky Miter")
  expect text(tab, ".chain li") == "Marge | Otis | Clem | Juno | Wren | Pip"
  expect text(tab, ".staying small") == "nothing big enough | nothing big enough | best offer is ♥9"
  expect text(tab, "#leftover") == "The 11 mm Amber Bubble would be left over."
}

test "a hint names the find and then the snacks, and following it earns the best" {
  tab = open_tab("/")
  tab.click("Hint")
  expect text(tab, "#hint") == "Try the Indigo Bubble."
  tab.click("Another hint")
  expect text(tab, "#hint") == "Try the Indigo Bubble, and feed only Fitz."
  tab.click("Feed Fitz")
  bring_home(tab, "Indigo Bubble")
  expect text(tab, "#result-title, #earned") == "All nine moved house! | ★ 18 of 18 possible pearls"
  tab.click("Let the tide turn")
  expect text(tab, "#hint") == ""
}
