import test_tabs { css, open_tab, wait }
import ./helpers { first_find, open_show, shell_drawn_on, text }
import ./rules/samples { first_plan }

with test_tabs

test "a show that's skipped in mid-hop leaves everyone housed, and the next starts from the top" {
  tab = open_show(first_plan("Indigo Bubble"))
  wait(8s)
  expect tab.count(css(".tail")) > 0
  tab.click("Skip")
  expect tab.count(css(".tail")) == 0 and tab.count(css("[data-shell]")) == 9
  expect shell_drawn_on(tab, "Pip") == "Rose Conch"
  tab.click("Let the tide turn")
  tab.click(first_find)
  tab.click("Bring it home")
  expect text(tab, "#caption").ends_with("sinks to the sand.")
}

test "someone who asks for less motion goes straight to the result" {
  tab = open_tab("/")
  tab.set_reduced_motion(true)
  tab.click("Sky Miter")
  tab.click("Bring it home")
  expect text(tab, "#result-title") == "A chain of 6!"
}
