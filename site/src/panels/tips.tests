// What a tap shows on a touch screen.
import test_tabs { BrowserTab, css, role, wait }
import ../helpers { open_on_phone, text }
import ../rules/summer { Summer }

with test_tabs

fn tips_after_tap(tab: BrowserTab, target: Str) -> Text {
  tab.tap(target)
  wait(1s)
  tab.texts(role(:tooltip)).join(" | ")
}

test "a tap on a home or a move shows its tooltip, until a tap elsewhere" {
  set_time_limit(120s)
  tab = open_on_phone(Summer(7))
  tab.tap("Indigo Bubble")
  expect tips_after_tap(tab, css("#member-duchess .home:first-child"))
    == "Jade Turban: tight 2 + heavy 1 + round 1"
  expect tips_after_tap(tab, css("#member-duchess .arrow + .home")) == "Indigo Bubble: snug 6"
  expect tips_after_tap(tab, css(".chain li:first-child")) == "Duchess gets the Indigo Bubble"
  expect tips_after_tap(tab, role(:heading, "The family")) == ""
  expect text(tab, "#snacks") == "3 snacks left"
}
