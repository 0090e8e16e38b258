import test_tabs { css, open_tab }
import ../helpers { bring_home, open_at, text }
import ../rules/samples

with test_tabs

test "the logbook has a row for each visit" {
  tab = open_tab("/")
  tab.click("Logbook")
  expect tab.is_visible("Bring a shell home, and the visit will be written up here.")
  bring_home(tab, "Sky Miter")
  expect text(tab, "tbody tr > *") == "1 | 34 mm Sky Miter | None | 6 | 7 | 13 | 18"
}

test "a visit is written up, and marked in the calendar, only when its show is over" {
  tab = open_tab("/")
  for step in ["Indigo Bubble", "Feed Fitz", "Bring it home", "Logbook"] { tab.click(step) }
  expect tab.is_visible("Bring a shell home, and the visit will be written up here.")
  expect tab.count(css(".days :is(.past, .perfect)")) == 0
  tab.click("Skip")
  expect text(tab, "tbody tr > *") == "1 | 40 mm Indigo Bubble | None | 9 | 9 | 18 | 18"
  expect tab.count(css(".days .past")) == 1 and tab.count(css(".days .perfect")) == 1
}

test "a press on a heading sorts the visits, and a second reverses them" {
  tab = open_at(samples.after_finds(samples.first_three))
  tab.click("Logbook")
  expect text(tab, "tbody tr > :nth-child(6)") == "17 | 11 | 4"
  for visits in ["3 | 2 | 1", "1 | 2 | 3"] {
    tab.click("Pearls")
    expect text(tab, "tbody tr > :first-child") == visits
  }
}
