// Steps and questions that the page tests share.
import json
import test_tabs { BrowserTab, becomes_true, css, open_blank_tab, open_tab }
import ./rules/summer { Summer }

pub fn text(tab: BrowserTab, selector: Str) -> Text { tab.texts(css(selector)).join(" | ") }

pub fn open_at(season: Summer) -> BrowserTab {
  tab = open_tab("/")
  tab.store(:local, "summer", json.encode(season))
  tab
}

// The same, on a touch screen.
pub fn open_on_phone(season: Summer, width: Int = 390) -> BrowserTab {
  tab = open_blank_tab()
  tab.add_touch_screen()
  tab.resize(width, 664)
  tab.store(:local, "summer", json.encode(season))
  tab.visit("/")
  tab
}

pub fn bring_home(tab: BrowserTab, find: Str) {
  tab.click(find)
  tab.click("Bring it home")
  tab.click("Skip")
}

// The shell that the picture has in the same place as the crab.
pub fn shell_drawn_on(tab: BrowserTab, crab: Str) -> Text? {
  place = try tab.attribute(css("[data-crab={crab}]"), "transform")
  tab.attribute(css("[data-shell][transform='{place}']"), "data-shell")
}

// Brings home the first find on every visit.
pub fn play_summer(tab: BrowserTab) {
  for visit in 1..=12 {
    if visit > 1 { tab.click("Let the tide turn") }
    bring_home(tab, css(".find:first-child input"))
  }
}

// Brings home the find that's chosen, and leaves its show playing.
pub fn start_show(tab: BrowserTab) {
  tab.set_frame_rate(10)
  tab.click("Bring it home")
}

// Returns in the frame in which the show ends.
pub fn watch_show(tab: BrowserTab) {
  expect tab.is_visible("Skip")
  expect becomes_true(30s, () => not tab.is_visible("Skip"))
}
