// Steps and questions that the page tests share.
import json
import test_tabs { BrowserTab, becomes_true, css, open_blank_tab, open_tab }
import ./rules/summer { Summer }

pub fn text(tab: BrowserTab, selector: Str) -> Text { tab.texts(css(selector)).join(" | ") }

// The selector of a shell's card in the album. It follows the card when the album takes a new
// order.
pub fn card(tab: BrowserTab, shell: Str) -> Text {
  at = tab.texts(css(".album h3")).find(shell) else panic("{shell} isn't in the album")
  id = tab.attribute(css(".album article:nth-child({at + 1})"), "id") else panic("it has no id")
  "#{id}"
}

pub fn card_text(tab: BrowserTab, shell: Str, part: Str) -> Text {
  text(tab, "{card(tab, shell)} {part}")
}

pub fn open_at(season: Summer) -> BrowserTab {
  tab = open_tab("/")
  tab.store(:local, "summer", json.encode(season))
  tab
}

// The same, on a touch screen.
pub fn open_on_phone(season: Summer, width: Int = 390) -> BrowserTab {
  tab = open_blank_tab()
  tab.add_touch_screen()
  tab.resize(width, 664)
  tab.store(:local, "summer", json.encode(season))
  tab.visit("/")
  tab
}

pub const first_find: Text = css(".find:first-child input")

pub fn bring_home(tab: BrowserTab, find: Str) {
  tab.click(find)
  tab.click("Bring it home")
  tab.click("Skip")
}

// Brings these home in turn, and stops before the last one's tide.
pub fn play(tab: BrowserTab, finds: [Str]) {
  for i, find in finds {
    if i > 0 { tab.click("Let the tide turn") }
    bring_home(tab, find)
  }
}

// The shell that the picture has in the same place as the crab.
pub fn shell_drawn_on(tab: BrowserTab, crab: Str) -> Text? {
  place = try tab.attribute(css("[data-crab={crab}]"), "transform")
  tab.attribute(css("[data-shell][transform='{place}']"), "data-shell")
}

// Brings home the find that's chosen, and leaves its show playing.
pub fn start_show(tab: BrowserTab) {
  tab.set_frame_rate(10)
  tab.click("Bring it home")
}

pub table Screen | width: Int | height: Int {
  phone          | 390        | 664
  laptop         | 1280       | 800
  tall           | 1280       | 1400
}

// Opens a summer whose find is chosen, and starts its show.
pub fn open_show(season: Summer, screen: Screen? = none) -> BrowserTab {
  tab = open_at(season)
  if screen is some(size) { tab.resize(size.width, size.height) }
  start_show(tab)
  tab
}

// Returns in the frame in which the show ends.
pub fn watch_show(tab: BrowserTab) {
  expect tab.is_visible("Skip")
  expect becomes_true(30s, () => not tab.is_visible("Skip"))
}
