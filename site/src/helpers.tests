// Steps and questions that the page tests share.
import test_tabs { BrowserTab, css }

pub fn text(tab: BrowserTab, selector: Str) -> Text { tab.texts(css(selector)).join(" | ") }

pub fn bring_home(tab: BrowserTab, find: Str) {
  tab.click(find)
  tab.click("Bring it home")
}
