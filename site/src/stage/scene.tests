import test_tabs { BrowserTab, becomes_true, css, open_tab }
import ../helpers { bring_home, text }

with test_tabs

// How far down and how large a crab is drawn, read from "translate(0 y) scale(size)".
fn placing(tab: BrowserTab, crab: Str) -> (F64, F64)? {
  transform = try tab.attribute(css("[data-crab={crab}] > g"), "transform")
  (y, scale) = (try transform.strip_prefix("translate(0 ")).cut_text(") scale(")
  (try y.to_float(), try (try scale?.strip_suffix(")")).to_float())
}

test "Duchess is drawn larger than Pip, and a crab that hops goes up" {
  set_time_limit(120s)
  tab = open_tab("/")
  tab.set_frame_rate(10)
  tab.click("Indigo Bubble")
  tab.click("Bring it home")
  expect becomes_true(10s, () => tab.count(css(".tail")) == 2)
  (duchess_y, duchess_scale) = placing(tab, "Duchess") else panic("she isn't drawn")
  (pip_y, pip_scale) = placing(tab, "Pip") else panic("Pip isn't drawn")
  expect duchess_y < 0.0 and pip_y == 0.0
  expect duchess_scale > 1.5 * pip_scale
}

fn numbers(tab: BrowserTab, selector: Str) -> List<Int> {
  tab.texts(css(selector)).filter_map(label => label.cut(' ').0.to_int())
}

test "after the tide, each crab is labeled with its own growth" {
  tab = open_tab("/")
  before = numbers(tab, ".who .size")
  bring_home(tab, "Indigo Bubble")
  tab.click("Let the tide turn")
  after = numbers(tab, ".who .size")
  expect numbers(tab, ".gain") == List.filled_by(9, i => after[i] - before[i])
  expect Set.of(numbers(tab, ".gain")).size > 1
}
