import test_tabs { BoundingBox, BrowserTab, becomes_true, css, open_tab, wait }
import ../helpers { bring_home, text }
import ../rules/samples

with test_tabs

// How far down and how large a crab is drawn, read from "translate(0 y) scale(size)".
fn placing(tab: BrowserTab, crab: Str) -> (F64, F64)? {
  transform = try tab.attribute(css("[data-crab={crab}] > g"), "transform")
  (y, scale) = (try transform.strip_prefix("translate(0 ")).cut_text(") scale(")
  (try y.to_float(), try (try scale?.strip_suffix(")")).to_float())
}

test "Duchess is drawn larger than Pip, and a crab that hops goes up" {
  set_time_limit(120s)
  tab = helpers.open_show(samples.first_plan("Indigo Bubble"))
  expect becomes_true(10s, () => tab.count(css(".tail")) == 2)
  (duchess_y, duchess_scale) = placing(tab, "Duchess") else panic("she isn't drawn")
  (pip_y, pip_scale) = placing(tab, "Pip") else panic("Pip isn't drawn")
  expect duchess_y < 0.0 and pip_y == 0.0
  expect duchess_scale > 1.5 * pip_scale
}

fn numbers(tab: BrowserTab, selector: Str) -> List<Int> {
  tab.texts(css(selector)).filter_map(label => label.cut(' ').0.to_int())
}

test "after the tide, each crab is labeled with its own growth" {
  tab = open_tab("/")
  before = numbers(tab, ".who .size")
  bring_home(tab, "Indigo Bubble")
  tab.click("Let the tide turn")
  after = numbers(tab, ".who .size")
  expect numbers(tab, ".gain") == List.filled_by(9, i => after[i] - before[i])
  expect Set.of(numbers(tab, ".gain")).size > 1
}

fn boxes(tab: BrowserTab, selector: Str) -> List<BoundingBox> {
  target = css("#scene :is({selector})")
  if tab.count(target) == 0 { [] } else { tab.bounding_boxes(target) }
}

fn expect_nothing_hidden(tab: BrowserTab) {
  crabs = boxes(tab, ".crab")

  // A face is a mouth and two eyes.
  features = boxes(tab, ".cheek + .mouth, .eye")
  expect crabs.size == 9 and features.size == 27
  for i, feature in features {
    for j, crab in crabs { expect j == i / 3 or not crab.overlaps(feature) }
  }

  labels = boxes(tab, ".name, .remark")
  bodies = boxes(tab, ".body")
  for i, label in labels {
    expect not (features + bodies + labels[..i]).any(other => other.overlaps(label))
  }
}

test "every face, name and bubble is in the clear, all through the inspection and the line-up" {
  set_time_limit(5m)
  tab = open_tab("/")
  tab.resize(each(1280, 390), 800)
  tab.set_frame_rate(10)
  for step in ["Indigo Bubble", "Feed Fitz", "Bring it home"] { tab.click(step) }

  // These looks include those at 2.5 and 3.5 seconds.
  wait(1300ms)
  var speakers = 0
  for _ in 0..29 {
    wait(200ms)
    expect_nothing_hidden(tab)
    speakers = max(speakers, tab.count(css(".remark")))
  }

  expect speakers == 9 and tab.count(css(".name")) == 9
  expect text(tab, "#caption") == "They line up by size…"

  // The whole show takes 13.54 seconds.
  wait(6600ms)
  expect text(tab, "#pearls") == "18 pearls"
}

test "the spares are drawn on the ledge, with the one that's set out marked" {
  set_time_limit(120s)
  tab = helpers.open_at(samples.third_morning())
  ledge = tab.bounding_box(css("#ledge"))
  for name in ["Amber Bubble", "Sky Moon Snail"] {
    expect tab.bounding_box(css("[data-shell='{name}']")).overlaps(ledge)
  }

  expect tab.count(css("[data-shell]")) == 11 and tab.count(css(".set-out")) == 0
  tab.click("Sky Moon Snail")
  expect tab.attribute(css(".set-out"), "data-shell") == "Sky Moon Snail"
  bring_home(tab, "Rose Wentletrap")
  expect tab.attribute(css(".on-ledge"), "data-shell") == "Amber Bubble"
  tab.click("Keep the Rose Conch")
  tab.click("Let go of the Amber Bubble")
  expect tab.attribute(css(".on-ledge"), "data-shell") == "Rose Conch"
  expect tab.bounding_box(css(".on-ledge")).overlaps(tab.bounding_box(css("#ledge")))
}
