// The tooltips, by mouse, by keyboard and by touch.
import json
import test_tabs { BrowserTab, css, open_tab, role, wait }
import ../helpers { open_on_phone, text }
import ../rules/crabs { Crab }
import ../rules/samples
import ../rules/summer { Summer }

with test_tabs

test "a tooltip adds up a crab's hearts" {
  tab = open_tab("/")
  tab.hover(css("#member-otis .home"))
  wait(1s)
  expect tab.is_visible("Lemon Wentletrap: snug 6 + light 1 + round 2")
}

test "the keyboard reaches that tooltip too" {
  tab = open_tab("/")
  tab.focus("Feed Marge")
  tab.press("tab")
  wait(1s)
  expect tab.is_visible("Lemon Wentletrap: snug 6 + light 1 + round 2")
}

test "Tab shows a home's tooltip even if it has to scroll the page" {
  set_time_limit(120s)
  (width, height, presses, tip) = each(
    (1280, 720, 17, "Amber Bubble: bursting 0 + narrow 1"),
    (390, 600, 5, "Sky Moon Snail: tight 2"),
  )
  tab = open_tab("/")
  tab.resize(width, height)
  tab.focus("Hint")
  for _ in 0..presses {
    tab.press("tab")
    wait(1s)
  }

  // Asking for a box moves the test to Chromium. The simulated browser never scrolls.
  expect 0.0 <= tab.bounding_box(css(".home:focus")).y < F64(height)
  expect tab.texts(role(:tooltip)) == [tip]
}

test "whatever a tooltip tells the mouse, Tab can find out too" {
  set_time_limit(120s)
  tab = open_tab("/")
  for step in ["Sky Miter", "Bring it home", "Skip"][..each(0, 1, 3)] { tab.click(step) }
  var tips = Set<Text>()
  for _ in 0..40 {
    tab.press("tab")
    wait(400ms)
    for tip in tab.texts(role(:tooltip)) { tips.add(tip) }
  }

  // A link of the chain only names a shell, which the tooltip on that crab's new home names too.
  expect tips.size == tab.count(css("[data-tip]:not(.chain li)"))
  for i in 1..=tab.count(css(".chain li")) {
    shell = tab.name_of(css(".chain li:nth-child({i}) svg"))
    expect tips.any(tip => tip.starts_with(shell))
  }
}

test "in a window of any size, Tab shows the tooltip of whatever it reaches, going either way" {
  set_time_limit(5m)
  (width, height) = each((1280, 720), (390, 600), (320, 240), (1100, 400))
  tab = open_tab("/")
  tab.resize(width, height)
  tab.set_frame_rate(10)
  tab.click("Sky Miter")
  tab.focus("Hint")
  var reached = 0
  for key in ["tab", "shift+tab"] {
    for _ in 0..24 {
      tab.press(key)
      wait(400ms)
      tip = tab.attribute(css(":focus"), "data-tip")
      expect tab.texts(role(:tooltip)).first() == tip
      if tip is none { continue }
      box = tab.bounding_box(role(:tooltip))
      expect 0.0 <= box.x <= F64(width) - box.width and 0.0 <= box.y <= F64(height) - box.height
      reached += 1
    }
  }

  // There are nine homes, and six more that crabs would move to.
  expect reached == 2 * 15
}

fn tips_after_tap(tab: BrowserTab, target: Str) -> Text {
  tab.tap(target)
  wait(1s)
  tab.texts(role(:tooltip)).join(" | ")
}

test "a tap on a home or a move shows its tooltip, until a tap elsewhere" {
  set_time_limit(120s)
  tab = open_on_phone(Summer(7))
  tab.tap("Indigo Bubble")
  expect tips_after_tap(tab, css("#member-duchess .home:first-child"))
    == "Jade Turban: tight 2 + heavy 1 + round 1"
  expect tips_after_tap(tab, css("#member-duchess .arrow + .home")) == "Indigo Bubble: snug 6"
  expect tips_after_tap(tab, css(".chain li:first-child")) == "Duchess gets the Indigo Bubble"
  expect tips_after_tap(tab, role(:heading, "The family")) == ""
  expect text(tab, "#snacks") == "3 snacks left"
}

// A target for each element that has a tooltip.
fn tipped(tab: BrowserTab) -> List<Text> {
  var targets = List<Text>()
  for chain in ["#first-chain", "#second-chain"] {
    for nth in 1..=tab.count(css("{chain} li")) { targets.push(css("{chain} li:nth-child({nth})")) }
  }

  for crab in Crab.all {
    for which in [".home:first-child", ".arrow + .home"] {
      target = css("#member-{crab.name} {which}")
      if tab.count(target) > 0 { targets.push(target) }
    }
  }

  expect targets.size == tab.count(css("[data-tip]"))
  targets
}

fn is_on_screen(tab: BrowserTab, width: Int) -> Bool {
  box = tab.bounding_box(role(:tooltip))
  0.0 <= box.x <= F64(width) - box.width and 0.0 <= box.y <= 664.0 - box.height
}

test "whatever a tooltip tells the mouse, a tap shows too, on the screen and changing nothing" {
  set_time_limit(5m)
  season = samples.two_chain_plan()
  tab = open_on_phone(season, width: 360)
  tab.set_frame_rate(10)
  for step in ["Bring it home", "Skip"][..each(0, 1, 2)] { tab.tap(step) }
  wait(2s)
  saved = tab.stored(:local, "summer")
  for target in tipped(tab).reversed() {
    tab.tap(target)
    wait(100ms)
    expect tab.texts(role(:tooltip)).map(tip => some(tip)) == [tab.attribute(target, "data-tip")]
    expect is_on_screen(tab, 360)
  }

  expect tab.stored(:local, "summer") == saved
}

const home = "#member-barnaby .home:first-child"

test "it outlasts a wait, a second tap, a swipe and a scroll that takes its home off the screen" {
  set_time_limit(120s)
  tab = open_on_phone(Summer(7))
  tab.set_frame_rate(10)
  tip = tips_after_tap(tab, css(home))
  expect tip.starts_with("Coral Miter") and tips_after_tap(tab, css(home)) == tip
  wait(20s)
  tab.finger_down(css("#member-barnaby"), 20.0, 20.0)
  tab.finger_move(css("#member-barnaby"), 20.0, -100.0)
  tab.finger_up()
  tab.scroll_by(css("html"), 0.0, -2000.0)
  wait(1s)
  expect tab.bounding_box(css(home)).y > 664.0
  expect tab.texts(role(:tooltip)) == [tip] and is_on_screen(tab, 390)
}

test "a tap on a button puts it away, even if that's disabled" {
  set_time_limit(120s)
  tab = open_on_phone(Summer(7))
  expect tips_after_tap(tab, css(home)) != ""
  (target, snacks) = each(("Feed Barnaby", "2 snacks left"), (css(".choices"), "3 snacks left"))
  tab.finger_down(target, 10.0, 10.0)
  tab.finger_up()
  wait(1s)
  expect tab.count(role(:tooltip)) == 0 and text(tab, "#snacks") == snacks
}

test "so does a tap on the tooltip, which doesn't reach the button behind it" {
  set_time_limit(120s)
  tab = open_on_phone(samples.first_finds(1))
  expect tips_after_tap(tab, css(home)) != ""
  tab.scroll_by(css("html"), 0.0, tab.bounding_box("Bring it home").y - 625.0)
  wait(1s)
  expect tab.bounding_box(role(:tooltip)).overlaps(tab.bounding_box("Bring it home"))
  planning = tab.stored(:local, "summer")
  tab.tap(role(:tooltip))
  expect tab.count(role(:tooltip)) == 0 and tab.stored(:local, "summer") == planning
}

test "a tap on a move that the tooltip covers shows that move's" {
  set_time_limit(120s)
  tab = open_on_phone(samples.first_finds(1), width: 360)
  expect tips_after_tap(tab, css(".chain li:first-child")) == "Duchess gets the Indigo Bubble"
  (tip, juno) = (tab.bounding_box(role(:tooltip)), tab.bounding_box(css(".chain li:nth-child(6)")))
  tab.finger_down(role(:tooltip), juno.x + 20.0 - tip.x, juno.y + 10.0 - tip.y)
  tab.finger_up()
  wait(1s)
  expect tab.texts(role(:tooltip)) == ["Juno gets the Violet Star Shell"]
}

test "a click leaves no tooltip, and the mouse or the keyboard takes over from a tap" {
  set_time_limit(120s)
  tab = open_tab("/")
  other = css("#member-marge .home")
  tab.click(other)
  wait(1s)
  expect tab.count(role(:tooltip)) == 0
  tab.hover(css("h1"))
  expect tips_after_tap(tab, css(home)) != ""
  if each(false, true) {
    // Chromium may still have :hover on what was tapped during a mouse's first move.
    tab.point_at(other, 10.0, 10.0)
    wait(100ms)
    tab.hover(other)
  } else {
    tab.press_in("Feed Barnaby", "tab")
  }

  wait(1s)
  expect tab.texts(role(:tooltip)) == ["Sky Moon Snail: tight 2"]
}

test "it goes when its move does, or when another tab changes what it would say" {
  set_time_limit(120s)
  var season = samples.first_finds(1)
  tab = open_on_phone(season)
  expect tips_after_tap(tab, css(each(home, ".chain li:first-child"))) != ""
  for _ in 0..3 { season.feed(:barnaby) }
  season.choose(season.finds[2])
  tab.store(:local, "summer", json.encode(season))
  wait(1s)
  expect tab.count(role(:tooltip)) == 0
}
