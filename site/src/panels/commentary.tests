import test_tabs { becomes_true, css, wait }
import ../helpers { card_text, open_show, shell_drawn_on, text }
import ../rules/samples { first_plan }
import ../rules/summer

with test_tabs

test "the crabs inspect the find, line up and hop, and only then are the pearls counted" {
  tab = open_show(first_plan("Sky Miter"))
  expect text(tab, "#caption") == "The 34 mm Sky Miter sinks to the sand."
  wait(5s)
  expect tab.texts(css(".remark"))[..5]
    == ["A thimble", "Too small", "Yes, please", "Too narrow", "A palace!"]
  wait(1s)
  expect text(tab, "#caption") == "They line up by size…"
  expect becomes_true(3s, () => text(tab, "[data-crab]:has(.tail) .name") == "Marge")
  expect text(tab, "#pearls, #caption, .chain li:not(.pending)") == "0 pearls | Marge goes first!"
  expect card_text(tab, "Sky Moon Snail", ".whereabouts") == "Home to Marge"
  wait(3s)
  expect text(tab, "#caption") == "The Amber Bubble is left over."
  expect text(tab, ".remark") == "♥10 | ♥10 | ♥10 | ♥4 | ♥7 | ♥10"
  expect tab.count(css(".chain li:not(.pending)")) == 6
  wait(3s)
  expect text(tab, "#pearls, #result-title") == "13 pearls | A chain of 6!"
  expect shell_drawn_on(tab, "Marge") == "Sky Miter"
  expect shell_drawn_on(tab, "Otis") == "Sky Moon Snail"
  expect shell_drawn_on(tab, "Duchess") == "Jade Turban"
}

test "all through the rush, every crab that isn't hopping has a shell to itself" {
  set_time_limit(120s)
  tab = open_show(first_plan("Indigo Bubble"))
  var hoppers = Set<Text>()
  wait(7s)
  for _ in 0..36 {
    for name in tab.texts(css("[data-crab]:has(.tail) .name")) { hoppers.add(name) }
    housed = tab.texts(css("[data-crab]:not(:has(.tail)) .name"))
    expect housed.size >= 7
    expect Set.of(housed.filter_map(name => shell_drawn_on(tab, name))).size == housed.size
    wait(100ms)
  }

  expect hoppers.size == 8 and not hoppers.has("Fitz")
}

test "the sound is off until it's asked for, and the show plays through with it on" {
  set_time_limit(120s)
  tab = open_show(first_plan("Sky Miter"))
  expect tab.attribute("Sound", "aria-pressed") == "false"
  tab.click("Sound")
  wait(14s)
  expect tab.attribute("Sound", "aria-pressed") == "true" and text(tab, "#pearls") == "13 pearls"
}

test "each visit's show has the next field note, and the seventh has the first again" {
  (visit, opening) = each(
    (1, "Wild hermit crabs really do line up by size"),
    (2, "A hermit crab can't grow a shell"),
    (6, "Some hermit crabs keep anemones"),
    (7, "Wild hermit crabs really do line up by size"),
  )
  tab = open_show(samples.first_finds(summer.Visit(visit)))
  expect text(tab, ".commentary > p").starts_with("Field note. {opening}")
}

test "the show ends by saying which shell is left over" {
  set_time_limit(120s)
  tab = open_show(first_plan("Indigo Bubble"))
  var last = ""
  while tab.is_visible("Skip") {
    last = text(tab, "#caption")
    wait(500ms)
  }

  expect last == "The Amber Bubble is left over."
}

test "a spare comes down after the first rush and starts its own, with no second inspection" {
  set_time_limit(120s)
  tab = open_show(samples.two_chain_plan())
  wait(10s)
  expect text(tab, "#caption") == "Down comes the spare Indigo Bubble."
  expect card_text(tab, "Indigo Bubble", ".whereabouts") == "On the ledge"
  expect text(tab, ".chain .pending") == "Marge | Otis | Fitz | Wren"
  expect shell_drawn_on(tab, "Marge") == "Rose Turban"
  wait(3500ms)
  expect text(tab, ".chain .pending") == "" and shell_drawn_on(tab, "Marge") == "Indigo Bubble"
  wait(3s)
  expect text(tab, "#pearls") == "49 pearls"
  expect card_text(tab, "Indigo Bubble", ".whereabouts") == "Home to Marge"
}
