import json
import test_tabs { BrowserTab, css, open_tab }
import ../helpers { bring_home, card, card_text, first_find, open_at, play, text }
import ../rules/samples { first_three, third_evening }
import ../rules/summer { Summer, Visit }

with test_tabs

test "each shell lists its tenants, and finds that stayed on the beach aren't kept" {
  tab = open_tab("/")
  expect card_text(tab, "Sky Moon Snail", "li") == "Marge from the start"
  bring_home(tab, "Sky Miter")
  expect card_text(tab, "Sky Moon Snail", ":is(.tag, h3, .whereabouts, li)")
    == "2 crabs | Sky Moon Snail | Home to Otis | Marge until visit 1 | Otis since visit 1"
  expect card_text(tab, "Amber Bubble", ":is(h3, .whereabouts, li)")
    == "Amber Bubble | Left over | Pip until visit 1"
  expect text(tab, "#heritage") == "The Sky Moon Snail has now housed Marge and Otis."

  titles = tab.texts(css(".album h3"))
  expect titles[..5]
    == ["Sky Moon Snail", "Lemon Wentletrap", "Violet Star Shell", "Indigo Whelk", "Rose Conch"]
  expect titles[5..] == ["Jade Turban", "Coral Miter", "Amber Crown", "Amber Bubble", "Sky Miter"]
}

test "a whole summer's album has 21 cards, starting with the shell that has housed the most" {
  tab = open_at(samples.first_finds(12))
  bring_home(tab, "Amber Murex")
  expect tab.texts(css(".album h3")) == [
    "Indigo Bubble", "Jade Turban", "Coral Miter", "Violet Star Shell", "Jade Murex",
    "Lemon Wentletrap", "Rose Wentletrap", "Sky Moon Snail", "Amber Crown", "Indigo Whelk",
    "Rose Conch", "Indigo Miter", "Indigo Murex", "Violet Nerite", "Jade Nerite", "Sky Murex",
    "Amber Bubble", "Amber Auger", "Lemon Crown", "Jade Whelk", "Amber Murex",
  ]
}

test "a shell that washes back up keeps its tenants, and gains another" {
  tab = open_tab("/")
  while tab.count(css(".find")) < 4 {
    bring_home(tab, first_find)
    tab.click("Let the tide turn")
  }

  title = text(tab, ".find:last-child strong")
  expect text(tab, ".find em, {card(tab, title)} .whereabouts") == "Washed back up | Washed back up"
  tenants = card_text(tab, title, "li")
  bring_home(tab, css(".find:last-child input"))
  expect card_text(tab, title, "li")
    .starts_with("{tenants} | {text(tab, ".chain li:first-child")} since")
}

test "a castoff that's left on the beach goes out with the tide again" {
  tab = open_at(samples.after_finds(["Sky Miter", "Amber Wentletrap"]))
  expect card_text(tab, "Coral Miter", ".whereabouts") == "Washed back up"
  bring_home(tab, "Jade Star Shell")
  expect card_text(tab, "Coral Miter", ".whereabouts") == "Out with the tide"
}

fn ask_for(tab: BrowserTab, shell: Str) { tab.click("Ask the tide for it: {shell}") }

// The shells whose cards say that they're asked for.
fn asked(tab: BrowserTab) -> Text {
  titles = tab.texts(css(".album h3"))
  titles.filter(title => card_text(tab, title, ".asked") == "Asked for").join(", ")
}

fn finds(tab: BrowserTab) -> Text { tab.texts(css(".find strong")).join(", ") }

test "a leftover, or a spare that's let go, is left over until it's kept or the tide turns" {
  tab = open_tab("/")
  bring_home(tab, "Indigo Bubble")
  expect card_text(tab, "Amber Bubble", ".whereabouts") == "Left over"
  tab.reload()
  expect card_text(tab, "Amber Bubble", ".whereabouts") == "Left over"
  tab.click("Keep the Amber Bubble")
  expect card_text(tab, "Amber Bubble", ".whereabouts") == "On the ledge"

  tab.click("Let the tide turn")
  bring_home(tab, "Rose Turban")
  tab.click("Let go of the Amber Bubble")
  expect card_text(tab, "Amber Bubble", ".whereabouts") == "Left over"
  expect card_text(tab, "Sky Moon Snail", ".whereabouts") == "Left over"
  expect text(tab, "#aftermath").ends_with("The tide takes the Sky Moon Snail and Amber Bubble.")
  tab.click("Let the tide turn")
  expect card_text(tab, "Amber Bubble", ".whereabouts") == "Out with the tide"
  expect card_text(tab, "Sky Moon Snail", ".whereabouts") == "Washed back up"
}

// Where a shell is, by the rules alone.
fn true_whereabouts(season: Summer, id: Size) -> Text {
  if season.pool().resident(id) is some(crab) { return "Home to {crab.title}" }
  if season.keepable().has(id) {
    return if season.ledge.has(id) { "On the ledge" } else { "Left over" }
  }

  if season.finds.has(id) and not season.is_settled() {
    "Washed back up"
  } else {
    "Out with the tide"
  }
}

test "every card says where its shell is, while planning and whatever is then kept or let go" (
  seed: u8,
  days: [samples.Day; 12],
  visit: Visit,
  is_home: Bool,
  keeps: [Bool; 4],
) {
  set_time_limit(5m)
  var season = samples.planned_summer(seed, days, visit)
  if is_home { expect season.bring_home() }
  samples.sort_out_ledge(edit season, keeps)
  expect open_at(season).texts(css(".whereabouts"))
    == heirlooms.album(season.pool()).map(heirloom => true_whereabouts(season, heirloom.id))
}

test "while the show plays, no card says yet that a leftover is left over, or that it has gone" {
  var season = samples.keeping_all(Visit(each(1..=12)))
  tab = open_at(season)
  tab.click("Bring it home")
  expect season.bring_home() and tab.is_visible("Skip")
  for id in season.keepable() {
    expect text(tab, "#heirloom-{id} .whereabouts") is not "Out with the tide" | "Left over"
  }
}

test "a find gets its card, and a castoff leaves the beach, only when the show is over" {
  tab = open_at(samples.after_finds(first_three))
  for step in ["Rose Star Shell", "Bring it home"] { tab.click(step) }
  expect tab.count(css(".album article")) == 12
  expect card_text(tab, "Sky Moon Snail", ".whereabouts") == "Washed back up"
  tab.click("Skip")
  expect tab.count(css(".album article")) == 13
  expect card_text(tab, "Sky Moon Snail", ".whereabouts") == "Out with the tide"
}

const new_on_visit_four = "Indigo Miter, Rose Star Shell, Amber Moon Snail"

test "the shell that's asked for washes back up, and the next tide chooses for itself" {
  tab = open_tab("/")
  play(tab, first_three)
  ask_for(tab, "Indigo Bubble")
  expect asked(tab) == "Indigo Bubble" and text(tab, "#pearls") == "32 pearls"
  tab.click("Let the tide turn")
  expect finds(tab) == "{new_on_visit_four}, Indigo Bubble" and asked(tab) == ""
  expect card_text(tab, "Sky Moon Snail", ".whereabouts") == "Out with the tide"
  expect card_text(tab, "Indigo Bubble", ".whereabouts") == "Washed back up"
  expect text(tab, ".find:last-child em, #refusal") == "Washed back up"
  tab.click("Indigo Bubble")
  expect text(tab, ".chain li") == "Marge | Clem | Juno | Pip"
  expect text(tab, "#sum, #par") == "4 would move + 5 with room = 9 pearls | 12 possible"

  bring_home(tab, "Indigo Miter")
  tab.click("Let the tide turn")
  expect finds(tab) == "Jade Conch, Jade Nerite, Indigo Murex, Sky Moon Snail"
}

test "the keyboard can ask for a shell and take the request back, without losing its place" {
  tab = open_at(third_evening())
  untouched = tab.screen()
  tab.press_in("Ask the tide for it: Indigo Bubble", "enter")
  expect asked(tab) == "Indigo Bubble" and tab.is_focused("Take back the request: Indigo Bubble")
  tab.press("space")
  expect tab.screen() == untouched and tab.is_focused("Ask the tide for it: Indigo Bubble")
  tab.click("Let the tide turn")
  expect finds(tab) == "{new_on_visit_four}, Sky Moon Snail"
}

test "a second request replaces the first, and survives a reload" {
  tab = open_at(third_evening())
  ask_for(tab, "Sky Moon Snail")
  ask_for(tab, "Indigo Bubble")
  tab.reload()
  expect asked(tab) == "Indigo Bubble"
  tab.click("Let the tide turn")
  expect finds(tab) == "{new_on_visit_four}, Indigo Bubble"
}

test "a request that's made while planning is for the next visit, and the shell keeps its tenants" {
  tab = open_tab("/")
  play(tab, ["Indigo Bubble", "Amber Auger", "Rose Wentletrap"])
  tab.click("Let the tide turn")
  ask_for(tab, "Amber Auger")
  expect text(tab, ".find:nth-child(4) strong") == "Sky Moon Snail"
  bring_home(tab, "Indigo Miter")
  expect text(tab, "#earned").contains("11 of ") and asked(tab) == "Amber Auger"
  tab.click("Let the tide turn")
  expect finds(tab) == "Indigo Murex, Violet Crown, Jade Miter, Amber Auger"
  tab.click("Amber Auger")
  expect text(tab, "#sum") == "4 would move + 7 with room = 11 pearls"
  bring_home(tab, "Amber Auger")
  expect text(tab, ".chain li") == "Otis | Clem | Fitz | Wren"
  expect card_text(tab, "Amber Auger", "li") == "Duchess visits 2–3 | Otis since visit 5"
}

test "the shell that was asked for counts in the possible pearls and the hints" {
  var season = samples.brought_home(samples.first_finds(5, seed: 18))
  tab = open_at(season)
  ask_for(tab, "Coral Miter")
  for step in ["Let the tide turn", "Hint"] { tab.click(step) }
  tab.click(first_find)
  expect text(tab, "#hint, #par") == "Try the Coral Miter. | 11 possible"
  expect season.turn_tide() and season.best().pearls == 9
}

test "a request that can't be granted is explained on its card, and on the beach for one visit" {
  (shell, warning, reason) = each(
    ("Rose Turban", "can't bring it while Barnaby lives in it", "Barnaby lives in it"),
    ("Indigo Bubble", "can't bring it while it's on the ledge", "it's on the ledge"),
    (
      "Amber Bubble",
      "won't bring it, since it's too small for anyone",
      "nobody wanted it this morning",
    ),
  )
  tab = open_at(third_evening())
  tab.click("Keep the Indigo Bubble")
  ask_for(tab, shell)
  expect card_text(tab, shell, "#prospects") == "The tide {warning}."
  tab.click("Let the tide turn")
  expect tab.is_focused(css("#beach[aria-describedby=refusal]"))
  tab.reload()
  expect text(tab, "#refusal") == "The tide didn't bring the {shell}, since {reason}."
  expect finds(tab) == "{new_on_visit_four}, Sky Moon Snail" and asked(tab) == ""
  bring_home(tab, "Indigo Miter")
  tab.click("Let the tide turn")
  expect text(tab, "#refusal") == ""
}

test "the card follows a shell that's asked for as it's left over, kept and let go" {
  tab = open_at(samples.after_finds(first_three[..2]))
  ask_for(tab, "Indigo Bubble")
  expect text(tab, "#prospects") == "The tide can't bring it while Duchess lives in it."
  bring_home(tab, "Rose Wentletrap")
  tab.click("Keep the Indigo Bubble")
  expect text(tab, "#prospects") == "The tide can't bring it while it's on the ledge."
  tab.click("Let go of the Indigo Bubble")
  expect text(tab, "#prospects") == "The tide will bring it if somebody wants it then."
  tab.click("Let the tide turn")
  expect finds(tab) == "{new_on_visit_four}, Indigo Bubble"
}

test "a crab that moves into the shell after it's asked for keeps its home" {
  var season = third_evening()
  expect season.turn_tide()
  tab = open_at(season)
  ask_for(tab, "Sky Moon Snail")
  bring_home(tab, "Sky Moon Snail")
  tab.click("Let the tide turn")
  expect text(tab, "#refusal")
    == "The tide didn't bring the Sky Moon Snail, since Fitz lives in it."
  expect not finds(tab).contains("Sky Moon Snail")
}

test "starting over clears the request" {
  tab = open_at(third_evening())
  ask_for(tab, "Indigo Bubble")
  for step in ["Replay the first summer", "Start over"] { tab.click(step) }
  expect asked(tab) == ""
  play(tab, first_three)
  expect asked(tab) == ""
  tab.click("Let the tide turn")
  expect finds(tab) == "{new_on_visit_four}, Sky Moon Snail"

  ask_for(tab, "Sky Moon Snail")
  for step in ["New summer", "Start over"] { tab.click(step) }
  expect asked(tab) == ""
}

test "an older save loads with no request" {
  tab = open_tab("/")
  tab.store(:local, "summer", samples.save_before_requests)
  tab.reload()
  expect text(tab, "#visit") == "Visit 4 of 12" and asked(tab) == ""
}

test "two tabs have one request between them, and the tide heeds the later" {
  (first, second) = (open_at(third_evening()), open_tab("/"))
  ask_for(first, "Indigo Bubble")
  ask_for(second, "Sky Moon Snail")
  expect asked(first) == "Sky Moon Snail"

  var season = third_evening()
  season.ask_for(samples.named(season, "Indigo Bubble"))
  first.store(:local, "summer", json.encode(season), is_heard: false)
  first.click("Let the tide turn")
  expect finds(first) == "{new_on_visit_four}, Indigo Bubble"
}

test "on visit 12 no shell can be asked for, and the album says why" {
  why = "No shell can be asked for, since no tide is to come after the last visit."
  tab = open_at(samples.first_finds(11))
  bring_home(tab, first_find)
  expect tab.count(css(".album button")) == tab.count(css(".album article"))
  expect not tab.is_visible(why)
  tab.click("Let the tide turn")
  expect tab.count(css(".album button")) == 0 and tab.is_visible(why)
  bring_home(tab, first_find)
  expect tab.count(css(".album button")) == 0 and tab.is_visible(why)
}

test "on a phone, the button fits its card and stays under the finger" {
  set_time_limit(120s)
  tab = open_at(third_evening())
  tab.resize(390, 800)
  tab.focus("Ask the tide for it: Indigo Bubble")
  bubble = card(tab, "Indigo Bubble")
  before = tab.bounding_box(css("{bubble} button"))
  tab.press("enter")
  expect tab.bounding_box(css("{bubble} button")) == before and before.height >= 24.0
  expect not tab.bounding_box(css(".asked")).overlaps(tab.bounding_box(css("{bubble} .tag")))
  for part in ["html", bubble, "{bubble} button"] {
    expect not tab.overflows_horizontally(css(part))
  }
}

test "on a phone, Tab reaches each card's button in turn, clear of the forecast's bar" {
  set_time_limit(120s)
  tab = open_tab("/")
  tab.resize(390, 600)
  tab.set_frame_rate(10)
  tab.click("Indigo Bubble")
  titles = tab.texts(css(".album h3"))
  tab.focus("Ask the tide for it: {titles[0]}")
  for title in titles[1..] {
    tab.press("tab")
    expect tab.is_focused("Ask the tide for it: {title}")
    expect not tab.bounding_box(css(":focus")).overlaps(tab.bounding_box(css("#tally")))
  }
}
