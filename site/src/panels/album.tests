import json
import test_tabs { css, open_tab }
import ../helpers { bring_home, text }
import ../rules/summer { Summer }

with test_tabs

test "each shell lists its tenants, and finds that stayed on the beach aren't kept" {
  tab = open_tab("/")
  expect text(tab, "#heirloom-2 li") == "Marge from the start"
  bring_home(tab, "Sky Miter")
  expect text(tab, "#heirloom-2 :is(.tag, h3, .whereabouts, li)")
    == "2 crabs | Sky Moon Snail | Home to Otis | Marge until visit 1 | Otis since visit 1"
  expect text(tab, "#heirloom-8 :is(h3, .whereabouts, li)")
    == "Amber Bubble | Out with the tide | Pip until visit 1"
  expect text(tab, "#heritage") == "The Sky Moon Snail has now housed Marge and Otis."

  titles = tab.texts(css(".album h3"))
  expect titles[..5]
    == ["Sky Moon Snail", "Lemon Wentletrap", "Violet Star Shell", "Indigo Whelk", "Rose Conch"]
  expect titles[5..] == ["Jade Turban", "Coral Miter", "Amber Crown", "Amber Bubble", "Sky Miter"]
}

test "a shell that washes back up keeps its tenants, and gains another" {
  tab = open_tab("/")
  while tab.count(css(".find")) < 4 {
    bring_home(tab, css(".find:first-child input"))
    tab.click("Let the tide turn")
  }

  title = text(tab, ".find:last-child strong")
  id = tab.attribute(css("article", showing: title), "id") else panic("it isn't in the album")
  expect text(tab, ".find em, #{id} .whereabouts") == "Washed back up | Washed back up"
  tenants = text(tab, "#{id} li")
  bring_home(tab, css(".find:last-child input"))
  expect text(tab, "#{id} li").starts_with("{tenants} | {text(tab, ".chain li:first-child")} since")
}

test "a castoff that's left on the beach goes out with the tide again" {
  var season = Summer(7)
  for find in [11, 14] {
    season.choose(Size(find))
    expect season.bring_home() and season.turn_tide()
  }

  tab = open_tab("/")
  tab.store(:local, "summer", json.encode(season))
  expect text(tab, "#heirloom-1 .whereabouts") == "Washed back up"
  bring_home(tab, "Jade Star Shell")
  expect text(tab, "#heirloom-1 .whereabouts") == "Out with the tide"
}
