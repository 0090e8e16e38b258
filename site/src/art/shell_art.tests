import test_tabs { css, open_tab }

test "every species is drawn with its own weight, opening and shape" with test_tabs {
  tab = open_tab("/")
  tab.click("How to play")
  for i, species in Species.all {
    specimen = "ul.species li:nth-child({i + 1})"
    is_heavy = species.weight == :heavy
    expect (tab.count(css("{specimen} .heavy")) == 1) == is_heavy
    expect tab.attribute(css("{specimen} .lip"), "ry") == if is_heavy { "23" } else { "19.5" }
    expect tab.attribute(css("{specimen} .hollow"), "rx")
      == if species.opening == :round { "16" } else { "6.5" }
    expect (tab.count(css("{specimen} .spines")) > 0) == (species.shape == :spiky)
    expect (tab.count(css("{specimen} .wall")) >= 6) == (species.shape == :spire)
  }
}

test "a shell is the color that it's named for" with test_tabs {
  tab = open_tab("/")
  style = tab.attribute(css("[data-shell='Jade Turban'] .shell"), "style") else panic("no style")
  expect style.contains("--hue: 145")
}
