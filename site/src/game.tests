import json
import test_tabs { css, open_tab, wait }
import ./helpers { open_at, shell_drawn_on, text }
import ./rules/samples { fourth_morning }

with test_tabs

test "a half-made plan survives a reload" {
  tab = open_tab("/")
  tab.click("Indigo Bubble")
  tab.click("Feed Fitz")
  tab.reload()
  expect tab.is_checked("Indigo Bubble")
  expect text(tab, "#par, #snacks") == "★ Today's best | 2 snacks left"
}

test "a reload in the middle of the show lands on its result, counted once" {
  tab = open_tab("/")
  tab.click("Sky Miter")
  tab.click("Bring it home")
  wait(200ms)
  tab.reload()
  expect text(tab, "#pearls, #result-title") == "13 pearls | A chain of 6!"
  expect shell_drawn_on(tab, "Marge") == "Sky Miter"
}

test "two tabs share the snacks and the find, and one's tide ends the other's show" {
  (first, second) = (open_tab("/"), open_tab("/"))
  first.click("Feed Pip")
  second.click("Feed Wren")
  expect text(first, "#snacks") == "1 snack left"
  first.click("Sky Miter")
  first.click("Bring it home")
  second.click("Let the tide turn")
  expect text(first, "#visit") == "Visit 2 of 12" and first.count(css("[data-shell]")) == 9
}

test "a tab that hasn't heard of another's find can't bring home a second" {
  other = open_tab("/", browser: "other")
  helpers.bring_home(other, "Sky Miter")
  tab = open_tab("/")
  tab.click("Indigo Bubble")
  tab.store(:local, "summer", other.stored(:local, "summer"), is_heard: false)
  tab.click("Bring it home")
  expect text(tab, "#pearls, #result-title") == "13 pearls | A chain of 6!"
}

test "a save that no summer could have written is refused" {
  tab = open_tab("/")
  tab.click("Feed Duchess")
  (sound_part, damage) = each(
    (`"homes":[0,`, `"homes":[1,`),
    (`"homes":[0,`, `"homes":[99,`),
    (`"stays":[{"crab":"duchess"`, `"stays":[{"crab":"pip"`),
    (`"finds":[9,10,11]`, `"finds":[11,11,11]`),
    (`"sizes":[38,`, `"sizes":[72057594037927936,`),
  )
  stored = tab.stored(:local, "summer") else panic("nothing was saved")
  expect stored.contains(sound_part)
  tab.store(:local, "summer", stored.replace(sound_part, damage))
  tab.reload()
  expect text(tab, "#snacks") == "3 snacks left" and shell_drawn_on(tab, "Duchess") == "Jade Turban"
  expect tab.is_visible("Your saved summer couldn't be read, so this is a fresh one.")
}

test "a save with a third spare, the same one twice, a home or a find is refused as damaged" {
  warning = "Your saved summer couldn't be read, so this is a fresh one."
  tab = open_at(fourth_morning())
  expect text(tab, "#visit") == "Visit 4 of 12" and not tab.is_visible(warning)
  damage = samples.impossible_ledges()[each(0..5)]
  tab.store(:local, "summer", json.encode(fourth_morning()).replace(samples.fourth_ledge(), damage))
  tab.reload()
  expect text(tab, "#visit") == "Visit 1 of 12" and tab.is_visible(warning)
}

test "the game goes on when the browser has no room to save it" {
  tab = open_tab("/")
  tab.set_storage_full(true)
  tab.click("Feed Fitz")
  helpers.bring_home(tab, "Indigo Bubble")
  expect text(tab, "#pearls") == "18 pearls"
}
