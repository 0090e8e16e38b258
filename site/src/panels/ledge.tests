import json
import test_tabs { BrowserTab, css, open_tab }
import ../helpers { bring_home, card, card_text, first_find, open_at, text }
import ../rules/samples { fourth_morning, third_morning }

with test_tabs

const full = "The ledge is full. It holds two shells, so let one go first."

fn kept(tab: BrowserTab) -> Text { text(tab, ".kept strong") }

test "a leftover is kept only on request, which can be undone, and the result and album follow" {
  tab = open_tab("/")
  bring_home(tab, "Indigo Bubble")
  untouched = tab.screen()
  expect text(tab, ".spare :is(strong, small, em)")
    == "Amber Bubble | 11 mm · light · narrow · dome | too small for anyone | For the tide"
  tab.click("Keep the Amber Bubble")
  expect text(tab, "#pearls, #aftermath, .fate small")
    == "17 pearls | Everyone has room. The tide takes nothing. | On the ledge"
  expect card_text(tab, "Amber Bubble", ".whereabouts") == "On the ledge"
  tab.click("Let go of the Amber Bubble")
  expect tab.screen() == untouched
}

test "a third shell is refused until a spare is let go, and the choices survive a reload" {
  tab = open_at(third_morning())
  bring_home(tab, "Rose Wentletrap")
  expect text(tab, "#pearls") == "32 pearls" and not tab.is_visible(full)
  expect text(tab, ".spare:has(em) strong") == "Amber Bubble"
  tab.click("Keep the Indigo Bubble")
  expect tab.is_visible(full) and kept(tab) == "Amber Bubble | Sky Moon Snail"
  tab.click("Let go of the Amber Bubble")
  expect text(tab, "#aftermath").ends_with("The tide takes the Indigo Bubble and Amber Bubble.")
  tab.click("Keep the Indigo Bubble")
  tab.reload()
  expect kept(tab) == "Indigo Bubble | Sky Moon Snail"
  expect text(tab, "#aftermath").ends_with("The tide takes the Amber Bubble.")
  expect text(tab, "#pearls, #earned") == "32 pearls | 4 of 17 possible pearls"
  expect card_text(tab, "Amber Bubble", ".whereabouts") == "Left over"
  tab.click("Let the tide turn")
  expect text(tab, ".find strong") == "Indigo Miter | Rose Star Shell | Amber Moon Snail"
  expect tab.stored(:local, "summer") == json.encode(fourth_morning())
}

test "the keyboard can keep a shell and let it go, without losing its place" {
  tab = open_tab("/")
  bring_home(tab, "Indigo Bubble")
  tab.press("tab")
  tab.press("enter")
  expect kept(tab) == "Amber Bubble" and tab.is_focused("Let go of the Amber Bubble")
  tab.press("space")
  expect kept(tab) == "" and tab.is_focused("Keep the Amber Bubble")
}

test "a spare that nobody wants changes nothing, and goes back on the ledge" {
  tab = open_at(samples.after_visits([("Indigo Bubble", "Amber Bubble")]))
  expect tab.is_checked("No spare")
  expect text(tab, ".spare:last-child :is(strong, small, em)")
    == "Amber Bubble | 11 mm · light · narrow · dome | too small for anyone"
  tab.click("Amber Bubble")
  expect tab.is_disabled("Bring it home")
    and text(tab, ".spare:has(.tick) strong") == "Amber Bubble"
  tab.click("Rose Turban")
  expect text(tab, "#second-chain :is(p, li)")
    == "Then the spare: Amber Bubble, which nobody wants | The 11 mm Amber Bubble would go back on the ledge."
  bring_home(tab, "Rose Turban")
  expect text(tab, "#pearls") == "28 pearls"
    and text(tab, "#result-title").starts_with("A chain of")
  expect kept(tab) == "Amber Bubble"
  expect text(tab, "#aftermath").ends_with("The tide takes the Sky Moon Snail.")
  tab.click("Keep the Sky Moon Snail")
  tab.click("Let the tide turn")
  expect text(tab, ".spare strong") == "No spare | Amber Bubble | Sky Moon Snail"
  expect tab.is_checked("No spare")
}

fn hints(tab: BrowserTab) -> Text {
  tab.click("Hint")
  first = text(tab, "#hint")
  tab.click("Another hint")
  "{first} | {text(tab, "#hint")}"
}

test "the forecast shows the two chains apart, and follows the spare as it's changed" {
  tab = open_at(third_morning())
  expect text(tab, ".find strong") == "Rose Wentletrap | Lemon Miter | Sky Turban"
  tab.click("Rose Wentletrap")
  alone = tab.screen()
  expect text(tab, "#sum, .chain li, #member-clem .staying small")
    == "1 would move + 3 with room = 4 pearls | Duchess | must grow 3 mm"
  tab.click("Sky Moon Snail")
  expect text(tab, "#sum, #par") == "6 would move + 8 with room = 14 pearls | 17 possible"
  expect text(tab, "#first-chain :is(p, li)")
    == "First, the find: Rose Wentletrap | Duchess | The 40 mm Indigo Bubble would be left over."
  expect text(tab, "#second-chain li") == "Clem | Fitz | Juno | Wren | Pip"
  expect text(tab, "#second-leftover") == "The 16 mm Rose Conch would be left over."
  tab.click("No spare")
  expect tab.screen() == alone
  expect hints(tab)
    == "Try the Rose Wentletrap with no spare. | Try the Rose Wentletrap with no spare, and feed only Otis (twice)."
}

test "the possible pearls and the hints take in the spares" {
  tab = open_at(fourth_morning())
  tab.click("Indigo Miter")
  expect text(tab, "#par") == "18 possible"
  plan = "Try the Indigo Miter with the Indigo Bubble set out"
  expect hints(tab) == "{plan}. | {plan}, and feed only Duchess and Barnaby."
  for step in ["Indigo Bubble", "Feed Duchess", "Feed Barnaby"] { tab.click(step) }
  bring_home(tab, "Indigo Miter")
  expect text(tab, "#earned") == "★ 18 of 18 possible pearls"

  bare = samples.after_finds(samples.first_three)
  expect bare.best().pearls == 12
}

fn tenants(tab: BrowserTab, shell: Str) -> Text {
  tab.texts(css("{card(tab, shell)} li")).map(line => "{line.cut(' ').0}").join(", ")
}

test "two chains come true, count a crab once, and leave two shells to choose from" {
  tab = open_at(fourth_morning())
  tab.click("Indigo Bubble")
  bring_home(tab, "Rose Star Shell")
  expect text(tab, "#first-chain li") == "Barnaby | Marge | Clem | Juno | Pip"
  expect text(tab, "#second-chain li") == "Marge | Otis | Fitz | Wren"
  expect text(tab, "#result-title, #earned") == "8 moved in two chains! | 17 of 18 possible pearls"
  expect tenants(tab, "Rose Turban") == "Barnaby, Marge, Otis"
  expect tenants(tab, "Indigo Bubble") == "Duchess, Marge"
  expect kept(tab) == "Sky Moon Snail"
  expect text(tab, "#aftermath").ends_with("The tide takes the Rose Conch and Indigo Whelk.")

  (chosen, other) = each(("Rose Conch", "Indigo Whelk"), ("Indigo Whelk", "Rose Conch"))
  tab.click("Keep the {chosen}")
  tab.click("Keep the {other}")
  expect tab.is_visible(full) and kept(tab) == "{chosen} | Sky Moon Snail"
  tab.click("Logbook")
  expect text(tab, "tbody tr:last-child > *")
    .ends_with("Rose Star Shell | 40 mm Indigo Bubble | 8 | 9 | 17 | 18")
}

test "a find that nobody wanted can be kept and set out, and the reasons take it in" {
  tab = open_at(samples.after_finds(["Sky Miter", "Amber Auger"]))
  bring_home(tab, "Amber Miter")
  tab.click("Keep the Amber Miter")
  tab.click("Let the tide turn")
  expect not tab.texts(css(".album h3")).has("Amber Miter")
  tab.click("Sky Turban")
  expect text(tab, "#sum").ends_with("= 11 pearls")
  expect text(tab, "#member-otis .staying small") == "nothing fits"

  // The spares come next after the finds, and an arrow key chooses among them.
  tab.press("tab")
  tab.press("right")
  tab.reload()
  expect tab.is_checked("Amber Miter") and text(tab, "#sum").ends_with("= 15 pearls")
  expect text(tab, "#second-chain li, #member-otis .staying small")
    == "Fitz | Wren | best offer is ♥6"
}

test "two tabs can't both fill the ledge's last place" {
  var season = samples.brought_home(samples.two_chain_plan())
  tab = open_at(season)
  expect season.keep(samples.named(season, "Rose Conch"))
  tab.store(:local, "summer", json.encode(season), is_heard: false)
  tab.click("Keep the Indigo Whelk")
  expect tab.is_visible(full) and kept(tab) == "Rose Conch | Sky Moon Snail"
}

test "there's nothing to keep after visit 12" {
  tab = open_at(samples.keeping_all(12))
  bring_home(tab, first_find)
  expect tab.is_visible(css(".result")) and tab.count(css(".keeping")) == 0
}

test "an older save loads with a bare ledge, and a replay leaves it bare again" {
  tab = open_tab("/")
  tab.store(:local, "summer", samples.save_before_the_ledge)
  tab.reload()
  expect text(tab, "#pearls") == "17 pearls" and kept(tab) == ""
  tab.click("Keep the Amber Bubble")
  expect kept(tab) == "Amber Bubble"
  tab.click("Replay the first summer")
  tab.click("Start over")
  bring_home(tab, "Indigo Bubble")
  expect kept(tab) == "" and text(tab, "#places").starts_with("has 0 of 2 places filled.")
}
