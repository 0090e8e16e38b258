import ./samples { after_visits, fourth_morning, named, third_evening, third_morning }
import ./heirlooms

test "a fourth snack is refused, and one that's taken back can be given again" {
  var summer = Summer(1)
  for crab in [Crab.pip, :otis, :pip, :wren] { summer.feed(crab) }
  expect summer.pool().sizes == [38, 35, 32, 30, 26, 23, 20, 17, 16]
  summer.take_back_snack(:pip)
  summer.take_back_snack(:duchess)
  summer.feed(:wren)
  expect summer.pool().sizes == [38, 35, 32, 30, 26, 23, 20, 18, 15]
}

test "only a shell on the beach can come home, and only once in a visit" {
  var summer = Summer(1)
  summer.choose(0)
  expect not summer.bring_home() and not summer.turn_tide()
  summer.choose(9)
  expect summer.pool().resident(9) is none
  expect summer.bring_home() and summer.pool().resident(9) == :duchess
  summer.choose(10)
  expect not summer.bring_home() and summer.log.map(entry => entry.find) == [9]
}

data Turn { snacks: [Crab; 3], pick: u8 }

test "any summer lasts twelve visits, and none of them beats its best" (
  seed: Int,
  turns: [Turn; 12],
) {
  var summer = Summer(seed)
  for turn in turns {
    expect not summer.is_over()
    for crab in turn.snacks { summer.feed(crab) }
    summer.choose(summer.finds[turn.pick % summer.finds.size])
    expect summer.bring_home()
    evening = summer.pool()
    if not summer.turn_tide() { continue }
    for i, spurt in summer.spurts {
      was_bursting = evening.sizes[i] >= evening.shells[evening.homes[i]].size + 3
      expect if was_bursting { spurt == 1 } else { 2 <= spurt <= 3 }
      expect summer.morning.sizes[i] == evening.sizes[i] + spurt
    }
  }

  pool = summer.pool()
  expect summer.is_over() and summer.log.all(entry => entry.score.pearls() <= entry.best)
  expect Set.of(pool.shells.map(shell => shell.title())).size == 9 + 3 * 12
  for crab in Crab.all { expect pool.tenants(pool.home_of(crab)).last()?.crab == crab }
}

// A whole summer, as the page's first release saved it.
const old_save: [u8] = embed "golden/first_release.json"

test "a summer that the first release saved is still read" {
  summer = from_save(old_save.utf8_lossy()) else panic("it was refused")
  expect summer.is_over()
  expect json.encode(summer)
    == old_save.utf8_lossy().trim().replace(`"log":`, `"spares":[],"ledge":[],"log":`)
}

test "a summer's save reads back at every point" (seed: Int, turns: [Turn; 12]) {
  var summer = Summer(seed)
  for turn in turns {
    expect from_save(json.encode(summer)) == summer
    for crab in turn.snacks { summer.feed(crab) }
    summer.choose(summer.finds[turn.pick % summer.finds.size])
    expect from_save(json.encode(summer)) == summer
    expect summer.bring_home() and from_save(json.encode(summer)) == summer
    _ = summer.turn_tide()
  }
}

fn is_refused_with(sound_part: Str, damage: Str) -> Bool {
  text = old_save.utf8_lossy()
  text.contains(sound_part) and from_save(text.replace(sound_part, damage)) is none
}

const last_stay = `{"crab":"pip","shell":12,"visit":11}`

test "a save whose tenants disagree with its homes is refused" {
  // Duchess left this shell long ago, so nobody's present home gives the damage away.
  expect is_refused_with(`"stays":[{"crab":"duchess"`, `"stays":[{"crab":"pip"`)
  expect is_refused_with(",{last_stay}", "")

  // Pip drops in on Wren, on the way to the right home.
  expect is_refused_with(last_stay, `{"crab":"pip","shell":18,"visit":11},` + last_stay)
}

test "a save with a repeated, lived-in or fifth find is refused" {
  finds = each("[42,42,42]", "[42,43,44,42]", "[42,43,12]", "[42,43,44,0,1]")
  expect is_refused_with(`"finds":[42,43,44]`, `"finds":` + finds)
}

test "a save with a tenant who's out of order or yet to arrive is refused" {
  expect is_refused_with(last_stay, last_stay.replace("11", each("10", "12")))
}

test "a save whose log disagrees with today's exchange, or has an impossible score, is refused" {
  expect is_refused_with(`"find":42`, `"find":43`)
  expect is_refused_with(`"moved":7,"comfy":7`, `"moved":6,"comfy":7`)
  expect is_refused_with(`"moved":9,"comfy":9`, each(`"moved":9,"comfy":8`, `"moved":8,"comfy":10`))
  expect is_refused_with(`"best":17`, each(`"best":16`, `"best":19`))
}

test "a save with a giant crab or spare shells is refused at once, and not a visit later" {
  spare = `{"species":"moon","tint":"sky","size":5},`
  (sound_part, damage) =
    each((`"sizes":[38,`, `"sizes":[999,`), (`"shells":[`, `"shells":[` + spare.repeat(47)))
  text = json.encode(Summer(7))
  expect text.contains(sound_part) and from_save(text.replace(sound_part, damage)) is none
}

// Feeds and picks by a fixed pattern, and notes each visit's finds, movers and pearls.
fn diary(seed: Int, uses_ledge: Bool = false) -> Text {
  var summer = Summer(seed), lines = List<Text>()
  for visit in 1..=12 {
    for snack in 0..visit % 4 { summer.feed(Crab.all[(seed + visit * snack) % 9]) }
    summer.choose(summer.finds[(seed + visit) % summer.finds.size])
    summer.set_out(summer.spares.get(visit % 3))
    expect summer.bring_home()
    if uses_ledge {
      if summer.ledge.get(visit % 4) is some(spare) { summer.let_go(spare) }
      _ = summer.keep(summer.keepable()[0])
    }

    pool = summer.pool()
    finds = summer.finds.map(find => "{pool.shells[find].size} {pool.shells[find].title()}")
    moves = pool.stays[summer.morning.stays.size..].map(stay => "{stay.crab.name}>{stay.shell}")
    entry = summer.log[visit - 1]
    lines.push("{finds.join(", ")}: {moves.join(" ")}: {entry.score.pearls()} of {entry.best}")
    _ = summer.turn_tide()
  }

  lines.join("\n")
}

// The rules wrote this before there was a ledge.
const old_diaries: [u8] = embed "golden/before_the_ledge.txt"

test "a player who keeps nothing gets the finds, moves and pearls of a pool with no ledge" {
  expect [7, 1, 2, 3, 4].map(seed => diary(seed)).join("\n") == old_diaries.utf8_lossy().trim()
}

// The rules wrote these before a shell could be asked for. The save is from the morning of visit 4.
const unasked_diaries: [u8] = embed "golden/before_requests.txt"
const unasked_save: [u8] = embed "golden/before_requests.json"

test "a player who uses the ledge and asks for nothing gets the same finds, moves and pearls as ever" {
  set_time_limit(120s)
  diaries = [7, 1, 2, 3, 4].map(seed => diary(seed, uses_ledge: true))
  expect diaries.join("\n") == unasked_diaries.utf8_lossy().trim()
}

test "a save from before requests is read as the same summer" {
  expect from_save(unasked_save.utf8_lossy()) == fourth_morning()
}

fn titles(summer: Summer, shells: [ShellId]) -> Text {
  shells.map(shell => summer.morning.shells[shell].title()).join(", ")
}

test "only a leftover can be kept, and only between the find's coming home and the tide" {
  var summer = Summer(7)
  summer.choose(9)
  for shell in 0..20 { _ = summer.keep(shell) }
  expect summer.ledge == [] and summer.bring_home() and summer.ledge == []
  for shell in 0..20 { expect summer.keep(shell) and summer.keep(shell) }
  expect titles(summer, summer.ledge) == "Amber Bubble" and summer.turn_tide()
  summer.let_go(8)
  expect titles(summer, summer.ledge) == "Amber Bubble"
}

test "a third shell is refused, even a spare that was let go before its place was filled" {
  var summer = third_morning()
  summer.choose(named(summer, "Rose Wentletrap"))
  expect summer.bring_home()
  (amber, indigo, log) = (named(summer, "Amber Bubble"), named(summer, "Indigo Bubble"), summer.log)
  expect not summer.keep(indigo)
  summer.let_go(amber)
  expect summer.keep(indigo) and not summer.keep(amber)
  expect titles(summer, summer.ledge) == "Sky Moon Snail, Indigo Bubble"
  summer.let_go(indigo)
  expect summer.keep(amber) and titles(summer, summer.ledge) == "Sky Moon Snail, Amber Bubble"
  expect summer.log == log
}

test "a spare never washes up, and the fourth find is chosen from the other castoffs" {
  kept_both = fourth_morning()
  new_shells = "Indigo Miter, Rose Star Shell, Amber Moon Snail"
  expect titles(kept_both, kept_both.finds) == new_shells

  kept_one = after_visits([
    ("Indigo Bubble", "Amber Bubble"), ("Rose Turban", "Sky Moon Snail"), ("Rose Wentletrap", none),
  ])
  expect titles(kept_one, kept_one.finds) == "{new_shells}, Indigo Bubble"

  kept_none =
    after_visits([("Indigo Bubble", none), ("Rose Turban", none), ("Rose Wentletrap", none)])
  expect titles(kept_none, kept_none.finds) == "{new_shells}, Sky Moon Snail"
}

test "there's nothing to keep after the last visit" {
  var summer = from_save(old_save.utf8_lossy()) else panic("it was refused")
  for shell in summer.keepable() { _ = summer.keep(shell) }
  expect summer.keepable().size == 1 and summer.ledge == []
}

test "a save is refused if its ledge has a third shell, one twice, a home, a find or a stranger" {
  text = json.encode(fourth_morning())
  damage = each("[2,9,8]", "[2,2]", "[2,0]", "[2,18]", "[2,99]")
  sound_part = each(`"ledge":[2,9]`, `"spares":[2,9]`, `"spares":[2,9],"ledge":[2,9]`)
  expect text.contains(sound_part) and from_save(text) is not none
  expect from_save(text.replace(sound_part, sound_part.replace("[2,9]", damage))) is none
}

test "once the find is home, a save may have only a leftover or a spare on its ledge" {
  var summer = third_morning()
  summer.choose(named(summer, "Rose Wentletrap"))
  expect summer.bring_home()
  text = json.encode(summer)
  ids = List.filled_by(30, id => Size(id))
  accepted =
    ids.filter(id => from_save(text.replace(`"ledge":[8,2]`, "\"ledge\":[{id}]")) is not none)
  expect titles(summer, accepted) == "Sky Moon Snail, Amber Bubble, Indigo Bubble"
}

test "only a spare can be set out, and only while planning" {
  var summer = fourth_morning()
  summer.set_out(9)
  summer.set_out(each(0, 8, 18, 99))
  expect summer.spare_out == 9 and not summer.bring_home()
  summer.choose(named(summer, "Rose Star Shell"))
  expect summer.bring_home()
  summer.set_out(each(none, some(2)))
  expect summer.spare_out == 9 and summer.log[3].spare == 9
}

test "a spare that a crab has moved into can't be kept, in play or by editing the save" {
  var summer = fourth_morning()
  summer.set_out(9)
  summer.choose(named(summer, "Rose Star Shell"))
  expect summer.bring_home()
  _ = summer.keep(9)
  expect titles(summer, summer.ledge) == "Sky Moon Snail"
  expect titles(summer, summer.keepable()) == "Rose Conch, Indigo Whelk, Sky Moon Snail"

  text = json.encode(summer)
  (sound_part, damage) = each(
    (`"ledge":[2]`, `"ledge":[2,9]`),
    (`"spare_out":9`, `"spare_out":8`),
    (`"spare":9`, `"spare":2`),
    (`"log":[{"find":9,`, `"log":[{"find":9,"spare":99,`),
  )
  expect text.contains(sound_part) and from_save(text.replace(sound_part, damage)) is none
}

test "a summer with spares reads back at every point, and no visit beats its best" (
  seed: Int,
  days: [samples.Day; 12],
  visit: Visit,
) {
  set_time_limit(120s)
  var summer = samples.planned_summer(seed, days, visit)
  expect from_save(json.encode(summer)) == summer
  expect summer.bring_home() and from_save(json.encode(summer)) == summer
  for shell in summer.keepable() {
    _ = summer.keep(shell)
    expect from_save(json.encode(summer)) == summer
  }
}

test "nothing that's done today changes the summer at dawn, from which the best plan is found" {
  var summer = fourth_morning()
  for step in [
    Step.feed(:pip), :set_out(9), :choose(19), :bring_home, :let_go(2), :keep(7), :ask_for(2),
  ] {
    before = copy summer
    expect summer.play(step) and summer != before and summer.at_dawn() == fourth_morning()
  }
}

fn fourth_find(summer: Summer) -> Text { titles(summer, summer.finds[3..]) }

test "the shell that was asked for last is the fourth find, for one tide" {
  var summer = third_evening()
  for title in ["Sky Moon Snail", "Indigo Bubble"] { summer.ask_for(named(summer, title)) }
  expect summer.turn_tide() and fourth_find(summer) == "Indigo Bubble" and summer.request is none
  summer.choose(named(summer, "Indigo Miter"))
  expect summer.bring_home() and summer.turn_tide() and fourth_find(summer) == "Sky Moon Snail"
}

test "a request that's taken back leaves no trace" {
  var summer = third_evening()
  summer.ask_for(named(summer, "Indigo Bubble"))
  summer.ask_for(none)
  expect summer == third_evening()
}

test "a home or a spare that's asked for washes up, if it's free when the tide turns" {
  var summer = third_morning()
  shell = named(summer, each("Indigo Bubble", "Sky Moon Snail"))
  summer.ask_for(shell)
  summer.choose(named(summer, "Rose Wentletrap"))
  expect summer.bring_home()
  summer.let_go(named(summer, "Sky Moon Snail"))
  expect summer.turn_tide() and summer.finds[3] == shell
}

test "the tide chooses as usual if it's asked for a home, a spare or a shell that nobody wants" {
  var summer = third_evening()
  expect summer.keep(named(summer, "Indigo Bubble"))
  summer.ask_for(named(summer, each("Rose Turban", "Indigo Bubble", "Amber Bubble")))
  expect summer.request is not none and summer.turn_tide()
  expect fourth_find(summer) == "Sky Moon Snail" and titles(summer, summer.ledge) == "Indigo Bubble"
}

test "only a shell that's been lived in can be asked for, which today's find is once it's home" {
  var summer = Summer(7)
  summer.ask_for(8)
  summer.choose(9)
  summer.ask_for(each(9, 10, 99))
  expect summer.request == 8 and summer.bring_home()
  summer.ask_for(9)
  summer.ask_for(each(10, 99))
  expect summer.request == 9
}

test "a shell can be asked for on visit 11, and not on visit 12, even by editing the save" {
  var summer = samples.planned_summer(7, [samples.Day { snacks: [none; 3], pick: 0 }; 12], 11)
  summer.ask_for(0)
  expect summer.request == 0 and summer.bring_home() and summer.turn_tide()
  summer.ask_for(0)
  expect summer.request is none
  expect is_refused_with(`"log":`, `"request":0,"log":`)
}

test "a save is refused if it asks for a shell that doesn't exist" {
  text = json.encode(third_evening())
  expect from_save(text.replace(`"log":`, `"request":17,"log":`))?.request == 17
  expect from_save(text.replace(`"log":`, `"request":18,"log":`)) is none
}

test "a save is refused if it says that the tide didn't bring a find, or a shell that doesn't exist" {
  text = json.encode(fourth_morning())
  expect from_save(text.replace(`"log":`, `"refused":2,"log":`))?.refusal() == :on_ledge
  expect from_save(text.replace(`"log":`, "\"refused\":{each(18, 21)},\"log\":")) is none
}

test "asking for any shell in the album changes only the next fourth find" (
  seed: Int,
  days: [samples.Day; 12],
  visit: Visit,
) {
  set_time_limit(120s)
  var evening = samples.planned_summer(seed, days, min(visit, 11))
  evening.ask_for(none)
  expect evening.bring_home()
  var usual = copy evening
  expect usual.turn_tide()
  for heirloom in heirlooms.album(evening.pool()) {
    var summer = copy evening
    summer.ask_for(heirloom.id)
    expect summer.turn_tide() and summer.morning == usual.morning and summer.spurts == usual.spurts
    is_free = not usual.morning.homes.has(heirloom.id) and not usual.ledge.has(heirloom.id)
    is_granted = is_free and Crab.all.any(crab => usual.morning.wants(crab, heirloom.id))
    expect summer.finds == if is_granted { usual.finds[..3] + [heirloom.id] } else { usual.finds }
    expect summer.refused == if is_granted { none } else { some(heirloom.id) }
    expect (summer.refusal() is none) == is_granted
  }
}
