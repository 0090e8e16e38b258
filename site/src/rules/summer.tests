import ./samples {
  Day, after_visits, brought_home, first_release_save, fourth_morning, full_ledge_evening, named,
  no_such_shell, third_evening, third_morning, two_chain_plan,
}
import ./heirlooms

test "a fourth snack is refused, and one that's taken back can be given again" {
  var summer = Summer(1)
  for crab in [Crab.pip, :otis, :pip, :wren] { summer.feed(crab) }
  expect summer.pool().sizes == [38, 35, 32, 30, 26, 23, 20, 17, 16]
  summer.take_back_snack(:pip)
  summer.take_back_snack(:duchess)
  summer.feed(:wren)
  expect summer.pool().sizes == [38, 35, 32, 30, 26, 23, 20, 18, 15]
}

test "only a shell on the beach can come home, and only once in a visit" {
  var summer = Summer(1)
  (find, other) = (summer.finds[0], summer.finds[1])
  summer.choose(summer.morning.home_of(:duchess))
  expect not summer.bring_home() and not summer.turn_tide()
  summer.choose(find)
  expect summer.pool().resident(find) is none
  expect summer.bring_home() and summer.pool().resident(find) == :duchess
  summer.choose(other)
  expect not summer.bring_home() and summer.log.map(entry => entry.find) == [find]
}

test "any summer lasts twelve visits, and none of them beats its best" (
  seed: Int,
  days: [Day; 12],
  glutton: Crab?,
) {
  var summer = Summer(seed)
  for day in days {
    expect not summer.is_over()
    samples.plan(edit summer, samples.topped_up(day, glutton))
    expect summer.bring_home()
    evening = summer.pool()
    if not summer.turn_tide() { continue }
    for i, spurt in summer.spurts {
      was_bursting = evening.sizes[i] >= evening.shells[evening.homes[i]].size + 3
      expect if was_bursting { spurt == 1 } else { 2 <= spurt <= 3 }
      expect summer.morning.sizes[i] == evening.sizes[i] + spurt
    }
  }

  pool = summer.pool()
  expect summer.is_over() and summer.log.all(entry => entry.score.pearls() <= entry.best)
  expect Set.of(pool.shells.map(shell => shell.title())).size == 9 + 3 * 12
  for crab in Crab.all { expect pool.tenants(pool.home_of(crab)).last()?.crab == crab }
}

test "a summer that the first release saved is still read" {
  summer = from_save(first_release_save) else panic("it was refused")
  expect summer.is_over()
  expect json.encode(summer)
    == first_release_save.trim().replace(`"log":`, `"spares":[],"ledge":[],"log":`)
}

test "a summer's save reads back at every point" (seed: Int, days: [Day; 12], glutton: Crab?) {
  var summer = Summer(seed)
  for day in days {
    expect from_save(json.encode(summer)) == summer
    samples.plan(edit summer, samples.topped_up(day, glutton))
    expect from_save(json.encode(summer)) == summer
    expect summer.bring_home() and from_save(json.encode(summer)) == summer
    _ = summer.turn_tide()
  }
}

fn is_refused_with(sound_part: Str, damage: Str) -> Bool {
  first_release_save.contains(sound_part)
    and from_save(first_release_save.replace(sound_part, damage)) is none
}

const last_stay = `{"crab":"pip","shell":12,"visit":11}`

test "a save whose tenants disagree with its homes is refused" {
  // Duchess left this shell long ago, so nobody's present home gives the damage away.
  expect is_refused_with(`"stays":[{"crab":"duchess"`, `"stays":[{"crab":"pip"`)
  expect is_refused_with(",{last_stay}", "")

  // Pip drops in on Wren, on the way to the right home.
  expect is_refused_with(last_stay, `{"crab":"pip","shell":18,"visit":11},` + last_stay)
}

test "a save with a repeated, lived-in or fifth find is refused" {
  finds = each("[42,42,42]", "[42,43,44,42]", "[42,43,12]", "[42,43,44,0,1]")
  expect is_refused_with(`"finds":[42,43,44]`, `"finds":` + finds)
}

test "a save with a tenant who's out of order or yet to arrive is refused" {
  expect is_refused_with(last_stay, last_stay.replace("11", each("10", "12")))
}

test "a save whose log disagrees with today's exchange, or has an impossible score, is refused" {
  expect is_refused_with(`"find":42`, `"find":43`)
  expect is_refused_with(`"moved":7,"comfy":7`, `"moved":6,"comfy":7`)
  expect is_refused_with(`"moved":9,"comfy":9`, each(`"moved":9,"comfy":8`, `"moved":8,"comfy":10`))
  expect is_refused_with(`"best":17`, each(`"best":16`, `"best":19`))
}

test "a save with a giant crab or spare shells is refused at once, and not a visit later" {
  spare = `{"species":"moon","tint":"sky","size":5},`
  (sound_part, damage) =
    each((`"sizes":[38,`, `"sizes":[999,`), (`"shells":[`, `"shells":[` + spare.repeat(47)))
  text = json.encode(Summer(7))
  expect text.contains(sound_part) and from_save(text.replace(sound_part, damage)) is none
}

// Feeds and picks by a fixed pattern, and notes each visit's finds, movers and pearls.
fn diary(seed: Int, uses_ledge: Bool = false) -> Text {
  var summer = Summer(seed), lines = List<Text>()
  for visit in 1..=12 {
    for snack in 0..visit % 4 { summer.feed(Crab.all[(seed + visit * snack) % 9]) }
    summer.choose(summer.finds[(seed + visit) % summer.finds.size])
    summer.set_out(summer.spares.get(visit % 3))
    expect summer.bring_home()
    if uses_ledge {
      if summer.ledge.get(visit % 4) is some(spare) { summer.let_go(spare) }
      _ = summer.keep(summer.keepable()[0])
    }

    pool = summer.pool()
    finds = summer.finds.map(find => "{pool.shells[find].size} {pool.shells[find].title()}")
    moves = pool.stays[summer.morning.stays.size..].map(stay => "{stay.crab.name}>{stay.shell}")
    entry = summer.log[visit - 1]
    lines.push("{finds.join(", ")}: {moves.join(" ")}: {entry.score.pearls()} of {entry.best}")
    _ = summer.turn_tide()
  }

  lines.join("\n")
}

// The rules wrote this before there was a ledge.
const diaries_before_the_ledge: Str = embed "golden/before_the_ledge.txt"

test "a player who keeps nothing gets the finds, moves and pearls of a pool with no ledge" {
  expect [7, 1, 2, 3, 4].map(seed => diary(seed)).join("\n") == diaries_before_the_ledge.trim()
}

// The rules wrote this before a shell could be asked for.
const diaries_before_requests: Str = embed "golden/before_requests.txt"

test "a player who uses the ledge and asks for nothing gets the same finds, moves and pearls as ever" {
  set_time_limit(120s)
  diaries = [7, 1, 2, 3, 4].map(seed => diary(seed, uses_ledge: true))
  expect diaries.join("\n") == diaries_before_requests.trim()
}

test "a save from before requests is read as the same summer" {
  expect from_save(samples.save_before_requests) == fourth_morning()
}

fn titles(summer: Summer, shells: [ShellId]) -> Text {
  shells.map(shell => summer.morning.shells[shell].title()).join(", ")
}

test "only a leftover can be kept, and only between the find's coming home and the tide" {
  var summer = samples.first_plan("Indigo Bubble")
  for shell in 0..20 { _ = summer.keep(shell) }
  expect summer.ledge == [] and summer.bring_home() and summer.ledge == []
  for shell in 0..20 { expect summer.keep(shell) and summer.keep(shell) }
  expect titles(summer, summer.ledge) == "Amber Bubble" and summer.turn_tide()
  summer.let_go(named(summer, "Amber Bubble"))
  expect titles(summer, summer.ledge) == "Amber Bubble"
}

test "a third shell is refused, even a spare that was let go before its place was filled" {
  var summer = full_ledge_evening()
  (amber, indigo, log) = (named(summer, "Amber Bubble"), named(summer, "Indigo Bubble"), summer.log)
  expect not summer.keep(indigo)
  summer.let_go(amber)
  expect summer.keep(indigo) and not summer.keep(amber)
  expect titles(summer, summer.ledge) == "Sky Moon Snail, Indigo Bubble"
  summer.let_go(indigo)
  expect summer.keep(amber) and titles(summer, summer.ledge) == "Sky Moon Snail, Amber Bubble"
  expect summer.log == log
}

test "a spare never washes up, and the fourth find is chosen from the other castoffs" {
  kept_both = fourth_morning()
  new_shells = "Indigo Miter, Rose Star Shell, Amber Moon Snail"
  expect titles(kept_both, kept_both.finds) == new_shells

  kept_one = after_visits([
    ("Indigo Bubble", "Amber Bubble"), ("Rose Turban", "Sky Moon Snail"), ("Rose Wentletrap", none),
  ])
  expect titles(kept_one, kept_one.finds) == "{new_shells}, Indigo Bubble"

  kept_none = samples.after_finds(samples.first_three)
  expect titles(kept_none, kept_none.finds) == "{new_shells}, Sky Moon Snail"
}

test "there's nothing to keep after the last visit" {
  var summer = from_save(first_release_save) else panic("it was refused")
  for shell in summer.keepable() { _ = summer.keep(shell) }
  expect summer.keepable().size == 1 and summer.ledge == []
}

test "a save is refused if its ledge has a third shell, one twice, a home, a find or a stranger" {
  (text, ledge) = (json.encode(fourth_morning()), samples.fourth_ledge())
  damage = samples.impossible_ledges()[each(0..5)]
  sound_part =
    each(`"ledge":` + ledge, `"spares":` + ledge, `"spares":` + ledge + `,"ledge":` + ledge)
  expect text.contains(sound_part) and from_save(text) is not none
  expect from_save(text.replace(sound_part, sound_part.replace(ledge, damage))) is none
}

test "once the find is home, a save may have only a leftover or a spare on its ledge" {
  summer = full_ledge_evening()
  text = json.encode(summer)
  ledge = `"ledge":` + samples.saved_list(summer, ["Amber Bubble", "Sky Moon Snail"])
  ids = List.filled_by(30, id => Size(id))
  accepted = ids.filter(id => from_save(text.replace(ledge, "\"ledge\":[{id}]")) is not none)
  expect titles(summer, accepted) == "Sky Moon Snail, Amber Bubble, Indigo Bubble"
}

test "only a spare can be set out, and only while planning" {
  var summer = fourth_morning()
  spare = named(summer, "Indigo Bubble")
  summer.set_out(spare)
  summer.set_out(
    each(
      named(summer, "Jade Turban"),
      named(summer, "Amber Bubble"),
      named(summer, "Indigo Miter"),
      no_such_shell,
    )
  )
  expect summer.spare_out == spare and not summer.bring_home()
  summer.choose(named(summer, "Rose Star Shell"))
  expect summer.bring_home()
  summer.set_out(each(none, some(named(summer, "Sky Moon Snail"))))
  expect summer.spare_out == spare and summer.log[3].spare == spare
}

test "a spare that a crab has moved into can't be kept, in play or by editing the save" {
  var summer = brought_home(two_chain_plan())
  (indigo, sky) = (named(summer, "Indigo Bubble"), named(summer, "Sky Moon Snail"))
  _ = summer.keep(indigo)
  expect titles(summer, summer.ledge) == "Sky Moon Snail"
  expect titles(summer, summer.keepable()) == "Rose Conch, Indigo Whelk, Sky Moon Snail"

  text = json.encode(summer)
  first_entry = "\"log\":[\{\"find\":{indigo},"
  (sound_part, damage) = each(
    ("\"ledge\":[{sky}]", "\"ledge\":[{sky},{indigo}]"),
    ("\"spare_out\":{indigo}", "\"spare_out\":{named(summer, "Amber Bubble")}"),
    ("\"spare\":{indigo}", "\"spare\":{sky}"),
    (first_entry, "{first_entry}\"spare\":{no_such_shell},"),
  )
  expect text.contains(sound_part) and from_save(text.replace(sound_part, damage)) is none
}

test "a summer with spares reads back at every point, and no visit beats its best" (
  seed: Int,
  days: [Day; 12],
  visit: Visit,
) {
  set_time_limit(120s)
  var summer = samples.planned_summer(seed, days, visit)
  expect from_save(json.encode(summer)) == summer
  expect summer.bring_home() and from_save(json.encode(summer)) == summer
  for shell in summer.keepable() {
    _ = summer.keep(shell)
    expect from_save(json.encode(summer)) == summer
  }
}

test "nothing that's done today changes the summer at dawn, from which the best plan is found" {
  var summer = fourth_morning()
  for step in [
    Step.feed(:pip),
    :set_out(named(summer, "Indigo Bubble")),
    :choose(named(summer, "Rose Star Shell")),
    :bring_home,
    :let_go(named(summer, "Sky Moon Snail")),
    :keep(named(summer, "Rose Conch")),
    :ask_for(named(summer, "Sky Moon Snail")),
  ] {
    before = copy summer
    expect summer.play(step) and summer != before and summer.at_dawn() == fourth_morning()
  }
}

test "the summer as planned is the one from before the find came home, whatever is kept since" (
  seed: Int,
  days: [Day; 12],
  visit: Visit,
  keeps: [Bool; 4],
) {
  set_time_limit(120s)
  planned = samples.planned_summer(seed, days, visit)
  var evening = brought_home(planned)
  samples.sort_out_ledge(edit evening, keeps)
  expect planned.as_planned() == planned and evening.as_planned() == planned
}

fn fourth_find(summer: Summer) -> Text { titles(summer, summer.finds[3..]) }

test "the shell that was asked for last is the fourth find, for one tide" {
  var summer = third_evening()
  for title in ["Sky Moon Snail", "Indigo Bubble"] { summer.ask_for(named(summer, title)) }
  expect summer.turn_tide() and fourth_find(summer) == "Indigo Bubble" and summer.request is none
  summer.choose(named(summer, "Indigo Miter"))
  expect summer.bring_home() and summer.turn_tide() and fourth_find(summer) == "Sky Moon Snail"
}

test "a request that's taken back leaves no trace" {
  var summer = third_evening()
  summer.ask_for(named(summer, "Indigo Bubble"))
  summer.ask_for(none)
  expect summer == third_evening()
}

test "a home or a spare that's asked for washes up, if it's free when the tide turns" {
  var summer = third_morning()
  shell = named(summer, each("Indigo Bubble", "Sky Moon Snail"))
  summer.ask_for(shell)
  summer.choose(named(summer, "Rose Wentletrap"))
  expect summer.bring_home()
  summer.let_go(named(summer, "Sky Moon Snail"))
  expect summer.turn_tide() and summer.finds[3] == shell
}

test "the tide chooses as usual if it's asked for a home, a spare or a shell that nobody wants" {
  var summer = third_evening()
  expect summer.keep(named(summer, "Indigo Bubble"))
  summer.ask_for(named(summer, each("Rose Turban", "Indigo Bubble", "Amber Bubble")))
  expect summer.request is not none and summer.turn_tide()
  expect fourth_find(summer) == "Sky Moon Snail" and titles(summer, summer.ledge) == "Indigo Bubble"
}

test "only a shell that's been lived in can be asked for, which today's find is once it's home" {
  var summer = Summer(7)
  home = named(summer, "Amber Bubble")
  (find, other_find) = (named(summer, "Indigo Bubble"), named(summer, "Indigo Conch"))
  summer.ask_for(home)
  summer.choose(find)
  summer.ask_for(each(find, other_find, no_such_shell))
  expect summer.request == home and summer.bring_home()
  summer.ask_for(find)
  summer.ask_for(each(other_find, no_such_shell))
  expect summer.request == find
}

test "a shell can be asked for on visit 11, and not on visit 12, even by editing the save" {
  var summer = samples.first_finds(11)
  shell = named(summer, "Jade Turban")
  summer.ask_for(shell)
  expect summer.request == shell and summer.bring_home() and summer.turn_tide()
  summer.ask_for(shell)
  expect summer.request is none
  expect is_refused_with(`"log":`, "\"request\":{shell},\"log\":")
}

// Reads the summer's save, after adding a field that names a shell.
fn read_with(summer: Summer, field: Str, shell: ShellId) -> Summer? {
  from_save(json.encode(summer).replace(`"log":`, "\"{field}\":{shell},\"log\":"))
}

test "a save is refused if it asks for a shell that doesn't exist" {
  summer = third_evening()
  newest = summer.morning.shells.size - 1
  expect read_with(summer, "request", newest)?.request == newest
  expect read_with(summer, "request", newest + 1) is none
}

test "a save is refused if it says that the tide didn't bring a find, or a shell that doesn't exist" {
  summer = fourth_morning()
  expect read_with(summer, "refused", named(summer, "Sky Moon Snail"))?.refusal() == :on_ledge
  expect read_with(summer, "refused", each(summer.finds[0], summer.morning.shells.size)) is none
}

test "asking for any shell in the album changes only the next fourth find" (
  seed: Int,
  days: [Day; 12],
  visit: Visit,
) {
  set_time_limit(120s)
  var evening = samples.planned_summer(seed, days, min(visit, 11))
  evening.ask_for(none)
  expect evening.bring_home()
  var usual = copy evening
  expect usual.turn_tide()
  for heirloom in heirlooms.album(evening.pool()) {
    var summer = copy evening
    summer.ask_for(heirloom.id)
    expect summer.turn_tide() and summer.morning == usual.morning and summer.spurts == usual.spurts
    is_free = not usual.morning.homes.has(heirloom.id) and not usual.ledge.has(heirloom.id)
    is_granted = is_free and Crab.all.any(crab => usual.morning.wants(crab, heirloom.id))
    expect summer.finds == if is_granted { usual.finds[..3] + [heirloom.id] } else { usual.finds }
    expect summer.refused == if is_granted { none } else { some(heirloom.id) }
    expect (summer.refusal() is none) == is_granted
  }
}
