import ../samples {
  Day, brought_home, first_release_save, fourth_morning, full_ledge_evening, named, no_such_shell,
  third_evening, titles, two_chain_plan,
}

test "a summer that the first release saved is still read" {
  summer = from_save(first_release_save) else panic("it was refused")
  expect summer.is_over()
  expect json.encode(summer)
    == first_release_save.trim().replace(`"log":`, `"spares":[],"ledge":[],"log":`)
}

test "a save from before requests is read as the same summer" {
  expect from_save(samples.save_before_requests) == fourth_morning()
}

test "a summer's save reads back at every point" (seed: Int, days: [Day; 12], glutton: Crab?) {
  var summer = Summer(seed)
  for day in days {
    expect from_save(json.encode(summer)) == summer
    samples.plan(edit summer, samples.topped_up(day, glutton))
    expect from_save(json.encode(summer)) == summer
    expect summer.bring_home() and from_save(json.encode(summer)) == summer
    _ = summer.turn_tide()
  }
}

test "a summer with spares reads back at every point, and no visit beats its best" (
  seed: Int,
  days: [Day; 12],
  visit: Visit,
) {
  set_time_limit(120s)
  var summer = samples.planned_summer(seed, days, visit)
  expect from_save(json.encode(summer)) == summer
  expect summer.bring_home() and from_save(json.encode(summer)) == summer
  for shell in summer.keepable() {
    _ = summer.keep(shell)
    expect from_save(json.encode(summer)) == summer
  }
}

fn is_refused_with(sound_part: Str, damage: Str) -> Bool {
  first_release_save.contains(sound_part)
    and from_save(first_release_save.replace(sound_part, damage)) is none
}

const last_stay = `{"crab":"pip","shell":12,"visit":11}`

test "a save whose tenants disagree with its homes is refused" {
  // Duchess left this shell long ago, so nobody's present home gives the damage away.
  expect is_refused_with(`"stays":[{"crab":"duchess"`, `"stays":[{"crab":"pip"`)
  expect is_refused_with(",{last_stay}", "")

  // Pip drops in on Wren, on the way to the right home.
  expect is_refused_with(last_stay, `{"crab":"pip","shell":18,"visit":11},` + last_stay)
}

test "a save with a repeated, lived-in or fifth find is refused" {
  finds = each("[42,42,42]", "[42,43,44,42]", "[42,43,12]", "[42,43,44,0,1]")
  expect is_refused_with(`"finds":[42,43,44]`, `"finds":` + finds)
}

test "a save with a tenant who's out of order or yet to arrive is refused" {
  expect is_refused_with(last_stay, last_stay.replace("11", each("10", "12")))
}

test "a save whose log disagrees with today's exchange, or has an impossible score, is refused" {
  expect is_refused_with(`"find":42`, `"find":43`)
  expect is_refused_with(`"moved":7,"comfy":7`, `"moved":6,"comfy":7`)
  expect is_refused_with(`"moved":9,"comfy":9`, each(`"moved":9,"comfy":8`, `"moved":8,"comfy":10`))
  expect is_refused_with(`"best":17`, each(`"best":16`, `"best":19`))
}

test "a save with a giant crab or spare shells is refused at once, and not a visit later" {
  spare = `{"species":"moon","tint":"sky","size":5},`
  (sound_part, damage) =
    each((`"sizes":[38,`, `"sizes":[999,`), (`"shells":[`, `"shells":[` + spare.repeat(47)))
  text = json.encode(Summer(7))
  expect text.contains(sound_part) and from_save(text.replace(sound_part, damage)) is none
}

test "a save is refused if its ledge has a third shell, one twice, a home, a find or a stranger" {
  (text, ledge) = (json.encode(fourth_morning()), samples.fourth_ledge())
  damage = samples.impossible_ledges()[each(0..5)]
  sound_part =
    each(`"ledge":` + ledge, `"spares":` + ledge, `"spares":` + ledge + `,"ledge":` + ledge)
  expect text.contains(sound_part) and from_save(text) is not none
  expect from_save(text.replace(sound_part, sound_part.replace(ledge, damage))) is none
}

test "once the find is home, a save may have only a leftover or a spare on its ledge" {
  summer = full_ledge_evening()
  text = json.encode(summer)
  ledge = `"ledge":` + samples.saved_list(summer, ["Amber Bubble", "Sky Moon Snail"])
  ids = List.filled_by(30, id => Size(id))
  accepted = ids.filter(id => from_save(text.replace(ledge, "\"ledge\":[{id}]")) is not none)
  expect titles(summer, accepted) == "Sky Moon Snail, Amber Bubble, Indigo Bubble"
}

test "a spare that a crab has moved into can't be kept, in play or by editing the save" {
  var summer = brought_home(two_chain_plan())
  (indigo, sky) = (named(summer, "Indigo Bubble"), named(summer, "Sky Moon Snail"))
  _ = summer.keep(indigo)
  expect titles(summer, summer.ledge) == "Sky Moon Snail"
  expect titles(summer, summer.keepable()) == "Rose Conch, Indigo Whelk, Sky Moon Snail"

  text = json.encode(summer)
  first_entry = "\"log\":[\{\"find\":{indigo},"
  (sound_part, damage) = each(
    ("\"ledge\":[{sky}]", "\"ledge\":[{sky},{indigo}]"),
    ("\"spare_out\":{indigo}", "\"spare_out\":{named(summer, "Amber Bubble")}"),
    ("\"spare\":{indigo}", "\"spare\":{sky}"),
    (first_entry, "{first_entry}\"spare\":{no_such_shell},"),
  )
  expect text.contains(sound_part) and from_save(text.replace(sound_part, damage)) is none
}

test "a shell can be asked for on visit 11, and not on visit 12, even by editing the save" {
  var summer = samples.first_finds(11)
  shell = named(summer, "Jade Turban")
  summer.ask_for(shell)
  expect summer.request == shell and summer.bring_home() and summer.turn_tide()
  summer.ask_for(shell)
  expect summer.request is none
  expect is_refused_with(`"log":`, "\"request\":{shell},\"log\":")
}

// Reads the summer's save, after adding a field that names a shell.
fn read_with(summer: Summer, field: Str, shell: ShellId) -> Summer? {
  from_save(json.encode(summer).replace(`"log":`, "\"{field}\":{shell},\"log\":"))
}

test "a save is refused if it asks for a shell that doesn't exist" {
  summer = third_evening()
  newest = summer.morning.shells.size - 1
  expect read_with(summer, "request", newest)?.request == newest
  expect read_with(summer, "request", newest + 1) is none
}

test "a save is refused if it says that the tide didn't bring a find, or a shell that doesn't exist" {
  summer = fourth_morning()
  expect read_with(summer, "refused", named(summer, "Sky Moon Snail"))?.refusal() == :on_ledge
  expect read_with(summer, "refused", each(summer.finds[0], summer.morning.shells.size)) is none
}
