import ../heirlooms
import ../samples { Day, named, no_such_shell, third_evening, third_morning, titles }

fn fourth_find(summer: Summer) -> Text { titles(summer, summer.finds[3..]) }

test "the shell that was asked for last is the fourth find, for one tide" {
  var summer = third_evening()
  for title in ["Sky Moon Snail", "Indigo Bubble"] { summer.ask_for(named(summer, title)) }
  expect summer.turn_tide() and fourth_find(summer) == "Indigo Bubble" and summer.request is none
  summer.choose(named(summer, "Indigo Miter"))
  expect summer.bring_home() and summer.turn_tide() and fourth_find(summer) == "Sky Moon Snail"
}

test "a request that's taken back leaves no trace" {
  var summer = third_evening()
  summer.ask_for(named(summer, "Indigo Bubble"))
  summer.ask_for(none)
  expect summer == third_evening()
}

test "a home or a spare that's asked for washes up, if it's free when the tide turns" {
  var summer = third_morning()
  shell = named(summer, each("Indigo Bubble", "Sky Moon Snail"))
  summer.ask_for(shell)
  summer.choose(named(summer, "Rose Wentletrap"))
  expect summer.bring_home()
  summer.let_go(named(summer, "Sky Moon Snail"))
  expect summer.turn_tide() and summer.finds[3] == shell
}

test "the tide chooses as usual if it's asked for a home, a spare or a shell that nobody wants" {
  var summer = third_evening()
  expect summer.keep(named(summer, "Indigo Bubble"))
  summer.ask_for(named(summer, each("Rose Turban", "Indigo Bubble", "Amber Bubble")))
  expect summer.request is not none and summer.turn_tide()
  expect fourth_find(summer) == "Sky Moon Snail" and titles(summer, summer.ledge) == "Indigo Bubble"
}

test "only a shell that's been lived in can be asked for, which today's find is once it's home" {
  var summer = Summer(7)
  home = named(summer, "Amber Bubble")
  (find, other_find) = (named(summer, "Indigo Bubble"), named(summer, "Indigo Conch"))
  summer.ask_for(home)
  summer.choose(find)
  summer.ask_for(each(find, other_find, no_such_shell))
  expect summer.request == home and summer.bring_home()
  summer.ask_for(find)
  summer.ask_for(each(other_find, no_such_shell))
  expect summer.request == find
}

test "asking for any shell in the album changes only the next fourth find" (
  seed: Int,
  days: [Day; 12],
  visit: Visit,
) {
  set_time_limit(120s)
  var evening = samples.planned_summer(seed, days, min(visit, 11))
  evening.ask_for(none)
  expect evening.bring_home()
  var usual = copy evening
  expect usual.turn_tide()
  for heirloom in heirlooms.album(evening.pool()) {
    var summer = copy evening
    summer.ask_for(heirloom.id)
    expect summer.turn_tide() and summer.morning == usual.morning and summer.spurts == usual.spurts
    is_free = not usual.morning.homes.has(heirloom.id) and not usual.ledge.has(heirloom.id)
    is_granted = is_free and Crab.all.any(crab => usual.morning.wants(crab, heirloom.id))
    expect summer.finds == if is_granted { usual.finds[..3] + [heirloom.id] } else { usual.finds }
    expect summer.refused == if is_granted { none } else { some(heirloom.id) }
    expect (summer.refusal() is none) == is_granted
  }
}
