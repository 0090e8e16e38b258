import ./samples {
  Day, after_visits, first_release_save, fourth_morning, full_ledge_evening, named, no_such_shell,
  titles,
}

test "a fourth snack is refused, and one that's taken back can be given again" {
  var summer = Summer(1)
  for crab in [Crab.pip, :otis, :pip, :wren] { summer.feed(crab) }
  expect summer.pool().sizes == [38, 35, 32, 30, 26, 23, 20, 17, 16]
  summer.take_back_snack(:pip)
  summer.take_back_snack(:duchess)
  summer.feed(:wren)
  expect summer.pool().sizes == [38, 35, 32, 30, 26, 23, 20, 18, 15]
}

test "only a shell on the beach can come home, and only once in a visit" {
  var summer = Summer(1)
  (find, other) = (summer.finds[0], summer.finds[1])
  summer.choose(summer.morning.home_of(:duchess))
  expect not summer.bring_home() and not summer.turn_tide()
  summer.choose(find)
  expect summer.pool().resident(find) is none
  expect summer.bring_home() and summer.pool().resident(find) == :duchess
  summer.choose(other)
  expect not summer.bring_home() and summer.log.map(entry => entry.find) == [find]
}

test "only a leftover can be kept, and only between the find's coming home and the tide" {
  var summer = samples.first_plan("Indigo Bubble")
  for shell in 0..20 { _ = summer.keep(shell) }
  expect summer.ledge == [] and summer.bring_home() and summer.ledge == []
  for shell in 0..20 { expect summer.keep(shell) and summer.keep(shell) }
  expect titles(summer, summer.ledge) == "Amber Bubble" and summer.turn_tide()
  summer.let_go(named(summer, "Amber Bubble"))
  expect titles(summer, summer.ledge) == "Amber Bubble"
}

test "a third shell is refused, even a spare that was let go before its place was filled" {
  var summer = full_ledge_evening()
  (amber, indigo, log) = (named(summer, "Amber Bubble"), named(summer, "Indigo Bubble"), summer.log)
  expect not summer.keep(indigo)
  summer.let_go(amber)
  expect summer.keep(indigo) and not summer.keep(amber)
  expect titles(summer, summer.ledge) == "Sky Moon Snail, Indigo Bubble"
  summer.let_go(indigo)
  expect summer.keep(amber) and titles(summer, summer.ledge) == "Sky Moon Snail, Amber Bubble"
  expect summer.log == log
}

test "a spare never washes up, and the fourth find is chosen from the other castoffs" {
  kept_both = fourth_morning()
  new_shells = "Indigo Miter, Rose Star Shell, Amber Moon Snail"
  expect titles(kept_both, kept_both.finds) == new_shells

  kept_one = after_visits([
    ("Indigo Bubble", "Amber Bubble"), ("Rose Turban", "Sky Moon Snail"), ("Rose Wentletrap", none),
  ])
  expect titles(kept_one, kept_one.finds) == "{new_shells}, Indigo Bubble"

  kept_none = samples.after_finds(samples.first_three)
  expect titles(kept_none, kept_none.finds) == "{new_shells}, Sky Moon Snail"
}

test "there's nothing to keep after the last visit" {
  var summer = from_save(first_release_save) else panic("it was refused")
  for shell in summer.keepable() { _ = summer.keep(shell) }
  expect summer.keepable().size == 1 and summer.ledge == []
}

test "only a spare can be set out, and only while planning" {
  var summer = fourth_morning()
  spare = named(summer, "Indigo Bubble")
  summer.set_out(spare)
  summer.set_out(
    each(
      named(summer, "Jade Turban"),
      named(summer, "Amber Bubble"),
      named(summer, "Indigo Miter"),
      no_such_shell,
    )
  )
  expect summer.spare_out == spare and not summer.bring_home()
  summer.choose(named(summer, "Rose Star Shell"))
  expect summer.bring_home()
  summer.set_out(each(none, some(named(summer, "Sky Moon Snail"))))
  expect summer.spare_out == spare and summer.log[3].spare == spare
}

test "any summer lasts twelve visits, and none of them beats its best" (
  seed: Int,
  days: [Day; 12],
  glutton: Crab?,
) {
  var summer = Summer(seed)
  for day in days {
    expect not summer.is_over()
    samples.plan(edit summer, samples.topped_up(day, glutton))
    expect summer.bring_home()
    evening = summer.pool()
    if not summer.turn_tide() { continue }
    for i, spurt in summer.spurts {
      was_bursting = evening.sizes[i] >= evening.shells[evening.homes[i]].size + 3
      expect if was_bursting { spurt == 1 } else { 2 <= spurt <= 3 }
      expect summer.morning.sizes[i] == evening.sizes[i] + spurt
    }
  }

  pool = summer.pool()
  expect summer.is_over() and summer.log.all(entry => entry.score.pearls() <= entry.best)
  expect Set.of(pool.shells.map(shell => shell.title())).size == 9 + 3 * 12
  for crab in Crab.all { expect pool.tenants(pool.home_of(crab)).last()?.crab == crab }
}

// Feeds and picks by a fixed pattern, and notes each visit's finds, movers and pearls.
fn diary(seed: Int, uses_ledge: Bool = false) -> Text {
  var summer = Summer(seed), lines = List<Text>()
  for visit in 1..=12 {
    for snack in 0..visit % 4 { summer.feed(Crab.all[(seed + visit * snack) % 9]) }
    summer.choose(summer.finds[(seed + visit) % summer.finds.size])
    summer.set_out(summer.spares.get(visit % 3))
    expect summer.bring_home()
    if uses_ledge {
      if summer.ledge.get(visit % 4) is some(spare) { summer.let_go(spare) }
      _ = summer.keep(summer.keepable()[0])
    }

    pool = summer.pool()
    finds = summer.finds.map(find => "{pool.shells[find].size} {pool.shells[find].title()}")
    moves = pool.stays[summer.morning.stays.size..].map(stay => "{stay.crab.name}>{stay.shell}")
    entry = summer.log[visit - 1]
    lines.push("{finds.join(", ")}: {moves.join(" ")}: {entry.score.pearls()} of {entry.best}")
    _ = summer.turn_tide()
  }

  lines.join("\n")
}

// The rules wrote this before there was a ledge.
const diaries_before_the_ledge: Str = embed "golden/before_the_ledge.txt"

test "a player who keeps nothing gets the finds, moves and pearls of a pool with no ledge" {
  expect [7, 1, 2, 3, 4].map(seed => diary(seed)).join("\n") == diaries_before_the_ledge.trim()
}

// The rules wrote this before a shell could be asked for.
const diaries_before_requests: Str = embed "golden/before_requests.txt"

test "a player who uses the ledge and asks for nothing gets the same finds, moves and pearls as ever" {
  set_time_limit(120s)
  diaries = [7, 1, 2, 3, 4].map(seed => diary(seed, uses_ledge: true))
  expect diaries.join("\n") == diaries_before_requests.trim()
}
