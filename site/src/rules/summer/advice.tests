import ../samples { Day, planned_summer }

// Presses Feed until the crab would move, as a player would, and counts the snacks.
fn feed_until_it_moves(take season: Summer, crab: Crab) -> Int? {
  for eaten in 1..=season.snacks_left() {
    season.feed(crab)
    if season.outcome() is some(outcome) and outcome.has_moved(crab) { return eaten }
  }

  none
}

test "a crab is asked to grow by just what it takes to move it" (
  seed: Int,
  days: [Day; 12],
  visit: Visit,
) {
  season = planned_summer(seed, days, visit)
  for crab in Crab.all {
    match season.reason_to_stay(crab) {
      some(:too_small(asked)) => expect feed_until_it_moves(season, crab) == asked
      some(:nothing_fits) => expect feed_until_it_moves(season, crab) is none
      else => {}
    }
  }
}
