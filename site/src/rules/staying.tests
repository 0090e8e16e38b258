import ./samples { Day, planned_summer, pool_in_whelks, shell }
import ./summer { Summer, Visit }

test "each crab that stays has its own reason" {
  var pool =
    pool_in_whelks([90, 80, 79, 78, 72, 40, 30, 20, 10], [90, 5, 6, 78, 72, 40, 30, 20, 10])
  find = pool.add_shell(shell(80))
  outcome = exchange.run(pool, find, 1)
  expect reason(outcome, :duchess) == :too_large
  expect reason(outcome, :marge) == :beaten_by(:barnaby)
  expect reason(outcome, :otis) == :best_offer(8)
  expect reason(outcome, :clem) == :too_small(2)
}

test "of several vacancies, a reason names the best or the nearest" {
  var pool =
    pool_in_whelks([90, 85, 70, 60, 50, 40, 30, 20, 10], [87, 85, 70, 60, 50, 40, 30, 20, 10])
  find = pool.add_shell(shell(90))
  outcome = exchange.run(pool, find, 1)
  expect reason(outcome, :barnaby) == :best_offer(9)
  expect reason(outcome, :marge) == :too_small(11)
}

// Presses Feed until the crab would move, as a player would, and counts the snacks.
fn feed_until_it_moves(take season: Summer, crab: Crab) -> Int? {
  for eaten in 1..=season.snacks_left() {
    season.feed(crab)
    if season.outcome() is some(outcome) and outcome.has_moved(crab) { return eaten }
  }

  none
}

test "a crab is asked to grow by just what it takes to move it" (
  seed: Int,
  days: [Day; 12],
  visit: Visit,
) {
  season = planned_summer(seed, days, visit)
  for crab in Crab.all {
    if season.reason_to_stay(crab) is some(:too_small(asked)) {
      expect feed_until_it_moves(season, crab) == asked
    }
  }
}
