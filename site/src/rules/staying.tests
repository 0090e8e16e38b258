import ./samples { pool_in_whelks, shell }

test "each crab that stays has its own reason" {
  var pool =
    pool_in_whelks([90, 80, 79, 78, 72, 40, 30, 20, 10], [90, 5, 6, 78, 72, 40, 30, 20, 10])
  find = pool.add_shell(shell(80))
  outcome = outcomes.run(pool, find, none, 1)

  // These three are given even if a snack would help.
  snacks_needed = each(none, some(1))
  expect reason(outcome, :duchess, snacks_needed) == :too_large
  expect reason(outcome, :marge, snacks_needed) == :beaten_by(:barnaby)
  expect reason(outcome, :otis, snacks_needed) == :best_offer(8)
  expect reason(outcome, :clem, none) == :nothing_fits
  expect reason(outcome, :clem, 3) == :too_small(3)
}

test "of several vacancies, a reason names the best" {
  var pool =
    pool_in_whelks([90, 85, 70, 60, 50, 40, 30, 20, 10], [87, 85, 70, 60, 50, 40, 30, 20, 10])
  find = pool.add_shell(shell(90))
  outcome = outcomes.run(pool, find, none, 1)
  expect reason(outcome, :barnaby, none) == :best_offer(9)
  expect reason(outcome, :marge, none) == :nothing_fits
}

test "a reason takes in the spare, and the shells that its chain leaves" {
  var pool =
    pool_in_whelks([90, 80, 79, 78, 72, 40, 30, 20, 10], [90, 77, 6, 78, 72, 40, 30, 20, 10])
  find = pool.add_shell(shell(2))
  (large, small) = (pool.add_shell(shell(80)), pool.add_shell(shell(30)))
  outcome = outcomes.run(pool, find, large, 1)
  expect reason(outcome, :marge, none) == :beaten_by(:barnaby)
  expect reason(outcome, :clem, none) == :best_offer(7)

  unwanted = outcomes.run(pool, find, small, 1)
  expect reason(unwanted, :juno, none) == :best_offer(7)
  expect reason(unwanted, :wren, none) == :nothing_fits
}
