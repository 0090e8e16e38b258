import ./samples { pool_in_whelks, shell }

test "each crab that stays has its own reason" {
  var pool =
    pool_in_whelks([90, 80, 79, 78, 72, 40, 30, 20, 10], [90, 5, 6, 78, 72, 40, 30, 20, 10])
  find = pool.add_shell(shell(80))
  outcome = exchange.run(pool, find, 1)
  expect reason(outcome, :duchess) == :too_large
  expect reason(outcome, :marge) == :beaten_by(:barnaby)
  expect reason(outcome, :otis) == :best_offer(8)
  expect reason(outcome, :clem) == :too_small(2)
}

test "of several vacancies, a reason names the best or the nearest" {
  var pool =
    pool_in_whelks([90, 85, 70, 60, 50, 40, 30, 20, 10], [87, 85, 70, 60, 50, 40, 30, 20, 10])
  find = pool.add_shell(shell(90))
  outcome = exchange.run(pool, find, 1)
  expect reason(outcome, :barnaby) == :best_offer(9)
  expect reason(outcome, :marge) == :too_small(11)
}
