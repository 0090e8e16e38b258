import ./plans { Score }
import ./samples { pool_in_whelks, settled_pool, shell }

test "a spare mends a chain that broke, and leaves a second shell over" {
  // Marge's old shell is far too large for Otis.
  var pool =
    pool_in_whelks([90, 80, 70, 60, 50, 40, 30, 20, 10], [80, 70, 68, 50, 40, 30, 20, 10, 5])
  (find, spare) = (pool.add_shell(shell(90)), pool.add_shell(shell(60)))
  outcome = run(pool, find, spare, 1)
  expect outcome.first.moves.map(move => move.crab) == [:duchess, :barnaby, :marge]
  expect outcome.moves().map(move => move.crab) == Crab.all
  expect outcome.leftovers() == [2, 8] and outcome.after().resident(spare) == :otis
}

test "a crab that moves in both chains earns one pearl for it" {
  var pool = settled_pool()
  find = pool.add_shell(shell(90, species: :conch))
  spare = pool.add_shell(shell(90, species: :murex))
  outcome = run(pool, find, spare, 1)
  expect outcome.moves().map(move => move.to) == [find, spare]
  expect outcome.leftovers() == [0, find]
  expect plans.score_of(outcome) == Score { moved: 1, comfy: 9 }
}

test "a spare that nobody wants isn't a leftover, though a find is" {
  var pool = settled_pool()
  (find, spare) = (pool.add_shell(shell(200)), pool.add_shell(shell(2)))
  outcome = run(pool, find, spare, 1)
  expect outcome.moves() == [] and outcome.leftovers() == [find]
}

test "nor is a spare that a crab moves into and out of again" {
  var shells = [shell(1); 9]
  shells[0] = shell(89, species: :turban)
  shells[1] = shell(91, species: :murex)
  var pool = Pool([90, 87, 70, 60, 50, 40, 30, 20, 10], shells)
  (find, spare) = (pool.add_shell(shell(200)), pool.add_shell(shell(90)))
  outcome = run(pool, find, spare, 1)
  expect outcome.after().tenants(spare).map(stay => stay.crab) == [:duchess]
  expect not outcome.has_two_chains()
  expect outcome.after().is_vacant(spare) and outcome.leftovers() == [find]
}
