import ./samples { outgrown_pool, settled_pool, shell }

test "a crab takes a shell that it prefers, and joins its tenants" {
  var pool = settled_pool()
  miter = pool.add_shell(shell(71, species: :miter))
  expect pool.offer(miter, 4) == Move { crab: :marge, from: 2, to: miter }
  expect pool.resident(miter) == :marge and pool.resident(2) is none
  expect pool.tenants(miter) == [Stay { crab: :marge, shell: miter, visit: 4 }]
  expect pool.tenants(2) == [Stay { crab: :marge, shell: 2, visit: 0 }]
}

test "nobody takes a shell that's only as good as their own" {
  var pool = settled_pool()
  twin = pool.add_shell(shell(70))
  expect pool.offer(twin, 1) is none
}

test "the larger of two crabs gets the shell, even if it's the younger and likes it less" {
  var pool = outgrown_pool()
  pool.grow(:pip, 11)
  auger = pool.add_shell(shell(22, species: :auger))
  expect pool.opinion(:wren, auger).hearts == 10 and pool.opinion(:pip, auger).hearts == 7
  expect pool.offer(auger, 1)?.crab == :pip
  expect pool.line_up()[7..] == [:pip, :wren]
}

test "the elder of two crabs of one size gets the shell, and stands ahead in the line" {
  var pool = outgrown_pool()
  pool.grow(:pip, 10)
  conch = pool.add_shell(shell(22, species: :conch))
  expect pool.wants(:pip, conch)
  expect pool.offer(conch, 1)?.crab == :wren
  expect pool.line_up()[7..] == [:wren, :pip]
}

test "a shell is too small for anyone only if the smallest crab can't enter it" {
  var pool = settled_pool()
  (tiny, just_enough) = (pool.add_shell(shell(9)), pool.add_shell(shell(10)))
  expect pool.is_too_small_for_anyone(tiny) and not pool.is_too_small_for_anyone(just_enough)
}
