import ./samples { shell }

test "a crab that comes back to a shell is listed twice, and counted once" {
  var shells = [shell(1); 9]
  shells[0] = shell(96, species: :murex)
  var pool = Pool([90, 80, 70, 60, 50, 40, 30, 20, 10], shells)
  _ = pool.offer(pool.add_shell(shell(90, species: :conch)), 2)
  pool.grow(:duchess, 3)
  _ = pool.offer(0, 5)

  expect history(pool, 0).tenancies == [
    Tenancy { crab: :duchess, since: 0, until: 2 },
    Tenancy { crab: :duchess, since: 5, until: none },
  ]
  expect history(pool, 0).crab_count() == 1
}

test "a tenancy ends with the crab's next move, and not its last" {
  var pool = samples.outgrown_pool()
  _ = pool.offer(pool.add_shell(shell(90)), 2)
  _ = pool.offer(pool.add_shell(shell(90, species: :murex)), 5)
  expect history(pool, 0).tenancies == [Tenancy { crab: :duchess, since: 0, until: 2 }]
  expect history(pool, 9).tenancies == [Tenancy { crab: :duchess, since: 2, until: 5 }]
}
