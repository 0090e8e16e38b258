import ./samples { Day, shell }
import ./summer { Visit }

test "a crab that comes back to a shell is listed twice, and counted once" {
  var shells = [shell(1); 9]
  shells[0] = shell(96, species: :murex)
  var pool = Pool([90, 80, 70, 60, 50, 40, 30, 20, 10], shells)
  _ = pool.offer(pool.add_shell(shell(90, species: :conch)), 2)
  pool.grow(:duchess, 3)
  _ = pool.offer(0, 5)

  expect history(pool, 0).tenancies == [
    Tenancy { crab: :duchess, since: 0, until: 2 },
    Tenancy { crab: :duchess, since: 5, until: none },
  ]
  expect history(pool, 0).crab_count() == 1
}

test "a tenancy ends with the crab's next move, and not its last" {
  var pool = samples.outgrown_pool()
  _ = pool.offer(pool.add_shell(shell(90)), 2)
  _ = pool.offer(pool.add_shell(shell(90, species: :murex)), 5)
  expect history(pool, 0).tenancies == [Tenancy { crab: :duchess, since: 0, until: 2 }]
  expect history(pool, 9).tenancies == [Tenancy { crab: :duchess, since: 2, until: 5 }]
}

test "on any visit, the album lists each shell that a crab has lived in, once, and no other" (
  seed: Int,
  days: [Day; 12],
  visit: Visit,
) {
  set_time_limit(120s)
  var season = samples.planned_summer(seed, days, visit)
  expect_every_home_once(season.pool())
  expect season.bring_home()
  expect_every_home_once(season.pool())
}

fn expect_every_home_once(pool: Pool) {
  listed = album(pool).map(heirloom => heirloom.id)
  for id in 0..pool.shells.size {
    was_a_home = pool.stays.any(stay => stay.shell == id)
    expect listed.count(other => other == id) == if was_a_home { 1 } else { 0 }
  }
}
