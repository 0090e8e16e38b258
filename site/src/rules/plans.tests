import ./samples { Lodger, crowded_pool, outgrown_pool, pool_in_whelks, settled_pool, shell }

test "there are 1 + 9 + 45 + 165 different ways to hand out up to three snacks" {
  expect menus().size == 220
  expect Set.of(menus().map(menu => menu.sorted_by(crab => Int(crab)))).size == 220
}

test "a chain through the whole family earns 18 pearls" {
  var pool = outgrown_pool()
  find = pool.add_shell(shell(90))
  expect score_of(Plan { snacks: [], find }.outcome(pool, 1)).pearls() == 18
}

test "a snack can leave a crab cramped, which costs its pearl" {
  var pool = settled_pool()
  find = pool.add_shell(shell(71, species: :miter))
  expect score_of(Plan { snacks: [:pip], find }.outcome(pool, 1)) == Score { moved: 1, comfy: 8 }
}

test "the best plan feeds a crab just enough to mend the chain" {
  // Marge's old shell is 8 mm too large for Otis, and 6 mm is the most that a crab can carry.
  var pool =
    pool_in_whelks([90, 80, 70, 60, 50, 40, 30, 20, 10], [80, 73, 68, 50, 40, 30, 20, 10, 5])
  finds = [pool.add_shell(shell(50)), pool.add_shell(shell(90))]
  expect best(pool, finds, [])
    == Best { plan: Plan { snacks: [:otis, :otis], find: 10 }, pearls: 18 }
}

test "no snacks, in any order, earn more than the best plan, or as much with fewer" (
  lodgers: [Lodger; 9],
  strays: [Lodger; 2],
) {
  set_time_limit(120s)
  var pool = crowded_pool(lodgers), finds = List<ShellId>()
  for stray in strays {
    finds.push(pool.add_shell(shell(stray.shell_size, species: stray.species)))
  }

  leader = best(pool, finds, []) else panic("there are finds")
  expect finds.has(leader.plan.find) and leader.plan.snacks.size <= 3
  expect score_of(leader.plan.outcome(pool, 1)).pearls() == leader.pearls

  // Each digit is a snack's crab, and a 9 leaves that snack in the tin.
  for digits in 0..1000 {
    snacks = [digits / 100, digits / 10 % 10, digits % 10].filter_map(digit => Crab.all.get(digit))
    for find in finds {
      pearls = score_of(Plan { snacks, find }.outcome(pool, 1)).pearls()
      expect pearls < leader.pearls
        or (pearls == leader.pearls and snacks.size >= leader.plan.snacks.size)
    }
  }
}

test "no plan with a spare beats the best, which has no spare if it can, and then the fewest snacks" (
  lodgers: [Lodger; 9],
  strays: [Lodger; 4],
) {
  set_time_limit(120s)
  var pool = crowded_pool(lodgers), empties = List<ShellId>()
  for stray in strays {
    empties.push(pool.add_shell(shell(stray.shell_size, species: stray.species)))
  }

  leader = best(pool, empties[..2], empties[2..]) else panic("there are finds")
  var standings = List<(Int, Bool, Int)>()
  for snacks in menus() {
    for find in empties[..2] {
      for spare in [none, some(empties[2]), some(empties[3])] {
        standings.push(standing(Plan { snacks, find, spare }, pool))
      }
    }
  }

  expect standings.max() == standing(leader.plan, pool)
  expect standing(leader.plan, pool).0 == leader.pearls
}

fn standing(plan: Plan, pool: Pool) -> (Int, Bool, Int) {
  (score_of(plan.outcome(pool, 1)).pearls(), plan.spare is none, -Int(plan.snacks.size))
}
