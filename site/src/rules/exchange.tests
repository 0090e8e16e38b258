import ./outcomes
import ./samples { CloseSize, Lodger, outgrown_pool, settled_pool, shell }
import ./shells { Shell, Species }

test "one shell can move all nine crabs, from the largest down" {
  var pool = outgrown_pool()
  find = pool.add_shell(shell(90))
  exchange = run(pool, find, 1)
  expect exchange.moves.map(move => move.crab) == Crab.all
  expect exchange.after.homes == [9, 0, 1, 2, 3, 4, 5, 6, 7]
  expect exchange.leftover == 8
  expect exchange.after.tenants(0).map(stay => stay.crab) == [:duchess, :barnaby]
}

test "a find that nobody wants is left over" {
  var pool = settled_pool()
  find = pool.add_shell(shell(200))
  exchange = run(pool, find, 1)
  expect exchange.moves == [] and exchange.leftover == find and exchange.after == pool
}

test "a crab that has already moved still gets first choice of a later vacancy" {
  var shells = [shell(1); 9]
  shells[0] = shell(89, species: :turban)
  shells[1] = shell(91, species: :murex)
  var pool = Pool([90, 87, 70, 60, 50, 40, 30, 20, 10], shells)
  find = pool.add_shell(shell(90))

  exchange = run(pool, find, 1)
  expect exchange.moves.map(move => (move.crab, move.to))
    == [(:duchess, 9), (:barnaby, 0), (:duchess, 1)]
  expect exchange.leftover == find
}

test "an exchange matches a plain model, which walks down the line for each vacancy" (
  lodgers: [Lodger; 9],
  size: CloseSize,
  species: Species,
) {
  var sizes: [Size; 9] = [0; 9]
  var shells = [shell(0); 9]
  for i, lodger in lodgers {
    sizes[i] = lodger.size
    shells[i] = shell(lodger.shell_size, species: lodger.species)
  }

  var pool = Pool(sizes, shells)
  find = pool.add_shell(shell(size, species: species))
  after = run(pool, find, 1).after

  var vacant = shell(size, species: species)
  line = Crab.all.sorted_by(crab => -lodgers[Int(crab)].size)
  while line.first_where(crab => would_swap(crab, sizes[Int(crab)], shells[Int(crab)], vacant))
      is some(crab) {
    vacant = replace(edit shells[Int(crab)], vacant)
  }

  expect after.homes.map(home => after.shells[home]) == shells
}

test "so do two chains, when the model offers the find and then the spare" (
  lodgers: [Lodger; 9],
  strays: [Lodger; 2],
) {
  var pool = samples.crowded_pool(lodgers), shells = copy pool.shells
  offered = strays.map(stray => shell(stray.shell_size, species: stray.species))
  (find, spare) = (pool.add_shell(offered[0]), pool.add_shell(offered[1]))
  after = outcomes.run(pool, find, spare, 1).after()

  line = Crab.all.sorted_by(crab => -lodgers[Int(crab)].size)
  for start in offered {
    var vacant = start
    while line.first_where(
      crab => would_swap(crab, lodgers[Int(crab)].size, shells[Int(crab)], vacant)
    ) is some(crab) {
      vacant = replace(edit shells[Int(crab)], vacant)
    }
  }

  expect after.homes.map(home => after.shells[home]) == shells
}

fn would_swap(crab: Crab, size: Int, home: Shell, vacant: Shell) -> Bool {
  size <= vacant.size <= size + 6 and score(crab, size, vacant) > score(crab, size, home)
}

fn score(crab: Crab, size: Int, home: Shell) -> Int {
  crab.taste_for(home.species) + match home.size - size {
    -2 | -1 => 2
    0..=3 => 6
    4..=6 => 4
    else => 0
  }
}
