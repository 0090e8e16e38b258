import ./samples { outgrown_pool, settled_pool, shell }

test "one of the three finds always suits the largest crab's size" (seed: Int) {
  var pool = first_pool(), rng = random.new(seed)
  pool.grow(:pip, 40)
  finds = wash_up(edit pool, edit rng)
  expect finds == [9, 10, 11] and pool.opinion(:pip, 9).fit == :snug
}

test "a castoff washes back up only if somebody wants it" {
  var cramped = outgrown_pool(), content = settled_pool(), rng = random.new(1)
  _ = cramped.offer(cramped.add_shell(shell(90, species: :murex)), 1)
  _ = content.offer(content.add_shell(shell(90, species: :murex)), 1)
  expect wash_up(edit cramped, edit rng) == [10, 11, 12, 0]
  expect wash_up(edit content, edit rng) == [10, 11, 12]
}

test "of two wanted castoffs, the one with more tenants washes back up" {
  var pool = outgrown_pool(), rng = random.new(1)
  _ = pool.offer(pool.add_shell(shell(90)), 1)
  _ = pool.offer(pool.add_shell(shell(30)), 1)

  // Wren takes Juno's old shell and leaves it again, and then Pip grows into it.
  _ = pool.offer(6, 1)
  _ = pool.offer(pool.add_shell(shell(20, species: :auger)), 2)
  pool.grow(:pip, 9)
  expect pool.wants(:barnaby, 0) and wash_up(edit pool, edit rng).last() == 6
}

test "on any visit, the finds suit the largest crab, the second or third, and one of the first five" (
  seed: Int,
) {
  var pool = settled_pool(), rng = random.new(seed)
  for _ in 0..12 {
    finds = wash_up(edit pool, edit rng)
    sizes = finds.map(find => pool.shells[find].size)
    expect sizes.all(size => size % 10 <= 3)
    expect sizes.map(size => size / 10) is [9, 7..=8, 5..=9]
  }
}
