import ./rules/pool { Pool }
import ./rules/samples { settled_pool, shell }

test headline {
  0, false => "Nobody moved"
  1, false => "One crab moved house"
  2, false => "A chain of 2!"
  9, false => "All nine moved house!"
  1, true  => "One crab moved house"
  2, true  => "2 moved in two chains!"
  9, true  => "All nine moved house!"
}

test excuse {
  :beaten_by(:otis) => "Otis picks first"
  :best_offer(7)    => "best offer is ♥7"
  :too_small(2)     => "must grow 2 mm"
  :nothing_fits     => "nothing fits"
  :too_large        => "nothing big enough"
}

test "one cramped crab is named, and a shell with its first tenant isn't yet an heirloom" {
  var family = settled_pool()
  family.grow(:pip, 1)
  find = family.add_shell(shell(71, species: :miter))
  outcome = outcomes.run(family, find, none, 1)
  expect aftermath(outcome, outcome.leftovers(), true)
    == "Pip is still cramped. The tide takes the Amber Whelk."
  expect outcome.has_moved(:marge) and heritage(outcome) is none
}

test "a crab that comes back to an heirloom is named once" {
  var shells = [shell(1); 9]
  shells[0] = shell(96, species: :murex)
  var family = Pool([90, 90, 70, 60, 50, 40, 30, 20, 10], shells)

  // Duchess hands the murex down to Barnaby, and takes it back when he outgrows it.
  conch = family.add_shell(shell(90, species: :conch))
  family = copy outcomes.run(family, conch, none, 1).after()
  family.grow(:duchess, 3)
  family.grow(:barnaby, 20)
  whelk = family.add_shell(shell(110))
  outcome = outcomes.run(family, whelk, none, 2)
  expect outcome.after().tenants(0).size == 3
  expect heritage(outcome) == "The Amber Murex has now housed Duchess and Barnaby."
}
