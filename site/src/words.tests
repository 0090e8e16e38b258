import ./rules/pool { Pool }
import ./rules/samples { settled_pool, shell }

test headline {
  0, false => "Nobody moved"
  1, false => "One crab moved house"
  2, false => "A chain of 2!"
  9, false => "All nine moved house!"
  1, true  => "One crab moved house"
  2, true  => "2 moved in two chains!"
  9, true  => "All nine moved house!"
}

test excuse {
  :beaten_by(:otis) => "Otis picks first"
  :best_offer(7)    => "best offer is ♥7"
  :too_small(2)     => "must grow 2 mm"
  :nothing_fits     => "nothing fits"
  :too_large        => "nothing big enough"
}

test "one cramped crab is named, and a shell with its first tenant isn't yet an heirloom" {
  var family = settled_pool()
  family.grow(:pip, 1)
  find = family.add_shell(shell(71, species: :miter))
  outcome = outcomes.run(family, find, none, 1)
  expect comfort(outcome.after()) == "Pip is still cramped."
  expect tide_takes(outcome.after(), outcome.leftovers()) == "The tide takes the Amber Whelk."
  expect outcome.has_moved(:marge) and heritage(outcome) is none
}

test "a crab that comes back to an heirloom is named once" {
  var shells = [shell(1); 9]
  shells[0] = shell(96, species: :murex)
  var family = Pool([90, 90, 70, 60, 50, 40, 30, 20, 10], shells)

  // Duchess hands the murex down to Barnaby, and takes it back when he outgrows it.
  conch = family.add_shell(shell(90, species: :conch))
  family = copy outcomes.run(family, conch, none, 1).after()
  family.grow(:duchess, 3)
  family.grow(:barnaby, 20)
  whelk = family.add_shell(shell(110))
  outcome = outcomes.run(family, whelk, none, 2)
  expect outcome.after().tenants(0).size == 3
  expect heritage(outcome) == "The Amber Murex has now housed Duchess and Barnaby."
}

test "the caption says so if nobody wants the find" {
  var pool = settled_pool()
  find = pool.add_shell(shell(200))
  expect caption(:cheering, outcomes.run(pool, find, none, 1)) == "Nobody wants it."
}

// Each caption of a show, in turn.
fn captions(outcome: Outcome) -> List<Text> {
  var shown = List<Text>(), seconds = 0.0
  while script.cue_at(seconds, outcome) is some(cue) {
    if shown.last() != caption(cue.act, outcome) { shown.push(caption(cue.act, outcome)) }
    seconds += 0.1
  }

  shown
}

test "the captions say so if nobody wants the find or the spare" {
  var pool = settled_pool()
  (find, spare) = (pool.add_shell(shell(200)), pool.add_shell(shell(2, species: :moon)))
  expect captions(outcomes.run(pool, find, spare, 1))[3..] == [
    "Nobody wants it, so down comes the spare Amber Moon Snail.",
    "Nobody wants the spare.",
    "The Amber Moon Snail goes back on the ledge.",
  ]
}

test "the captions follow the find's chain and then the spare's" {
  season = samples.two_chain_plan()
  expect captions(season.outcome() else panic("a find was chosen"))[1..] == [
    "Everyone has a look, and an opinion.",
    "They line up by size…",
    "Barnaby goes first!",
    "Down comes the spare Indigo Bubble.",
    "Marge takes the spare!",
    "The Rose Conch and Indigo Whelk are left over.",
  ]
}
