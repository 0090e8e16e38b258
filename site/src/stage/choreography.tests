import ../rules/summer { Summer }

fn outcome_on(seed: Int, visits: Int) -> Exchange {
  var summer = Summer(seed)
  for _ in 0..visits {
    _ = summer.turn_tide()
    summer.choose(summer.finds[summer.visit % 2])
    _ = summer.bring_home()
  }

  summer.outcome() else panic("a find was chosen")
}

fn is_near(a: Spot, b: Spot, distance: F64) -> Bool {
  (a.x - b.x).hypot((a.y - a.lift) - (b.y - b.lift)) < distance
}

test "the show runs from the old homes to the new, and no crab vanishes or jumps on the way" (
  seed: Int,
  visit: summer.Visit,
) {
  outcome = outcome_on(seed, visit)
  var last = poses.at_rest(outcome.before), seconds = 0.0
  while script.cue_at(seconds, outcome.moves.size) is some(cue) {
    tableau = tableau_at(outcome, cue)
    expect tableau.crabs.size == 9
    for i, pose in tableau.crabs {
      expect is_near(pose.spot, last.crabs[i].spot, 50.0)
      expect pose.is_bare or tableau.shells.any(shell => is_near(shell.spot, pose.spot, 0.1))
    }

    last = tableau
    seconds += 0.02
  }

  for home in poses.at_rest(outcome.after).shells {
    expect last.shells.any(shell => shell.id == home.id and is_near(shell.spot, home.spot, 1.0))
  }
}

test "the crabs stand by size when the rush begins" (seed: Int, visit: summer.Visit) {
  outcome = outcome_on(seed, visit)
  line = tableau_at(outcome, Cue { act: :rushing, elapsed: 0.0, length: 1.0 }).crabs
    .sorted_by(pose => pose.spot.x)
  sizes = line.map(pose => outcome.before.size_of(pose.crab))
  expect sizes == sizes.sorted().reversed()
}
