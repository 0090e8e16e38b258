// Why a crab stays out of today's exchange, and how many snacks would change that.
part of summer

// Why a crab stays out of the exchange. Returns none if it moves, or if no find is chosen.
pub fn Summer.reason_to_stay(self, crab: Crab) -> Reason? {
  outcome = try @outcome()
  if outcome.has_moved(crab) { none } else { staying.reason(outcome, crab, @snacks_to_move(crab)) }
}

// The fewest of the snacks that are left that would move the crab. A snack also changes what it
// thinks of its home, and its place in the line, so the whole exchange has to be run again.
fn Summer.snacks_to_move(self, crab: Crab) -> Size? {
  claim if result is some(needed) {
    1 <= needed <= @snacks_left() and moves_if_fed(self, crab, needed)
  }

  claim every fewer in 1..(result else @snacks_left() + 1) { not moves_if_fed(self, crab, fewer) }

  for extra in 1..=@snacks_left() {
    plan = Plan {
      snacks: copy @snacks + List.filled(extra, crab),
      find: try @choice,
      spare: @spare_out,
    }

    if plan.outcome(@morning, @visit).has_moved(crab) { return extra }
  }

  none
}

// Feeding a crab the snacks that its row asks for makes it move, and feeding it fewer doesn't.
pub proof fn advice_comes_true(summer: Summer, crab: Crab) {
  claim if not summer.is_settled() and summer.reason_to_stay(crab) returns some(:too_small(asked)) {
    1 <= asked <= summer.snacks_left()
      and every given in 1..=asked { moves_if_fed(summer, crab, given) == (given == asked) }
  }

  // Nor is a crab that the snacks could move ever told that nothing fits.
  claim if summer.reason_to_stay(crab) returns some(:nothing_fits) {
    every given in 1..=summer.snacks_left() { not moves_if_fed(summer, crab, given) }
  }
}

spec fn moves_if_fed(summer: Summer, crab: Crab, snacks: Size) -> Bool {
  fed = Summer { ..summer, snacks: summer.snacks + List.filled(snacks, crab) }
  fed.outcome() is some(outcome) and outcome.has_moved(crab)
}
